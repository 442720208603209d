T1: "north ash" correlates "south ash"
