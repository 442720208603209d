# North quarry
N1: "north ash" overlies sandstone
N2: shale overlies "north ash"

# South cliff
S1: "south ash" overlies limestone
S2: coal overlies "south ash"

T1: "north ash" correlates "south ash"
