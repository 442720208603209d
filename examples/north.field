# North quarry
N1: "north ash" overlies sandstone
N2: shale overlies "north ash"
