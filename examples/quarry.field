# Quarry, east face
S1: shale overlies sandstone
I1: sandstone encloses pebble
C1: "basalt dike" cuts shale
C2: vein cuts sandstone
