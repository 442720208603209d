# Road cut, north side
I1: conglomerate encloses granite
S1: shale overlies conglomerate
C1: "basalt dike" cuts shale
C2: vein cuts conglomerate
C3: granite cuts "basalt dike"  # poorly exposed
