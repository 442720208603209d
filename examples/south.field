# South cliff
S1: "south ash" overlies limestone
S2: coal overlies "south ash"
