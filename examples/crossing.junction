cycle 30

vehicle    road  min-green 7  warning 3    # amber
pedestrian walk  min-green 4  warning 5    # flashing

clearance road -> walk 2
clearance walk -> road 1

stage drive weight 3: road
stage cross: walk
