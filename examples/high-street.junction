# High Street runs east and west, and has a protected turn into Mill Road.
cycle 70

vehicle    eastbound  min-green 15  warning 3
vehicle    westbound  min-green 10  warning 3
vehicle    turn       min-green 5   warning 3
vehicle    mill-road  min-green 7   warning 3
pedestrian crossing   min-green 6   warning 5   # across High Street

clearance westbound <-> turn       2
clearance eastbound <-> mill-road  2
clearance westbound <-> mill-road  2
clearance turn      <-> mill-road  1
clearance eastbound  -> crossing   3
clearance westbound  -> crossing   3
clearance turn       -> crossing   2
clearance crossing   -> eastbound  4
clearance crossing   -> westbound  2
clearance crossing   -> turn       4

stage through weight 3: eastbound westbound
stage turning weight 1: eastbound turn
stage side    weight 2: mill-road crossing
