cage,area_m2
Cage-1,16
