cage,area_m2
C1,16
