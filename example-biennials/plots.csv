plot,x_m,y_m,width_m,length_m
P1,0,0,4,5
P2,6,0,4,5
