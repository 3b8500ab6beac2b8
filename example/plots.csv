plot,x_m,y_m,width_m,length_m
Bed-1,0,0,4,5
Bed-2,6,0,4,5
Field-1,20,0,8,10
Field-2,40,0,8,10
