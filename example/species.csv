species,crosses_with,pollinator,isolation_m,flowers_from,flowers_to,threshold,sigma_years,plants,survival,area_m2
Onion,Shallot,insects,500,95,125,85,8,100,80,15
Shallot,,insects,300,100,130,85,8,80,80,12
Maize,,wind,300,110,130,85,20,150,90,60
Bean,,insects,0,80,110,85,25,60,90,20
