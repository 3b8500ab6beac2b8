species,crosses_with,pollinator,isolation_m,flowers_from,flowers_to,threshold,sigma_years,plants,survival,area_m2,life_cycle
Onion,,insects,500,95,125,85,8,100,80,15,biennial
