sample,species,seeds,reserve,threshold,flowers_from,flowers_to
A,Onion,2000,500,,,
B,Onion,2000,500,,,
