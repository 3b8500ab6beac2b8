sample,species,seeds,reserve,threshold,flowers_from,flowers_to
ON-1,Onion,2400,500,,,
ON-2,Onion,620,500,,,
SH-1,Shallot,1500,500,,,
MZ-1,Maize,3000,1000,,,
MZ-2,Maize,2200,1000,,,
MZ-3,Maize,1800,1000,,85,105
MZ-4,Maize,2600,1000,,,
BN-1,Bean,900,300,,,
BN-2,Bean,280,300,,,
BN-3,Bean,1200,300,,,
