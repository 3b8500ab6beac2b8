10 samples: 3 sown in time, 5 too late, 1 not due, 1 untested

Season 1, from 2027-03-15
Sample  Species  Plot     Cage    Germ.  Seeds  Plants  Flowers                   Due         Notes
ON-2    Onion    Bed-1    -       61.3%    120      58  2027-06-17 to 2027-07-17  already     late, short of 100 plants
MZ-4    Maize    Field-1  -       85.2%    196     150  2027-07-02 to 2027-07-22  2027-05-19
ON-1    Onion    Bed-2    Cage-1  85.9%    146     100  2027-06-17 to 2027-07-17  2027-07-20
MZ-3    Maize    Field-2  -       86.2%    194     150  2027-06-07 to 2027-06-27  2028-04-19

Season 2, from 2028-03-15
Sample  Species  Plot     Cage  Germ.  Seeds  Plants  Flowers                   Due         Notes
SH-1    Shallot  Bed-1    -     83.0%    121      80  2028-06-22 to 2028-07-22  2027-07-31  late
MZ-2    Maize    Field-1  -     84.2%    198     150  2028-07-02 to 2028-07-22  2027-08-04  late

Reached too late
Sample  Species  Germ.  Due         Limited by   Outcome
ON-2    Onion    61.3%  already     germination  sown in season 1
BN-2    Bean     84.6%  already     germination  not sown: no seed above the reserve
SH-1    Shallot  86.0%  2027-07-31  germination  sown in season 2
MZ-2    Maize    85.4%  2027-08-04  germination  sown in season 2
MZ-1    Maize    86.3%  2028-05-09  germination  not sown: more urgent samples take the room

Not due in these seasons
Sample  Species  Germ.  Due         Limited by
BN-1    Bean     95.7%  2044-06-13  germination

Untested, and so not planned
Sample  Species
BN-3    Bean
