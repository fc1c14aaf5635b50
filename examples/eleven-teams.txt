title: Autumn Cup
teams: Lions, Tigers, Bears, Wolves, Hawks, Otters, Owls, Foxes, Herons, Badgers, Red Kites

A, B, C = round robin: all teams
Overall = ranking: all in A, all in B, all in C

Cup = knockout: 1st to 4th in Overall   # the three winners and the best runner-up
Plate = knockout: 5th to last in Overall

places: all in Cup, all in Plate
