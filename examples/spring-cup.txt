title: Spring Cup
teams: Lions, Tigers, Bears, Wolves, Hawks, Otters, Red Kites   # best seed first

Group A, Group B = round robin: all teams

Cup = knockout: 1st in Group A, 1st in Group B, 2nd in Group A, 2nd in Group B
Bronze = game: semifinal losers of Cup
Plate = knockout: 3rd in Group A, 3rd in Group B, 4th in Group B

places: 1st to 2nd in Cup, all in Bronze, all in Plate
