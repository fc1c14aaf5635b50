title: Second Chance Cup
teams: Lions, Tigers, Bears, Wolves, Hawks, Otters   # this works for 5 to 8 teams

Main = knockout: all teams

Second chance = playoff: quarterfinal losers of Main
Lower = knockout: semifinal losers of Main, winners of Second chance
Last chance = game: loser of Main final, winner of Lower
Grand final = game: winner of Main, winner of Last chance

places: all in Grand final, loser of Last chance, losers of Lower, losers of Second chance
