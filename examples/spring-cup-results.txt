# Saturday
1: Wolves 2-0 Hawks
2: Bears 1-1 Otters
3: Tigers 3-0 Red Kites
4: Hawks 1-4 Lions
5: Otters 2-1 Tigers
6: Red Kites 0-2 Bears
7: Lions 0-1 Wolves
