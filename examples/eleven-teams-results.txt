1: Otters 1-1 Owls
2: Hawks 0-2 Foxes
3: Tigers 3-1 Red Kites
4: Wolves 1-0 Herons
5: Bears 0-0 Badgers
6: Owls 3-2 Lions
7: Foxes 2-0 Tigers
8: Red Kites 1-2 Hawks
9: Herons 2-1 Bears
10: Badgers 1-0 Wolves
11: Lions 2-0 Otters
12: Tigers 0-2 Hawks
13: Foxes 2-1 Red Kites
14: Bears 1-0 Wolves
15: Herons 2-1 Badgers
tie in C: Bears, Badgers
