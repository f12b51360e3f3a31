x,y,thickness
0,0,0
100,0,2
0,100,6
100,100,14
