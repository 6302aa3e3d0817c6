0,50,0,0,0,0,0,0,28,32,32,24
0,8,12,12,4,0,0,0,30,35,35,25
8,14,15,15,13,4,0,0,22,31,35,25
10,15,15,52,15,5,0,0,0,22,23,21
2,11,15,15,15,5,0,0,0,0,0,0
0,2,3,15,3,1,0,0,60,0,51,0
0,0,0,0,0,0,0,0,40,0,0,-1
