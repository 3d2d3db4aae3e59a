x_m,y_m,delay_ns
0,0,10000
1000,0,11000
2000,0,12000
3000,0,13000
4000,0,14000
