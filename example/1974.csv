x_m,y_m,delay_ns
0,1000,9760
1000,1000,10760
2000,1000,11750
