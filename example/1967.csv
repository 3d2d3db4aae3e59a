x_m,y_m,delay_ns
0,9000,8000
1000,9000,8100
