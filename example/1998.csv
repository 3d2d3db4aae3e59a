x_m,y_m,delay_ns
500,-500,10880
500,500,10940
500,1500,10900
1500,1500,
1500,500,11910
1500,-500,11870
2500,-500,14400
2500,500,14420
3500,500,13920
3500,-500,13900
