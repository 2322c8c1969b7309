up to (lb),price,service,divisor
1,5.45,Postal,166
2,6.55,Postal,166
3,7.65,Postal,166
4,8.75,Postal,166
5,9.85,Postal,166
6,10.95,Postal,166
7,12.05,Postal,166
8,13.15,Postal,166
9,14.25,Postal,166
10,15.35,Postal,166
11,16.45,Postal,166
12,17.55,Postal,166
1,8.82,Ground,139
2,9.44,Ground,139
3,10.06,Ground,139
4,10.68,Ground,139
5,11.30,Ground,139
6,11.92,Ground,139
7,12.54,Ground,139
8,13.16,Ground,139
9,13.78,Ground,139
10,14.40,Ground,139
11,15.02,Ground,139
12,15.64,Ground,139
13,16.26,Ground,139
14,16.88,Ground,139
15,17.50,Ground,139
16,18.12,Ground,139
17,18.74,Ground,139
18,19.36,Ground,139
19,19.98,Ground,139
20,20.60,Ground,139
22,21.84,Ground,139
24,23.08,Ground,139
26,24.32,Ground,139
28,25.56,Ground,139
30,26.80,Ground,139
32,28.04,Ground,139
34,29.28,Ground,139
36,30.52,Ground,139
38,31.76,Ground,139
40,33.00,Ground,139
42,34.24,Ground,139
44,35.48,Ground,139
46,36.72,Ground,139
48,37.96,Ground,139
50,39.20,Ground,139
