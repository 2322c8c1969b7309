box,length (in),width (in),height (in),price,weight (lb),stocked
Small 1,4,4,4,0.33,0.08,
Small 2,6,4,4,0.37,0.11,
Small 3,8,4,4,0.40,0.13,
Small 4,6,5,5,0.43,0.15,
Small 5,9,6,3,0.48,0.18,
Small 6,8,6,4,0.49,0.18,
Small 7,6,6,6,0.50,0.19,yes
Small 8,10,6,4,0.53,0.21,
Small 9,8,6,6,0.55,0.22,
Small 10,9,7,5,0.60,0.25,
Small 11,10,6,6,0.60,0.25,
Medium 1,10,8,4,0.65,0.29,
Medium 2,12,9,4,0.77,0.36,
Medium 3,10,8,6,0.73,0.33,yes
Medium 4,8,8,8,0.73,0.34,
Medium 5,10,8,8,0.80,0.38,
Medium 6,12,9,6,0.86,0.42,
Medium 7,12,8,8,0.87,0.42,
Medium 8,14,10,6,1.00,0.51,
Medium 9,12,12,6,1.10,0.57,
Medium 10,12,10,8,1.02,0.52,
Medium 11,10,10,10,1.03,0.53,yes
Medium 12,14,10,8,1.10,0.57,
Flat 1,9,6,2,0.45,0.16,
Flat 2,12,9,2,0.68,0.30,
Flat 3,16,10,3,0.90,0.45,
Flat 4,12,12,4,1.00,0.51,
Flat 5,14,11,4,0.98,0.49,
Flat 6,16,12,4,1.13,0.59,
Flat 7,20,12,4,1.27,0.68,
Long 1,13,4,4,0.48,0.18,
Long 2,20,4,4,0.60,0.25,
Long 3,14,6,6,0.70,0.32,
Long 4,16,8,6,0.90,0.44,
Long 5,20,8,8,1.13,0.59,
Large 1,16,12,8,1.37,0.74,
Large 2,16,16,6,1.67,0.93,
Large 3,12,12,12,1.40,0.76,yes
Large 4,14,14,10,1.60,0.89,
Large 5,16,12,12,1.60,0.89,
Large 6,16,16,10,1.93,1.10,yes
Large 7,18,14,12,1.93,1.10,
Large 8,20,16,10,2.15,1.24,
Large 9,16,16,16,2.33,1.35,
Large 10,20,16,14,2.45,1.43,yes
Large 11,24,18,12,2.83,1.66,
