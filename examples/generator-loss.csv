# A made-up loss of a generator at 1 s, and a brief second dip at 15 s.
time,frequency
0.0,0x5380
0.1,0x5380
0.2,0x5380
0.3,0x5380
0.4,0x5380
0.5,0x5380
0.6,0x5380
0.7,0x5380
0.8,0x5380
0.9,0x5380
1.0,0x5380
1.1,0x5379
1.2,0x5374
1.3,0x536e
1.4,0x5369
1.5,0x5365
1.6,0x5361
1.7,0x535e
1.8,0x535b
1.9,0x5359
2.0,0x5356
2.1,0x5354
2.2,0x5353
2.3,0x5351
2.4,0x5350
2.5,0x534f
2.6,0x534f
2.7,0x534e
2.8,0x534e
2.9,0x534e
3.0,0x534d
3.1,0x534e
3.2,0x534e
3.3,0x534e
3.4,0x534e
3.5,0x534f
3.6,0x534f
3.7,0x5350
3.8,0x5351
3.9,0x5351
4.0,0x5352
4.1,0x5353
4.2,0x5354
4.3,0x5354
4.4,0x5355
4.5,0x5356
4.6,0x5357
4.7,0x5358
4.8,0x5359
4.9,0x535a
5.0,0x535b
5.1,0x535c
5.2,0x535d
5.3,0x535e
5.4,0x535e
5.5,0x535f
5.6,0x5360
5.7,0x5361
5.8,0x5362
5.9,0x5363
6.0,0x5364
6.1,0x5365
6.2,0x5365
6.3,0x5366
6.4,0x5367
6.5,0x5368
6.6,0x5369
6.7,0x5369
6.8,0x536a
6.9,0x536b
7.0,0x536b
7.1,0x536c
7.2,0x536d
7.3,0x536d
7.4,0x536e
7.5,0x536f
7.6,0x536f
7.7,0x5370
7.8,0x5370
7.9,0x5371
8.0,0x5371
8.1,0x5372
8.2,0x5372
8.3,0x5373
8.4,0x5373
8.5,0x5374
8.6,0x5374
8.7,0x5375
8.8,0x5375
8.9,0x5376
9.0,0x5376
9.1,0x5376
9.2,0x5377
9.3,0x5377
9.4,0x5377
9.5,0x5378
9.6,0x5378
9.7,0x5378
9.8,0x5379
9.9,0x5379
10.0,0x5379
10.1,0x5379
10.2,0x537a
10.3,0x537a
10.4,0x537a
10.5,0x537a
10.6,0x537b
10.7,0x537b
10.8,0x537b
10.9,0x537b
11.0,0x537b
11.1,0x537c
11.2,0x537c
11.3,0x537c
11.4,0x537c
11.5,0x537c
11.6,0x537c
11.7,0x537d
11.8,0x537d
11.9,0x537d
12.0,0x7e00
12.1,0x537d
12.2,0x537d
12.3,0x537d
12.4,0x537d
12.5,0x537d
12.6,0x537e
12.7,0x537e
12.8,0x537e
12.9,0x537e
13.0,0x537e
13.1,0x537e
13.2,0x537e
13.3,0x537e
13.4,0x537e
13.5,0x537e
13.6,0x537e
13.7,0x537e
13.8,0x537f
13.9,0x537f
14.0,0x537f
14.1,0x537f
14.2,0x537f
14.3,0x537e
14.4,0x537e
14.5,0x537d
14.6,0x537c
14.7,0x537a
14.8,0x5378
14.9,0x5374
15.0,0x5371
15.1,0x536d
15.2,0x5369
15.3,0x5365
15.4,0x5363
15.5,0x5362
15.6,0x5363
15.7,0x5366
15.8,0x5369
15.9,0x536d
16.0,0x5371
16.1,0x5375
16.2,0x5378
16.3,0x537b
16.4,0x537c
16.5,0x537e
16.6,0x537f
16.7,0x537f
16.8,0x537f
16.9,0x537f
17.0,0x5380
17.1,0x5380
17.4,0x5380
17.5,0x5380
17.6,0x5380
17.7,0x5380
17.8,0x5380
17.9,0x5380
18.0,0x5380
18.1,0x5380
18.2,0x5380
18.3,0x5380
18.4,0x5380
18.5,0x5380
18.6,0x5380
18.7,0x5380
18.8,0x5380
18.9,0x5380
19.0,0x5380
19.1,0x5380
19.2,0x5380
19.3,0x5380
19.4,0x5380
19.5,0x5380
19.6,0x5380
19.7,0x5380
19.8,0x5380
19.9,0x5380
20.0,0x5380
