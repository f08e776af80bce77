Simulated flight
Apogee: 1804 ft

Time	Altitude
-1.0	0
-0.9	0
-0.8	0
-0.7	0
-0.6	0
-0.5	0
-0.4	0
-0.3	0
-0.2	0
-0.1	0
0.0	0
0.1	2
0.2	7
0.3	15
0.4	26
0.5	41
0.6	59
0.7	80
0.8	105
0.9	133
1.0	164
1.1	197
1.2	229
1.3	261
1.4	293
1.5	324
1.6	355
1.7	386
1.8	416
1.9	446
2.0	476
2.1	505
2.2	534
2.3	563
2.4	591
2.5	619
2.6	647
2.7	674
2.8	701
2.9	728
3.0	755
3.1	781
3.2	806
3.3	832
3.4	857
3.5	882
3.6	906
3.7	930
3.8	954
3.9	978
4.0	1001
4.1	1023
4.2	1046
4.3	1068
4.4	1090
4.5	1111
4.6	1133
4.7	1153
4.8	1174
4.9	1194
5.0	1214
5.1	1233
5.2	1253
5.3	1271
5.4	1290
5.5	1308
5.6	1326
5.7	1344
5.8	1361
5.9	1378
6.0	1394
6.1	1411
6.2	1427
6.3	1442
6.4	1457
6.5	1472
6.6	1487
6.7	1501
6.8	1515
6.9	1529
7.0	1542
7.1	1555
7.2	1568
7.3	1580
7.4	1592
7.5	1604
7.6	1615
7.7	1626
7.8	1636
7.9	1647
8.0	1657
8.1	1667
8.2	1676
8.3	1685
8.4	1694
8.5	1702
8.6	1710
8.7	1718
8.8	1725
8.9	1732
9.0	1739
9.1	1745
9.2	1751
9.3	1757
9.4	1762
9.5	1768
9.6	1772
9.7	1777
9.8	1781
9.9	1785
10.0	1788
10.1	1791
10.2	1794
10.3	1796
10.4	1799
10.5	1800
10.6	1802
10.7	1803
10.8	1804
10.9	1804
11.0	1804
11.1	1804
11.2	1804
11.3	1803
11.4	1802
11.5	1800
11.6	1799
11.7	1796
11.8	1794
11.9	1791
12.0	1788
12.1	1785
12.2	1781
12.3	1778
12.4	1775
12.5	1772
12.6	1768
12.7	1765
12.8	1762
12.9	1759
13.0	1755
13.1	1752
13.2	1749
13.3	1745
13.4	1742
13.5	1739
13.6	1736
13.7	1732
13.8	1729
13.9	1726
14.0	1722
14.1	1719
14.2	1716
14.3	1713
14.4	1709
14.5	1706
14.6	1703
14.7	1699
14.8	1696
14.9	1693
15.0	1690
