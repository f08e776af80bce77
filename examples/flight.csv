# A simulated flight from a pad at 1,190 m, with a transonic spike at 1.9 s.
time_s,pressure_pa
-1.0,88705
-0.9,88705
-0.8,88701
-0.7,88698
-0.6,88697
-0.5,88701
-0.4,88698
-0.3,88696
-0.2,88701
-0.1,88701
0.0,88702
0.1,88688
0.2,88662
0.3,88613
0.4,88541
0.5,88460
0.6,88353
0.7,88235
0.8,88086
0.9,87925
1.0,87751
1.1,87553
1.2,87343
1.3,87112
1.4,86870
1.5,86615
1.6,86341
1.7,86052
1.8,85748
1.9,88439
2.0,88113
2.1,87778
2.2,84428
2.3,84081
2.4,83737
2.5,83406
2.6,83083
2.7,82761
2.8,82453
2.9,82151
3.0,81863
3.1,81567
3.2,81287
3.3,81010
3.4,80736
3.5,80467
3.6,80215
3.7,79956
3.8,79710
3.9,79459
4.0,79222
4.1,78992
4.2,78761
4.3,78527
4.4,78304
4.5,78090
4.6,77878
4.7,77666
4.8,77460
4.9,77253
5.0,77058
5.1,76864
5.2,76667
5.3,76474
5.4,76290
5.5,76112
5.6,75925
5.7,75753
5.8,75576
5.9,75407
6.0,75239
6.1,75074
6.2,74915
6.3,74752
6.4,74597
6.5,74437
6.6,74283
6.7,74135
6.8,73978
6.9,73840
7.0,73697
7.1,73552
7.2,73418
7.3,73278
7.4,73137
7.5,73011
7.6,72878
7.7,72750
7.8,72625
7.9,72504
8.0,72378
8.1,72256
8.2,72138
8.3,72014
8.4,71907
8.5,71786
8.6,71678
8.7,71563
8.8,71455
8.9,71349
9.0,71250
9.1,71143
9.2,71036
9.3,70936
9.4,70834
9.5,70740
9.6,70642
9.7,70550
9.8,70451
9.9,70362
10.0,70270
10.1,70181
10.2,70097
10.3,70009
10.4,69925
10.5,69843
10.6,69761
10.7,69672
10.8,69598
10.9,69512
11.0,69440
11.1,69370
11.2,69289
11.3,69214
11.4,69144
11.5,69072
11.6,69002
11.7,68931
11.8,68868
11.9,68801
12.0,68733
12.1,68670
12.2,68608
12.3,68547
12.4,68484
12.5,68425
12.6,68363
12.7,68303
12.8,68248
12.9,68197
13.0,68143
13.1,68087
13.2,68032
13.3,67984
13.4,67937
13.5,67887
13.6,67832
13.7,67787
13.8,67736
13.9,67692
14.0,67652
14.1,67608
14.2,67568
14.3,67528
14.4,67486
14.5,67448
14.6,67403
14.7,67364
14.8,67332
14.9,67303
15.0,67261
15.1,67223
15.2,67194
15.3,67165
15.4,67127
15.5,67102
15.6,67068
15.7,67045
15.8,67016
15.9,66988
16.0,66967
16.1,66935
16.2,66910
16.3,66895
16.4,66864
16.5,66852
16.6,66825
16.7,66802
16.8,66786
16.9,66769
17.0,66752
17.1,66734
17.2,66723
17.3,66698
17.4,66690
17.5,66678
17.6,66672
17.7,66649
17.8,66644
17.9,66632
18.0,66625
18.1,66621
18.2,66614
18.3,66611
18.4,66599
18.5,66598
18.6,66597
18.7,66593
18.8,66588
18.9,66591
19.0,66585
19.1,66594
19.2,66590
19.3,66592
19.4,66596
19.5,66602
19.6,66609
19.7,66609
19.8,66615
19.9,66624
20.0,66628
20.1,66634
20.2,66650
20.3,66656
20.4,66671
20.5,66675
20.6,66681
20.7,66702
20.8,66714
20.9,66731
21.0,66741
21.1,66754
21.2,66768
21.3,66780
21.4,66795
21.5,66806
21.6,66827
21.7,66838
21.8,66854
21.9,66873
22.0,66890
22.1,66900
22.2,66925
22.3,66934
22.4,66955
22.5,66972
22.6,66986
22.7,67003
22.8,67025
22.9,67039
23.0,67055
23.1,67065
23.2,67086
23.3,67109
23.4,67123
23.5,67137
23.6,67156
23.7,67174
23.8,67195
23.9,67211
24.0,67231
24.1,67243
24.2,67266
24.3,67279
24.4,67298
24.5,67321
24.6,67334
24.7,67351
24.8,67369
24.9,67386
25.0,67410
25.1,67427
25.2,67443
25.3,67459
25.4,67480
25.5,67494
25.6,67514
25.7,67532
25.8,67549
25.9,67571
26.0,67589
26.1,67606
26.2,67614
26.3,67643
26.4,67658
26.5,67673
26.6,67692
26.7,67713
26.8,67731
26.9,67748
27.0,67764
27.1,67782
27.2,67802
27.3,67817
27.4,67833
27.5,67852
27.6,67871
27.7,67891
27.8,67914
27.9,67921
28.0,67945
28.1,67961
28.2,67981
28.3,68002
28.4,68019
28.5,68033
28.6,68050
28.7,68066
28.8,68087
28.9,68109
29.0,68123
29.1,68144
29.2,68162
29.3,68179
29.4,68199
29.5,68214
29.6,68229
29.7,68246
29.8,68271
29.9,68285
30.0,68303
