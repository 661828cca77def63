date,visits
2022-08-08,388
2022-08-09,379
2022-08-10,416
2022-08-11,398
2022-08-12,322
2022-08-13,211
2022-08-14,261
2022-08-15,440
2022-08-16,382
2022-08-17,374
2022-08-18,378
2022-08-19,293
2022-08-20,230
2022-08-21,215
2022-08-22,390
2022-08-23,409
2022-08-24,464
2022-08-25,376
2022-08-26,392
2022-08-27,265
2022-08-28,261
2022-08-29,394
2022-08-30,481
2022-08-31,443
2022-09-01,496
2022-09-02,419
2022-09-03,261
2022-09-04,327
2022-09-05,465
2022-09-06,463
2022-09-07,485
2022-09-08,495
2022-09-09,464
2022-09-10,340
2022-09-11,335
2022-09-12,580
2022-09-13,630
2022-09-14,673
2022-09-15,648
2022-09-16,481
2022-09-17,416
2022-09-18,497
2022-09-19,621
2022-09-20,628
2022-09-21,758
2022-09-22,734
2022-09-23,662
2022-09-24,513
2022-09-25,625
2022-09-26,1523
2022-09-27,1511
2022-09-28,1542
2022-09-29,1418
2022-09-30,1230
2022-10-01,574
2022-10-02,882
2022-10-03,1412
2022-10-04,1386
2022-10-05,1171
2022-10-06,1276
2022-10-07,1014
2022-10-08,549
2022-10-09,724
2022-10-10,1186
2022-10-11,1223
2022-10-12,1107
2022-10-13,1147
2022-10-14,910
2022-10-15,487
2022-10-16,657
2022-10-17,1189
2022-10-18,1072
2022-10-19,993
2022-10-20,1112
2022-10-21,935
2022-10-22,432
2022-10-23,564
2022-10-24,1082
2022-10-25,948
2022-10-26,1048
2022-10-27,1006
2022-10-28,987
2022-10-29,410
2022-10-30,572
2022-10-31,1178
2022-11-01,1093
2022-11-02,886
2022-11-03,886
2022-11-04,808
2022-11-05,415
2022-11-06,557
2022-11-07,1044
2022-11-08,1072
2022-11-09,990
2022-11-10,892
2022-11-11,851
2022-11-12,373
2022-11-13,555
2022-11-14,935
2022-11-15,1054
2022-11-16,1026
2022-11-17,910
2022-11-18,917
2022-11-19,401
2022-11-20,491
2022-11-21,1010
2022-11-22,1048
2022-11-23,976
2022-11-24,1037
2022-11-25,811
2022-11-26,359
2022-11-27,525
2022-11-28,1035
2022-11-29,999
2022-11-30,848
2022-12-01,1050
2022-12-02,798
2022-12-03,367
2022-12-04,432
2022-12-05,994
2022-12-06,980
2022-12-07,820
2022-12-08,881
2022-12-09,817
2022-12-10,383
2022-12-11,578
2022-12-12,286
2022-12-13,344
2022-12-14,280
2022-12-15,330
2022-12-16,270
2022-12-17,190
2022-12-18,203
2022-12-19,310
2022-12-20,351
2022-12-21,322
2022-12-22,329
2022-12-23,264
2022-12-24,132
2022-12-25,144
2022-12-26,150
2022-12-27,138
2022-12-28,137
2022-12-29,147
2022-12-30,114
2022-12-31,150
2023-01-01,143
2023-01-02,347
2023-01-03,399
2023-01-04,508
2023-01-05,384
2023-01-06,339
2023-01-07,302
2023-01-08,305
2023-01-09,528
2023-01-10,529
2023-01-11,535
2023-01-12,641
2023-01-13,495
2023-01-14,366
2023-01-15,430
2023-01-16,1546
2023-01-17,1315
2023-01-18,1238
2023-01-19,1253
2023-01-20,1376
2023-01-21,668
2023-01-22,766
2023-01-23,1605
2023-01-24,1932
2023-01-25,2192
2023-01-26,1155
2023-01-27,933
2023-01-28,540
2023-01-29,573
2023-01-30,1157
2023-01-31,1024
2023-02-01,1037
2023-02-02,993
2023-02-03,1089
2023-02-04,451
2023-02-05,511
2023-02-06,868
2023-02-07,1082
2023-02-08,842
2023-02-09,891
2023-02-10,754
2023-02-11,407
2023-02-12,571
2023-02-13,1036
2023-02-14,930
2023-02-15,1820
2023-02-16,880
2023-02-17,912
2023-02-18,488
2023-02-19,550
2023-02-20,1029
2023-02-21,1022
2023-02-22,815
2023-02-23,1007
2023-02-24,852
2023-02-25,431
2023-02-26,488
2023-02-27,992
2023-02-28,1073
2023-03-01,944
2023-03-02,751
2023-03-03,724
2023-03-04,354
2023-03-05,519
2023-03-06,967
2023-03-07,879
2023-03-08,915
2023-03-09,956
2023-03-10,651
2023-03-11,333
2023-03-12,538
2023-03-13,1089
2023-03-14,846
2023-03-15,827
2023-03-16,884
2023-03-17,691
2023-03-18,357
2023-03-19,568
2023-03-20,939
2023-03-21,948
2023-03-22,860
2023-03-23,847
2023-03-24,688
2023-03-25,360
2023-03-26,449
2023-03-27,432
2023-03-28,421
2023-03-29,379
2023-03-30,373
2023-03-31,389
2023-04-01,239
2023-04-02,274
2023-04-03,513
2023-04-04,459
2023-04-05,414
2023-04-06,353
2023-04-07,392
2023-04-08,284
2023-04-09,316
2023-04-10,478
2023-04-11,538
2023-04-12,601
2023-04-13,472
2023-04-14,488
2023-04-15,240
2023-04-16,318
2023-04-17,513
2023-04-18,570
2023-04-19,602
2023-04-20,703
2023-04-21,546
2023-04-22,315
2023-04-23,535
2023-04-24,1667
2023-04-25,1724
2023-04-26,1468
2023-04-27,1491
2023-04-28,1121
2023-04-29,545
2023-04-30,830
2023-05-01,710
2023-05-02,1387
2023-05-03,1211
2023-05-04,1250
2023-05-05,847
2023-05-06,527
2023-05-07,725
2023-05-08,1038
2023-05-09,1082
2023-05-10,1100
2023-05-11,1102
2023-05-12,910
2023-05-13,423
2023-05-14,554
2023-05-15,1047
2023-05-16,1122
2023-05-17,959
2023-05-18,1006
2023-05-19,930
2023-05-20,369
2023-05-21,556
2023-05-22,1465
2023-05-23,1436
2023-05-24,1412
2023-05-25,1386
2023-05-26,1351
2023-05-27,1038
2023-05-28,1219
2023-05-29,1278
2023-05-30,1341
2023-05-31,1394
2023-06-01,1338
2023-06-02,1024
2023-06-03,908
2023-06-04,969
2023-06-05,1094
2023-06-06,1124
2023-06-07,1015
2023-06-08,991
2023-06-09,938
2023-06-10,618
2023-06-11,955
2023-06-12,429
2023-06-13,401
2023-06-14,433
2023-06-15,402
2023-06-16,391
2023-06-17,268
2023-06-18,254
2023-06-19,507
2023-06-20,442
2023-06-21,476
2023-06-22,370
2023-06-23,384
2023-06-24,225
2023-06-25,309
2023-06-26,450
2023-06-27,504
2023-06-28,442
2023-06-29,461
2023-06-30,384
2023-07-01,286
2023-07-02,315
2023-07-03,446
2023-07-04,446
2023-07-05,427
2023-07-06,464
2023-07-07,383
2023-07-08,277
2023-07-09,260
2023-07-10,491
2023-07-11,1408
2023-07-12,854
2023-07-13,407
2023-07-14,369
2023-07-15,306
2023-07-16,289
2023-07-17,451
2023-07-18,500
2023-07-19,541
2023-07-20,482
2023-07-21,345
2023-07-22,267
2023-07-23,266
2023-07-24,404
2023-07-25,417
2023-07-26,388
2023-07-27,372
2023-07-28,357
2023-07-29,285
2023-07-30,236
2023-07-31,409
2023-08-01,448
2023-08-02,440
2023-08-03,453
2023-08-04,391
2023-08-05,239
2023-08-06,290
2023-08-07,436
2023-08-08,457
2023-08-09,442
2023-08-10,495
2023-08-11,429
2023-08-12,243
2023-08-13,332
2023-08-14,423
2023-08-15,403
2023-08-16,568
2023-08-17,1257
2023-08-18,692
2023-08-19,282
2023-08-20,262
2023-08-21,463
2023-08-22,437
2023-08-23,468
2023-08-24,396
2023-08-25,319
2023-08-26,241
2023-08-27,283
2023-08-28,458
2023-08-29,515
2023-08-30,522
2023-08-31,422
2023-09-01,433
2023-09-02,238
2023-09-03,303
2023-09-04,603
2023-09-05,554
2023-09-06,505
2023-09-07,455
2023-09-08,472
2023-09-09,250
2023-09-10,363
2023-09-11,648
2023-09-12,494
2023-09-13,579
2023-09-14,479
2023-09-15,508
2023-09-16,331
2023-09-17,483
2023-09-18,714
2023-09-19,634
2023-09-20,640
2023-09-21,714
2023-09-22,652
2023-09-23,381
2023-09-24,564
2023-09-25,752
2023-09-26,911
2023-09-27,827
2023-09-28,807
2023-09-29,871
2023-09-30,544
2023-10-01,629
2023-10-02,1652
2023-10-03,2075
2023-10-04,1647
2023-10-05,1824
2023-10-06,1296
2023-10-07,667
2023-10-08,834
2023-10-09,1483
2023-10-10,1274
2023-10-11,1264
2023-10-12,1304
2023-10-13,1039
2023-10-14,590
2023-10-15,739
2023-10-16,1431
2023-10-17,1239
2023-10-18,1055
2023-10-19,1242
2023-10-20,951
2023-10-21,516
2023-10-22,689
2023-10-23,1116
2023-10-24,1177
2023-10-25,1182
2023-10-26,1101
2023-10-27,965
2023-10-28,502
2023-10-29,579
2023-10-30,1131
2023-10-31,1190
2023-11-01,1156
2023-11-02,1163
2023-11-03,938
2023-11-04,470
2023-11-05,578
2023-11-06,1101
2023-11-07,1244
2023-11-08,904
2023-11-09,1088
2023-11-10,886
2023-11-11,420
2023-11-12,673
2023-11-13,
2023-11-14,
2023-11-15,
2023-11-16,
2023-11-17,
2023-11-18,434
2023-11-19,555
2023-11-20,1153
2023-11-21,1232
2023-11-22,979
2023-11-23,1033
2023-11-24,810
2023-11-25,483
2023-11-26,605
2023-11-27,1080
2023-11-28,1328
2023-11-29,1156
2023-11-30,1009
2023-12-01,921
2023-12-02,400
2023-12-03,609
2023-12-04,1063
2023-12-05,1089
2023-12-06,999
2023-12-07,904
2023-12-08,832
2023-12-09,438
2023-12-10,500
2023-12-11,1215
2023-12-12,974
2023-12-13,1040
2023-12-14,949
2023-12-15,736
2023-12-16,469
2023-12-17,609
2023-12-18,384
2023-12-19,334
2023-12-20,397
2023-12-21,328
2023-12-22,338
2023-12-23,217
2023-12-24,167
2023-12-25,154
2023-12-26,156
2023-12-27,147
2023-12-28,145
2023-12-29,148
2023-12-30,162
2023-12-31,197
2024-01-01,174
2024-01-02,465
2024-01-03,393
2024-01-04,465
2024-01-05,501
2024-01-06,337
2024-01-07,472
2024-01-08,1690
2024-01-09,1311
2024-01-10,1613
2024-01-11,1401
2024-01-12,1112
2024-01-13,526
2024-01-14,866
2024-01-15,1024
2024-01-16,1277
2024-01-17,1281
2024-01-18,1162
2024-01-19,800
2024-01-20,492
2024-01-21,624
2024-01-22,1093
2024-01-23,1181
2024-01-24,1160
2024-01-25,1082
2024-01-26,992
2024-01-27,434
2024-01-28,741
2024-01-29,1608
2024-01-30,1655
2024-01-31,1968
2024-02-01,976
2024-02-02,731
2024-02-03,499
2024-02-04,532
2024-02-05,1045
2024-02-06,960
2024-02-07,873
2024-02-08,1005
2024-02-09,820
2024-02-10,348
2024-02-11,530
2024-02-12,1014
2024-02-13,1008
2024-02-14,904
2024-02-15,931
2024-02-16,703
2024-02-17,486
2024-02-18,511
2024-02-19,938
2024-02-20,368
2024-02-21,360
2024-02-22,382
2024-02-23,799
2024-02-24,413
2024-02-25,588
2024-02-26,1062
2024-02-27,943
2024-02-28,894
2024-02-29,937
2024-03-01,697
2024-03-02,423
2024-03-03,513
2024-03-04,889
2024-03-05,902
2024-03-06,834
2024-03-07,1010
2024-03-08,688
2024-03-09,432
2024-03-10,527
2024-03-11,986
2024-03-12,785
2024-03-13,1044
2024-03-14,816
2024-03-15,760
2024-03-16,424
2024-03-17,554
2024-03-18,495
2024-03-19,474
2024-03-20,482
2024-03-21,428
2024-03-22,362
2024-03-23,245
2024-03-24,279
2024-03-25,458
2024-03-26,411
2024-03-27,471
2024-03-28,564
2024-03-29,450
2024-03-30,277
2024-03-31,281
2024-04-01,421
2024-04-02,571
2024-04-03,380
2024-04-04,369
2024-04-05,422
2024-04-06,390
2024-04-07,290
2024-04-08,534
2024-04-09,510
2024-04-10,637
2024-04-11,619
2024-04-12,544
2024-04-13,375
2024-04-14,385
2024-04-15,1415
2024-04-16,1358
2024-04-17,1333
2024-04-18,1443
2024-04-19,1142
2024-04-20,661
2024-04-21,856
2024-04-22,1220
2024-04-23,1245
2024-04-24,1273
2024-04-25,1137
2024-04-26,1126
2024-04-27,437
2024-04-28,749
2024-04-29,1296
2024-04-30,1193
2024-05-01,1039
2024-05-02,1068
2024-05-03,934
2024-05-04,475
2024-05-05,595
2024-05-06,562
2024-05-07,1131
2024-05-08,988
2024-05-09,1040
2024-05-10,773
2024-05-11,480
2024-05-12,497
2024-05-13,1274
2024-05-14,1503
2024-05-15,1552
2024-05-16,1285
2024-05-17,1436
2024-05-18,912
2024-05-19,1106
2024-05-20,1392
2024-05-21,1357
2024-05-22,1180
2024-05-23,1116
2024-05-24,1128
2024-05-25,880
2024-05-26,1055
2024-05-27,1037
2024-05-28,1118
2024-05-29,1050
2024-05-30,1135
2024-05-31,969
2024-06-01,764
2024-06-02,1043
2024-06-03,482
2024-06-04,412
2024-06-05,425
2024-06-06,423
2024-06-07,376
2024-06-08,257
2024-06-09,348
2024-06-10,453
2024-06-11,422
2024-06-12,463
2024-06-13,453
2024-06-14,354
2024-06-15,208
2024-06-16,309
2024-06-17,399
2024-06-18,467
2024-06-19,484
2024-06-20,346
2024-06-21,365
2024-06-22,819
2024-06-23,279
2024-06-24,418
2024-06-25,436
2024-06-26,433
2024-06-27,423
2024-06-28,358
2024-06-29,260
2024-06-30,303
2024-07-01,474
2024-07-02,442
2024-07-03,444
2024-07-04,361
2024-07-05,440
2024-07-06,272
2024-07-07,340
2024-07-08,505
2024-07-09,469
2024-07-10,513
2024-07-11,404
2024-07-12,346
2024-07-13,241
2024-07-14,219
2024-07-15,452
2024-07-16,501
2024-07-17,393
2024-07-18,448
2024-07-19,376
2024-07-20,232
2024-07-21,296
2024-07-22,503
2024-07-23,472
2024-07-24,371
2024-07-25,461
2024-07-26,356
2024-07-27,237
2024-07-28,264
2024-07-29,418
2024-07-30,505
2024-07-31,400
2024-08-01,401
2024-08-02,372
2024-08-03,219
2024-08-04,294
2024-08-05,420
2024-08-06,457
2024-08-07,436
2024-08-08,442
2024-08-09,337
2024-08-10,223
2024-08-11,266
2024-08-12,380
2024-08-13,393
2024-08-14,654
2024-08-15,1366
2024-08-16,637
2024-08-17,248
2024-08-18,243
2024-08-19,420
2024-08-20,421
2024-08-21,485
2024-08-22,415
2024-08-23,399
2024-08-24,242
2024-08-25,267
2024-08-26,520
2024-08-27,491
2024-08-28,422
2024-08-29,535
2024-08-30,436
2024-08-31,349
2024-09-01,378
2024-09-02,517
2024-09-03,462
2024-09-04,478
2024-09-05,553
2024-09-06,474
2024-09-07,335
2024-09-08,368
2024-09-09,605
2024-09-10,574
2024-09-11,573
2024-09-12,629
2024-09-13,486
2024-09-14,323
2024-09-15,385
2024-09-16,698
2024-09-17,589
2024-09-18,657
2024-09-19,636
2024-09-20,674
2024-09-21,399
2024-09-22,464
2024-09-23,919
2024-09-24,711
2024-09-25,823
2024-09-26,857
2024-09-27,809
2024-09-28,501
2024-09-29,640
2024-09-30,1704
2024-10-01,1820
2024-10-02,1591
2024-10-03,1359
2024-10-04,1463
2024-10-05,570
2024-10-06,896
2024-10-07,1434
2024-10-08,1379
2024-10-09,1309
2024-10-10,1273
2024-10-11,1022
2024-10-12,568
2024-10-13,814
2024-10-14,1155
2024-10-15,1558
2024-10-16,1234
2024-10-17,1292
2024-10-18,819
2024-10-19,530
2024-10-20,721
2024-10-21,80
2024-10-22,91
2024-10-23,76
2024-10-24,82
2024-10-25,66
2024-10-26,30
2024-10-27,46
2024-10-28,81
2024-10-29,89
2024-10-30,89
2024-10-31,78
2024-11-01,68
2024-11-02,34
2024-11-03,49
2024-11-04,77
2024-11-05,78
2024-11-06,66
2024-11-07,80
2024-11-08,64
2024-11-09,35
2024-11-10,45
2024-11-11,87
2024-11-12,78
2024-11-13,1066
2024-11-14,1047
2024-11-15,791
2024-11-16,469
2024-11-17,629
2024-11-18,1135
2024-11-19,999
2024-11-20,1188
2024-11-21,986
2024-11-22,977
2024-11-23,458
2024-11-24,631
2024-11-25,1054
2024-11-26,1175
2024-11-27,966
2024-11-28,1148
2024-11-29,794
2024-11-30,481
2024-12-01,643
2024-12-02,1166
2024-12-03,1091
2024-12-04,1158
2024-12-05,947
2024-12-06,815
2024-12-07,398
2024-12-08,629
2024-12-09,1079
2024-12-10,978
2024-12-11,964
2024-12-12,1110
2024-12-13,731
2024-12-14,445
2024-12-15,603
2024-12-16,350
2024-12-17,429
2024-12-18,344
2024-12-19,373
2024-12-20,275
2024-12-21,181
2024-12-22,253
2024-12-23,345
2024-12-24,155
2024-12-25,164
2024-12-26,156
2024-12-27,137
2024-12-28,162
2024-12-29,169
2024-12-30,160
2024-12-31,142
2025-01-01,152
2025-01-02,394
2025-01-03,330
2025-01-04,265
2025-01-05,259
2025-01-06,476
2025-01-07,486
2025-01-08,500
2025-01-09,483
2025-01-10,443
2025-01-11,286
2025-01-12,377
2025-01-13,583
2025-01-14,576
2025-01-15,597
2025-01-16,636
2025-01-17,549
2025-01-18,391
2025-01-19,509
2025-01-20,1656
2025-01-21,1503
2025-01-22,1449
2025-01-23,1469
2025-01-24,1143
2025-01-25,664
2025-01-26,881
2025-01-27,1717
2025-01-28,1812
2025-01-29,2191
2025-01-30,1135
2025-01-31,1040
2025-02-01,564
2025-02-02,734
2025-02-03,1154
2025-02-04,1140
2025-02-05,1236
2025-02-06,1027
2025-02-07,868
2025-02-08,558
2025-02-09,742
2025-02-10,1091
2025-02-11,1137
2025-02-12,910
2025-02-13,1049
2025-02-14,745
2025-02-15,505
2025-02-16,628
2025-02-17,1001
2025-02-18,1100
2025-02-19,1092
2025-02-20,845
2025-02-21,873
2025-02-22,365
2025-02-23,556
2025-02-24,971
2025-02-25,1082
2025-02-26,917
2025-02-27,931
2025-02-28,893
2025-03-01,400
2025-03-02,544
2025-03-03,1071
2025-03-04,1135
2025-03-05,2071
2025-03-06,954
2025-03-07,870
2025-03-08,456
2025-03-09,547
2025-03-10,1040
2025-03-11,1059
2025-03-12,817
2025-03-13,961
2025-03-14,770
2025-03-15,381
2025-03-16,532
2025-03-17,959
2025-03-18,1160
2025-03-19,1095
2025-03-20,978
2025-03-21,714
2025-03-22,364
2025-03-23,532
2025-03-24,886
2025-03-25,970
2025-03-26,1164
2025-03-27,951
2025-03-28,653
2025-03-29,389
2025-03-30,504
2025-03-31,462
2025-04-01,525
2025-04-02,426
2025-04-03,414
2025-04-04,382
2025-04-05,318
2025-04-06,344
2025-04-07,519
2025-04-08,501
2025-04-09,535
2025-04-10,459
2025-04-11,447
2025-04-12,305
2025-04-13,282
2025-04-14,570
2025-04-15,468
2025-04-16,503
2025-04-17,535
2025-04-18,460
2025-04-19,310
2025-04-20,353
2025-04-21,675
2025-04-22,532
2025-04-23,718
2025-04-24,578
2025-04-25,683
2025-04-26,469
2025-04-27,451
2025-04-28,1585
2025-04-29,1389
2025-04-30,1429
2025-05-01,1315
2025-05-02,1371
2025-05-03,684
2025-05-04,894
2025-05-05,658
2025-05-06,1432
2025-05-07,1296
2025-05-08,1208
2025-05-09,1113
2025-05-10,534
2025-05-11,656
2025-05-12,1206
2025-05-13,1331
2025-05-14,1131
2025-05-15,1300
2025-05-16,853
2025-05-17,500
2025-05-18,725
2025-05-19,1281
2025-05-20,1373
2025-05-21,1142
2025-05-22,1026
2025-05-23,890
2025-05-24,449
2025-05-25,558
2025-05-26,1586
2025-05-27,1673
2025-05-28,1638
2025-05-29,1569
2025-05-30,1442
2025-05-31,1159
2025-06-01,1254
2025-06-02,1331
2025-06-03,1355
2025-06-04,1531
2025-06-05,1357
2025-06-06,1216
2025-06-07,1041
2025-06-08,1349
2025-06-09,1125
2025-06-10,1139
2025-06-11,1142
2025-06-12,1125
2025-06-13,1008
2025-06-14,887
2025-06-15,1131
2025-06-16,456
2025-06-17,485
2025-06-18,482
2025-06-19,444
2025-06-20,361
2025-06-21,328
2025-06-22,319
2025-06-23,457
2025-06-24,593
2025-06-25,469
2025-06-26,464
2025-06-27,431
2025-06-28,351
2025-06-29,327
2025-06-30,471
2025-07-01,532
2025-07-02,478
2025-07-03,432
2025-07-04,0
2025-07-05,0
2025-07-06,0
2025-07-07,0
2025-07-08,0
2025-07-09,0
2025-07-10,0
2025-07-11,0
2025-07-12,0
2025-07-13,0
2025-07-14,522
2025-07-15,548
2025-07-16,537
2025-07-17,488
2025-07-18,462
2025-07-19,338
2025-07-20,349
2025-07-21,464
2025-07-22,464
2025-07-23,443
2025-07-24,463
2025-07-25,467
2025-07-26,321
2025-07-27,308
2025-07-28,458
2025-07-29,524
2025-07-30,412
2025-07-31,399
2025-08-01,414
2025-08-02,301
2025-08-03,363
2025-08-04,486
2025-08-05,502
2025-08-06,473
2025-08-07,483
2025-08-08,432
2025-08-09,288
2025-08-10,326
2025-08-11,499
2025-08-12,525
2025-08-13,595
2025-08-14,1447
2025-08-15,703
2025-08-16,243
2025-08-17,308
2025-08-18,595
2025-08-19,590
2025-08-20,519
2025-08-21,573
2025-08-22,479
2025-08-23,310
2025-08-24,334
2025-08-25,577
2025-08-26,565
2025-08-27,552
2025-08-28,510
2025-08-29,490
2025-08-30,341
2025-08-31,462
2025-09-01,674
2025-09-02,627
2025-09-03,626
2025-09-04,587
2025-09-05,581
2025-09-06,387
2025-09-07,412
2025-09-08,749
2025-09-09,680
2025-09-10,764
2025-09-11,803
2025-09-12,747
2025-09-13,461
2025-09-14,664
2025-09-15,927
2025-09-16,980
2025-09-17,1041
2025-09-18,958
2025-09-19,867
2025-09-20,707
2025-09-21,740
2025-09-22,1891
2025-09-23,2078
2025-09-24,1584
2025-09-25,1647
2025-09-26,1515
2025-09-27,776
2025-09-28,896
2025-09-29,1918
2025-09-30,1657
2025-10-01,1484
2025-10-02,1563
2025-10-03,1213
2025-10-04,608
2025-10-05,875
2025-10-06,1598
2025-10-07,1348
2025-10-08,1433
2025-10-09,1350
2025-10-10,991
2025-10-11,595
2025-10-12,894
2025-10-13,1329
2025-10-14,423
2025-10-15,1522
2025-10-16,1199
2025-10-17,1148
2025-10-18,476
2025-10-19,891
2025-10-20,1411
2025-10-21,1279
2025-10-22,1293
2025-10-23,1344
2025-10-24,1111
2025-10-25,506
2025-10-26,667
2025-10-27,1296
2025-10-28,1120
2025-10-29,1266
2025-10-30,1271
2025-10-31,994
2025-11-01,575
2025-11-02,769
2025-11-03,1398
2025-11-04,1166
2025-11-05,1084
2025-11-06,1159
2025-11-07,1002
2025-11-08,516
2025-11-09,732
2025-11-10,1122
2025-11-11,1604
2025-11-12,1227
2025-11-13,1298
2025-11-14,1094
2025-11-15,481
2025-11-16,771
2025-11-17,1398
2025-11-18,1316
2025-11-19,1402
2025-11-20,1065
2025-11-21,926
2025-11-22,476
2025-11-23,690
2025-11-24,1172
2025-11-25,1358
2025-11-26,1246
2025-11-27,1083
2025-11-28,832
2025-11-29,443
2025-11-30,710
2025-12-01,1489
2025-12-02,1182
2025-12-03,1198
2025-12-04,1404
2025-12-05,839
2025-12-06,560
2025-12-07,646
2025-12-08,392
2025-12-09,407
2025-12-10,381
2025-12-11,378
2025-12-12,372
2025-12-13,282
2025-12-14,271
2025-12-15,394
2025-12-16,449
2025-12-17,436
2025-12-18,436
2025-12-19,372
2025-12-20,252
2025-12-21,246
2025-12-22,512
2025-12-23,450
2025-12-24,192
2025-12-25,161
2025-12-26,173
2025-12-27,197
2025-12-28,239
2025-12-29,234
2025-12-30,290
2025-12-31,262
2026-01-01,296
2026-01-02,614
2026-01-03,458
2026-01-04,498
2026-01-05,1958
2026-01-06,2010
2026-01-07,1786
2026-01-08,1523
2026-01-09,1478
2026-01-10,656
2026-01-11,1073
2026-01-12,1953
2026-01-13,2328
2026-01-14,2805
2026-01-15,1581
2026-01-16,1228
2026-01-17,682
2026-01-18,848
2026-01-19,1277
2026-01-20,1460
2026-01-21,1212
2026-01-22,1323
2026-01-23,949
2026-01-24,634
2026-01-25,709
2026-01-26,1412
2026-01-27,1409
2026-01-28,1166
2026-01-29,1146
2026-01-30,1050
2026-01-31,495
2026-02-01,691
2026-02-02,1223
2026-02-03,1136
2026-02-04,1399
2026-02-05,1056
2026-02-06,1083
2026-02-07,1324
2026-02-08,677
2026-02-09,1241
2026-02-10,1330
2026-02-11,1215
2026-02-12,1159
2026-02-13,907
2026-02-14,542
2026-02-15,646
2026-02-16,1069
2026-02-17,1078
2026-02-18,1202
2026-02-19,1097
2026-02-20,1007
2026-02-21,524
2026-02-22,712
2026-02-23,1223
2026-02-24,1042
2026-02-25,1178
2026-02-26,848
2026-02-27,1023
2026-02-28,513
2026-03-01,641
2026-03-02,1254
2026-03-03,1359
2026-03-04,1044
2026-03-05,1122
2026-03-06,933
2026-03-07,524
2026-03-08,718
2026-03-09,1255
2026-03-10,1224
2026-03-11,1257
2026-03-12,1098
2026-03-13,903
2026-03-14,465
2026-03-15,544
2026-03-16,582
2026-03-17,567
2026-03-18,500
2026-03-19,582
2026-03-20,516
2026-03-21,379
2026-03-22,340
2026-03-23,473
2026-03-24,489
2026-03-25,583
2026-03-26,535
2026-03-27,498
2026-03-28,376
2026-03-29,449
2026-03-30,542
2026-03-31,620
2026-04-01,603
2026-04-02,649
2026-04-03,524
2026-04-04,385
2026-04-05,370
2026-04-06,663
2026-04-07,787
2026-04-08,775
2026-04-09,642
2026-04-10,618
2026-04-11,472
2026-04-12,666
2026-04-13,1871
2026-04-14,1841
2026-04-15,1865
2026-04-16,1770
2026-04-17,1739
2026-04-18,737
2026-04-19,1032
2026-04-20,1613
2026-04-21,1746
2026-04-22,1503
2026-04-23,1463
2026-04-24,1079
2026-04-25,583
2026-04-26,831
2026-04-27,1698
2026-04-28,1429
2026-04-29,1098
2026-04-30,1336
2026-05-01,1041
2026-05-02,576
2026-05-03,717
2026-05-04,689
2026-05-05,1526
2026-05-06,1323
2026-05-07,1235
2026-05-08,1007
2026-05-09,570
2026-05-10,777
2026-05-11,1980
2026-05-12,1894
2026-05-13,2156
2026-05-14,1846
2026-05-15,1894
2026-05-16,1476
2026-05-17,1686
2026-05-18,1736
2026-05-19,1897
2026-05-20,1593
2026-05-21,1807
2026-05-22,1433
2026-05-23,1118
2026-05-24,1451
2026-05-25,1643
2026-05-26,1266
2026-05-27,1315
2026-05-28,1240
2026-05-29,1308
2026-05-30,1051
2026-05-31,1133
2026-06-01,568
2026-06-02,489
2026-06-03,593
2026-06-04,546
2026-06-05,453
2026-06-06,321
2026-06-07,343
2026-06-08,554
2026-06-09,544
2026-06-10,568
2026-06-11,573
2026-06-12,493
2026-06-13,347
2026-06-14,333
2026-06-15,526
2026-06-16,634
2026-06-17,511
2026-06-18,576
2026-06-19,481
2026-06-20,358
2026-06-21,367
2026-06-22,602
2026-06-23,632
2026-06-24,504
2026-06-25,636
2026-06-26,539
2026-06-27,289
2026-06-28,366
2026-06-29,603
2026-06-30,515
2026-07-01,652
2026-07-02,571
2026-07-03,554
2026-07-04,398
2026-07-05,447
2026-07-06,511
2026-07-07,594
2026-07-08,604
2026-07-09,571
2026-07-10,530
2026-07-11,354
2026-07-12,327
2026-07-13,610
2026-07-14,656
2026-07-15,608
2026-07-16,640
2026-07-17,610
2026-07-18,354
2026-07-19,361
2026-07-20,546
2026-07-21,595
2026-07-22,553
2026-07-23,480
2026-07-24,511
2026-07-25,415
2026-07-26,434
