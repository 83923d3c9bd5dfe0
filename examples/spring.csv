time,event,booking,guest,hotel,arrival,departure,rate,rooms,group
2026-12-01 10:00,block,R100,g-choir,LIS,2027-03-01,2027-03-03,110,4,CHOIR
2026-12-20 09:15,book,R101,g-ann,LIS,2027-03-01,2027-03-04,150,,
2027-01-04 18:40,book,R102,g-bob,LIS,2027-03-02,2027-03-04,140,,
2027-01-10 11:00,book,R103,g-mia,LIS,2027-03-01,2027-03-03,110,,CHOIR
2027-01-11 16:20,book,R104,g-ned,LIS,2027-03-01,2027-03-03,110,,CHOIR
2027-01-15 08:00,book,R105,g-cy,OPO,2027-03-01,2027-03-02,95,,
2027-01-18 20:05,book,R106,g-dee,OPO,2027-03-01,2027-03-03,100,,
2027-01-18 20:09,book,R107,g-dee,OPO,2027-03-01,2027-03-03,100,,
2027-01-20 21:30,cancel,R101,,,,,,,
2027-01-20 21:34,book,R108,g-ann,LIS,2027-03-01,2027-03-04,130,,
2027-01-25 12:00,book,R109,g-oda,LIS,2027-03-01,2027-03-03,110,,CHOIR
2027-02-01 09:00,cancel,R100,,,,,,,
2027-02-05 13:10,book,R110,g-eve,LIS,2027-03-02,2027-03-03,135,,
2027-02-10 07:45,cancel,R102,,,,,,,
2027-02-12 22:00,book,R111,g-ann,LIS,2027-03-01,2027-03-04,115,,
2027-02-12 22:06,cancel,R108,,,,,,,
2027-02-20 10:30,book,R112,g-cy,OPO,2027-03-02,2027-03-04,105,,
2027-02-24 15:00,cancel,R110,,,,,,,
2027-02-24 15:20,book,R113,g-eve,OPO,2027-03-02,2027-03-03,90,,
2027-03-01 14:00,check_in,R103,,,,,,,
2027-03-01 14:00,check_in,R104,,,,,,,
2027-03-01 14:00,check_in,R109,,,,,,,
2027-03-01 15:10,check_in,R105,,,,,,,
2027-03-01 16:00,check_in,R106,,,,,,,
2027-03-01 16:00,check_in,R107,,,,,,,
2027-03-01 19:25,check_in,R111,,,,,,,
2027-03-02 11:00,check_in,R112,,,,,,,
2027-03-03 06:00,no_show,R113,,,,,,,
