#!/bin/sh
# Runs each report on a large chain's events, whose answers are known from how they're made.
set -eu

# 100,000 guests book two nights at 100. Half of them rebook at 90, and a tenth, who are among
# those, then cancel. A block of 2,000 rooms is picked up one room at a time.
awk 'BEGIN {
  print "time,event,booking,guest,hotel,arrival,departure,rate,rooms,group"
  for (i = 0; i < 100000; i++) {
    month = 3 + i % 9; day = 1 + i % 26
    terms = sprintf("g%d,H%d,2027-%02d-%02d,2027-%02d-%02d", i, i % 7, month, day, month, day + 2)
    print "2027-01-05 10:00,book,A" i "," terms ",100,,"
    if (i % 2 == 0) {
      print "2027-01-20 10:00,cancel,A" i ",,,,,,,"
      print "2027-01-20 10:05,book,B" i "," terms ",90,,"
    }
    if (i % 10 == 0) print "2027-02-10 10:00,cancel,B" i ",,,,,,,"
  }
  print "2027-01-01,block,G,organizer,H0,2027-06-01,2027-06-05,80,2000,FAIR"
  for (i = 0; i < 2000; i++) {
    time = sprintf("2027-02-%02d 12:%02d", 1 + i % 28, i % 60)
    print time ",cancel,G,,,,,,1,"
    print time ",book,M" i ",m" i ",H0,2027-06-01,2027-06-05,80,1,FAIR"
  }
}' > events.csv

expect_same() {
  [ "$2" = "$3" ] || { echo "$1: expected $3, but got $2"; exit 1; }
}

"$PROGRAM" summary events.csv > summary
expect_same summary "$(grep '^All hotels' summary | tr -s ' ')" \
  'All hotels 152,001 60,001 39.5% 100,001 10,000 10.0% 0'
expect_same repricing "$(grep '^Net' summary | tr -s ' ')" 'Net 80,000 800,000.00'

"$PROGRAM" stays events.csv --csv > stays
expect_same stays "$(grep -c ',canceled,' stays)" 10000

"$PROGRAM" bookings events.csv --csv > bookings
expect_same bookings "$(grep -c ',rebooked,' bookings) $(grep -c ',split,' bookings)" '50000 2000'

"$PROGRAM" nights events.csv --csv > nights
expect_same nights "$(awk -F, 'NR > 1 { net += $3 - $4; held += $5 } END { print net, held }' nights)" \
  '188000 188000'

"$PROGRAM" pace events.csv --csv > pace
expect_same pace \
  "$(awk -F, 'NR > 1 { last[$1 $2] = $8 } END { for (n in last) sum += last[n]; print sum }' pace)" 188000

# 30,000 guests follow the price from 100 down to 90, and keep the first booking to its deadline.
# One more follows it down 1,000 times by 1.00, and cancels from the cheapest up.
awk 'BEGIN {
  print "time,event,booking,guest,hotel,arrival,departure,rate"
  for (i = 0; i < 30000; i++) {
    terms = "g" i ",H" i % 7 ",2027-03-01,2027-03-03"
    print "2027-01-01,book,A" i "," terms ",100"
    print "2027-01-10,book,B" i "," terms ",95"
    print "2027-01-25,book,C" i "," terms ",90"
    print (i % 2 ? "2027-01-25 00:05" : "2027-02-25 10:00") ",cancel,B" i ",,,,,"
    print "2027-02-25 10:02,cancel,A" i ",,,,,"
  }
  for (i = 0; i <= 1000; i++) {
    printf "2026-%02d-%02d %02d:00,book,L%d,long,H0,2027-03-01,2027-03-03,%d\n",
      1 + int(i / 336), 1 + int(i / 12) % 28, 2 * (i % 12), i, 2000 - i
    if (i < 1000) printf "2026-%02d-%02d %02d:00,cancel,L%d,,,,,\n",
      12 - int(i / 336), 28 - int(i / 12) % 28, 22 - 2 * (i % 12), i
  }
}' > drops.csv

"$PROGRAM" summary drops.csv > summary
expect_same drops "$(grep '^All hotels' summary | tr -s ' ')" \
  'All hotels 91,001 61,000 67.0% 30,001 0 0.0% 0'
expect_same "drops' repricing" "$(grep '^Net' summary | tr -s ' ')" 'Net 60,002 602,000.00'

# A group has 2,000 rooms at each of two hotels, and releases them one at a time. Its members take
# 1,500 at the first and 500 at the second. One guest rebooks 1,000 rooms, each two days after she
# cancels it, with 13 minutes from one room to the next.
awk 'function at(minute) {
  return sprintf("2027-02-%02d %02d:%02d", 1 + int(minute / 1440), int(minute / 60) % 24, minute % 60)
}
BEGIN {
  print "time,event,booking,guest,hotel,arrival,departure,rate,rooms,group"
  dates = "2027-06-01,2027-06-02"
  for (hotel = 0; hotel < 2; hotel++) {
    print "2027-01-01,block,G" hotel ",organizer,H" hotel "," dates ",80,2000,FAIR"
    for (i = 0; i < 2000; i++) print at(2000 * hotel + i) ",cancel,G" hotel ",,,,,,1,"
  }
  for (i = 0; i < 2000; i++) print at(i) ",book,M" i ",m" i ",H" (i % 4 == 0) "," dates ",80,1,FAIR"
  for (i = 0; i < 1000; i++) {
    print "2027-01-01,book,A" i ",tour,H2," dates ",80,1,"
    print at(13 * i) ",cancel,A" i ",,,,,,,"
    print at(13 * i + 2880) ",book,B" i ",tour,H2," dates ",80,1,"
  }
}' > contests.csv

"$PROGRAM" nights contests.csv --csv > nights
expect_same contests "$(awk -F, 'NR > 1 { printf "%s %s;", $1, $6 }' nights)" 'H0 500;H1 1500;H2 0;'

# 20,000 guests rebook, and then make two duplicates ten days apart. One more rebooks 1,000 rooms,
# and then holds 1,200 duplicates at once. Another makes 1,000 in turn, for 1,000 nights each.
awk 'function at(second) {
  return sprintf("2027-02-%02d %02d:%02d:%02d", 1 + int(second / 86400), int(second / 3600) % 24,
    int(second / 60) % 60, second % 60)
}
function rebook(code, terms, rooms) {
  print "2027-01-01,book,A" code "," terms ",100," rooms
  print "2027-01-10,cancel,A" code ",,,,,,"
  print "2027-01-10,book,B" code "," terms ",100," rooms
}
function duplicate(code, terms, from, to) {
  print at(from) ",book," code "," terms ",100,1"
  print at(to) ",cancel," code ",,,,,,"
}
BEGIN {
  print "time,event,booking,guest,hotel,arrival,departure,rate,rooms"
  for (i = 0; i < 20000; i++) {
    terms = "g" i ",H0,2027-06-01,2027-06-03"
    rebook(i, terms, 1)
    duplicate("C" i, terms, 0, 300)
    duplicate("D" i, terms, 864000, 864300)
  }
  terms = "tour,H1,2027-06-01,2027-06-03"
  rebook("tour", terms, 1000)
  for (i = 0; i < 1200; i++) duplicate("T" i, terms, i, 18000 + i)
  terms = "long,H2,2027-03-01,2029-11-25"
  rebook("long", terms, 1)
  for (i = 0; i < 1000; i++) duplicate("L" i, terms, 1800 * i, 1800 * i + 300)
}' > duplicates.csv

"$PROGRAM" nights duplicates.csv --night 2027-06-01 --csv > nights
expect_same duplicates "$(awk -F, 'NR > 1 { printf "%s %s;", $1, $6 }' nights)" 'H0 0;H1 200;H2 0;'

# 30,000 guests shift a trip by a week, and every third then shifts it again. One more shifts 1,000
# rooms at once into 900, and another shifts one room 1,000 times, by a day each time.
awk 'function at(second) {
  return sprintf("2027-02-%02d %02d:%02d:%02d", 1 + int(second / 86400), int(second / 3600) % 24,
    int(second / 60) % 60, second % 60)
}
function date(day) {
  return sprintf("%d-%02d-%02d", 2028 + int(day / 336), 1 + int(day / 28) % 12, 1 + day % 28)
}
BEGIN {
  print "time,event,booking,guest,hotel,arrival,departure,rate"
  for (i = 0; i < 30000; i++) {
    print "2027-01-01,book,A" i ",g" i ",H0,2027-06-01,2027-06-03,100"
    print at(0) ",cancel,A" i ",,,,,"
    print at(300) ",book,B" i ",g" i ",H0,2027-06-08,2027-06-10,100"
    if (i % 3) continue
    print at(86400) ",cancel,B" i ",,,,,"
    print at(86700) ",book,C" i ",g" i ",H0,2027-06-15,2027-06-17,100"
  }
  for (i = 0; i < 1000; i++) {
    print "2027-01-01,book,T" i ",tour,H1,2027-06-01,2027-06-03,100"
    print at(i) ",cancel,T" i ",,,,,"
    if (i < 900) print at(2000 + i) ",book,U" i ",tour,H1,2027-06-08,2027-06-10,100"
  }
  for (i = 0; i <= 1000; i++) {
    print at(60 * i) ",book,L" i ",long,H2," date(i) "," date(i + 1) ",100"
    if (i < 1000) print at(60 * i + 60) ",cancel,L" i ",,,,,"
  }
}' > shifts.csv

"$PROGRAM" shifts shifts.csv --shift 365 --csv > shifts
expect_same shifts "$(awk -F, 'NR > 1 { rooms[$5] += $11 }
  END { print rooms["H0"], rooms["H1"], rooms["H2"] }' shifts)" '40000 900 1000'

"$PROGRAM" summary shifts.csv --shift 365 > summary
expect_same "shifted stays" "$(grep '^All hotels' summary | tr -s ' ')" \
  'All hotels 72,901 42,000 57.6% 31,001 100 0.3% 0'

# Each of a block's 2,000 members makes a duplicate, with the group's code or without.
awk 'BEGIN {
  print "time,event,booking,guest,hotel,arrival,departure,rate,rooms,group"
  print "2027-01-01,block,G,organizer,H0,2027-06-01,2027-06-05,80,2100,FAIR"
  print "2027-02-01,cancel,G,,,,,,,"
  for (i = 0; i < 2000; i++) {
    terms = "m" i ",H0,2027-06-01,2027-06-05,80,1,"
    print "2027-01-20 10:00,book,M" i "," terms "FAIR"
    print "2027-01-20 10:01,book,X" i "," terms (i % 2 ? "FAIR" : "")
    print "2027-01-20 10:05,cancel,X" i ",,,,,,,"
  }
}' > members.csv

"$PROGRAM" bookings members.csv --csv > bookings
expect_same members "$(awk -F, 'NR > 1 { rooms[$8] += $10 }
  END { print rooms["split"], rooms["duplicate"], rooms["lost"] }' bookings)" '2000 2000 100'

# 30,000 guests rebook four nights at 100, and leave after two. Half rebook the last two at 90. A
# block's 2,000 rooms check in and out one at a time. One guest leaves early 500 times, each time
# after one night, and rebooks the rest.
awk 'function date(day) {
  return sprintf("%d-%02d-%02d", 2028 + int(day / 336), 1 + int(day / 28) % 12, 1 + day % 28)
}
BEGIN {
  print "time,event,booking,guest,hotel,arrival,departure,rate,rooms,group"
  for (i = 0; i < 30000; i++) {
    print "2027-01-01,book,A" i ",g" i ",H0,2027-06-01,2027-06-05,100,,"
    print "2027-01-10,cancel,A" i ",,,,,,,"
    print "2027-01-10,book,B" i ",g" i ",H0,2027-06-01,2027-06-05,100,,"
    print "2027-06-01,check_in,B" i ",,,,,,,"
    print "2027-06-03,check_out,B" i ",,,,,,,"
    if (i % 2) print "2027-06-03,book,C" i ",g" i ",H0,2027-06-03,2027-06-05,90,,"
  }
  print "2027-01-01,block,G,organizer,H1,2027-06-01,2027-06-05,80,2000,FAIR"
  for (i = 0; i < 2000; i++) {
    print "2027-06-01,check_in,G,,,,,,1,"
    print "2027-06-0" 2 + i % 4 ",check_out,G,,,,,,1,"
  }
  for (i = 0; i <= 500; i++) {
    print date(i) ",book,L" i ",long,H2," date(i) "," date(501) ",100,,"
    print date(i) ",check_in,L" i ",,,,,,,"
    print date(i + 1) ",check_out,L" i ",,,,,,,"
  }
}' > check_outs.csv

"$PROGRAM" stays check_outs.csv --csv > stays
expect_same check-outs "$(awk -F, 'NR > 1 { stays[$3]++; lost[$3] += $9; repricing += $11 }
  END { print stays["H0"], lost["H0"], stays["H1"], lost["H1"], stays["H2"], lost["H2"], repricing }' stays)" \
  '30000 30000 1 3000 1 0 300000'

# 10,000 guests each have two rooms that follow the price down, and 10,000 make a duplicate before
# and after a rebooking. One guest takes 1,000 rooms to another week and back. A block's 2,000 rooms
# leave early beside 2,000 members, each of whom had rebooked.
awk 'BEGIN {
  print "time,event,booking,guest,hotel,arrival,departure,rate,rooms,group"
  for (i = 0; i < 10000; i++) {
    terms = i ",g" i ",H0,2027-06-01,2027-06-03,"
    print "2027-01-01,book,A" terms "200,,\n2027-01-05,book,B" terms "180,,"
    print "2027-01-10,book,K" terms "200,,\n2027-01-15,book,L" terms "180,,"
    print "2027-01-25,book,C" terms "160,,\n2027-01-25 00:05,cancel,B" i ",,,,,,,"
    print "2027-02-25,cancel,K" i ",,,,,,,\n2027-02-25,cancel,A" i ",,,,,,,"

    terms = i ",h" i ",H1,2027-06-01,2027-06-03,"
    print "2027-01-01,book,D" terms "200,,\n2027-01-12,cancel,D" i ",,,,,,,"
    print "2027-01-10,book,X" terms "200,,\n2027-01-10 00:05,cancel,X" i ",,,,,,,"
    print "2027-01-11,book,E" terms "180,,"
    print "2027-01-14 01:00,book,Y" terms "180,,\n2027-01-14 01:05,cancel,Y" i ",,,,,,,"
  }
  for (i = 0; i < 1000; i++) {
    print "2027-01-01,book,T" i ",tour,H2,2027-06-01,2027-06-03,100,,"
    print "2027-02-01 10:00,cancel,T" i ",,,,,,,"
    print "2027-02-01 10:05,book,U" i ",tour,H2,2027-06-08,2027-06-10,100,,"
    print "2027-02-02 10:00,cancel,U" i ",,,,,,,"
    print "2027-02-02 10:05,book,V" i ",tour,H2,2027-06-01,2027-06-03,100,,"
  }
  print "2027-01-01,block,G,organizer,H3,2027-06-01,2027-06-03,80,2000,FAIR"
  print "2027-06-01,check_in,G,,,,,,,"
  for (i = 0; i < 2000; i++) {
    terms = i ",m" i ",H3,2027-06-01,2027-06-03,80,1,FAIR"
    print "2027-01-10,book,M" terms "\n2027-01-20,cancel,M" i ",,,,,,,\n2027-01-20,book,N" terms
    print "2027-06-01,check_in,N" i ",,,,,,,\n2027-06-02,check_out,G,,,,,,1,"
  }
}' > second_tries.csv

"$PROGRAM" stays second_tries.csv --shift 30 --csv > stays
expect_same "second tries" "$(awk -F, 'NR > 1 { stays[$3]++; lost[$3] += $9 }
  END { for (h = 0; h < 4; h++) printf "%d %d;", stays["H" h], lost["H" h] }' stays)" \
  '20000 0;10000 0;1000 0;2001 2000;'
