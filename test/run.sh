#!/bin/sh
# Runs the built program, $PROGRAM, on a file and on standard input. It starts in an empty folder.
set -eu

cat > events.csv <<'END'
time,event,booking,guest,hotel,arrival,departure,rate
2027-01-01,book,A,ann,LIS,2027-03-01,2027-03-02,100
2027-01-09,cancel,A,,,,,
2027-01-09,book,B,ann,LIS,2027-03-01,2027-03-02,80
END
cat > expected <<'END'
hotel,night,added,removed,held,lost,lost_revenue,repricing_loss
LIS,2027-03-01,2,1,1,0,0.00,20.00
END

"$PROGRAM" nights events.csv --csv > out
diff expected out
"$PROGRAM" nights - --csv < events.csv > out
diff expected out

code=0
"$PROGRAM" nights missing.csv 2> err || code=$?
test "$code" = 2
grep -q 'no such file or folder' err

# Output that can't be written is reported, on a machine that has a device that's always full.
if [ -w /dev/full ]; then
  code=0
  "$PROGRAM" nights events.csv > /dev/full 2> err || code=$?
  test "$code" = 3
  grep -q 'output was lost' err
fi
