#!/bin/sh
# Runs each command of $PROGRAM on the longest list, with the largest and fastest readings.
set -eu

echo name,unit,bytes,count,decimals,importance,fresh_ms,safety_min_hz,low,high > readings.csv
echo r0,V,4,50,9,100,10,100,-1,1 >> readings.csv
for i in $(seq 255); do echo "r$i,V,4,50,9,1,10,,-1,1"; done >> readings.csv

# Each reading takes 20,500 B/s at its full rate.
"$PROGRAM" plan 1000000000 --readings readings.csv | grep -q '(history) *994752000.0'
test "$("$PROGRAM" plan 20500 --readings readings.csv | grep -c ' off ')" = 255
"$PROGRAM" plan 41000 --readings readings.csv --focus r255 | grep -q 'r255  *100 Hz  *100 Hz'

timeout 100 "$PROGRAM" car --readings readings.csv --listen "127.0.0.1:$PORT" --route 1000000:999s &
car=$!
"$PROGRAM" run --readings readings.csv --car "127.0.0.1:$PORT" --history log > screens &
tuner=$!
trap 'kill $car $tuner 2> /dev/null || true' EXIT

for _ in $(seq 60); do
  sleep 1
  if grep -qs ',r255,' log/samples.csv && grep -q '^and 250 more$' screens; then
    "$PROGRAM" report --readings readings.csv --history log > report
    grep -q ' r255 above 1.000000000 for ' report
    exit 0
  fi
done

echo "the last reading never arrived, or its alarm was never counted"
exit 1
