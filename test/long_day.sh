#!/bin/sh
# Runs a report and a restart of $PROGRAM on a day's 1.5 million rows, in the slowest order: every
# other sample, and then the rest, oldest first. Then it replaces the file under the tuner.
set -eu

cat > readings.csv <<'END'
name,unit,bytes,count,decimals,importance,fresh_ms,safety_min_hz,low,high
cells,V,2,4,3,10,50,1,2.8,4.2
END

# Every 12 seconds, two samples break the low limit.
mkdir log
awk 'BEGIN {
  print "time,reading,value,boot,number,source"
  for (first = 0; first < 2; first++) for (n = first; n < 1500000; n += 2) {
    s = int(n / 20)
    printf "2027-01-08T%02d:%02d:%02d.%03dZ,cells,3.600 3.600 %s 3.600,7,%d,live\n",
      s / 3600, s / 60 % 60, s % 60, n % 20 * 50, n % 240 < 2 ? "2.710" : "3.600", n
  }
}' > log/samples.csv

timeout 30 "$PROGRAM" report --readings readings.csv --history log > report
test "$(grep -c ' cells below 2.800 for 0.100s, worst 2.710 #3$' report)" = 6250
test "$(tail -n 1 report)" = "cells: checked 1500000 of 1500000 samples"

"$PROGRAM" run --readings readings.csv --car "127.0.0.1:$PORT" --history log > screens &
tuner=$!
trap 'kill -KILL $tuner 2> /dev/null || true' EXIT

# wait_for PATTERN: waits up to 30 seconds for a screen to have it.
wait_for() {
  for _ in $(seq 300); do
    if grep -q "$1" screens; then return; fi
    sleep 0.1
  done
  echo "the tuner never showed $1"
  exit 1
}

wait_for '^EARLIER: cells below 2.800, worst 2.710 #3, count 6250, last 20:49:48$'

# Each of these 1,000 rows leaves a gap, and the time since the last row may be one more.
sed 1002,2001d log/samples.csv > log/edited
mv log/edited log/samples.csv
wait_for '^\* cells .* Hz  *100[01] '
