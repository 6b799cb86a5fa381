#!/bin/sh
# Drives the built program, $PROGRAM, through a dropout and a reboot, on real sockets and in real
# time. It runs in an empty folder.
set -eu

cat > readings.csv <<'END'
name,unit,bytes,count,decimals,importance,fresh_ms,safety_min_hz
pack_voltage,V,2,1,2,10,200,5
speed,km/h,2,1,1,8,500,
END

# wait_for TEST...: waits up to 40 seconds for the test to pass.
wait_for() {
  for _ in $(seq 400); do
    if "$@"; then return; fi
    sleep 0.1
  done
  echo "still not true: $*"
  tail -n 20 screens
  exit 1
}

start_car() {
  timeout 200 "$PROGRAM" car --readings readings.csv --listen "127.0.0.1:$PORT" --route "$1" &
  car=$!
}

# The first 10 seconds of speeds take in the whole dropout.
has_first_speeds() {
  test "$(awk -F, '$2 == "speed" && $5 < 20' log/samples.csv | wc -l)" = 20
}

has_two_boots() {
  test "$(awk -F, '$2 == "speed" { print $4 }' log/samples.csv | sort -u | wc -l)" = 2
}

# A focus that isn't in the list is refused before the history folder is made.
status=0
"$PROGRAM" run --readings readings.csv --car "127.0.0.1:$PORT" --history log --focus Speed || status=$?
test $status = 2
test ! -e log

"$PROGRAM" run --readings readings.csv --car "127.0.0.1:$PORT" --history log > screens &
tuner=$!
start_car 2000:4s,0:6s,2000:999s
trap 'kill $car $tuner 2> /dev/null || true' EXIT

wait_for grep -q 'NO CONTACT' screens
wait_for grep -q 'ago: reconnected' screens
wait_for has_first_speeds

kill $car
wait $car || true
start_car 2000:999s
wait_for grep -q 'the car rebooted' screens
wait_for has_two_boots

kill -TERM $tuner
status=0
wait $tuner || status=$?
test $status = 143  # This is how the shell reports SIGTERM.
test -z "$(cut -d, -f2,4,5 log/samples.csv | sort | uniq -d)"
