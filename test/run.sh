#!/bin/sh
# Runs the built program, $PROGRAM, on a week in an office of 100 machines.
set -eu

{
  echo "run 7d"
  echo "loss 10%"
  for id in $(seq 100); do
    echo "machine pc$id ssh"
    echo "use pc$id weekdays $((7 + id % 4)):$((10 + id % 50))-$((15 + id % 5)):$((10 + id % 47))"
    echo "request pc$id ssh day $((1 + id % 7)) $((id % 24)):30"
  done
  echo "down pc50 day 3 03:00"
} > office

expect_line() {
  grep -Eq -- "$1" report || { echo "expected '$1' in:"; cat report; exit 1; }
}

"$PROGRAM" office > report
expect_line '^Sleep gained: .* \(9[5-9]%\)$'
expect_line '^pc50 +down +gone '
expect_line '^  day 3 .* pc50 +by pc[0-9]+ +rightly$'
[ "$(grep -c ' served in ' report)" = 100 ] || { echo "not all were served"; cat report; exit 1; }

# The seed decides everything.
"$PROGRAM" - < office | cmp - report
"$PROGRAM" office --seed 2 | tail -n +2 > other
if tail -n +2 report | cmp -s - other; then
  echo "another seed gave the same run"
  exit 1
fi

# With two hours of idle_after, a press as each use ends wins back what the wait would cost.
echo "set idle_after 2h" >> office
"$PROGRAM" office > report
expect_line '^Sleep gained: .* \(8[89]%\)$'
for id in $(seq 100); do
  echo "sleep pc$id weekdays $((15 + id % 5)):$((10 + id % 47))"
done >> office

"$PROGRAM" office > report
expect_line '^Sleep gained: .* \(9[5-9]%\)$'

# A reserve of 3 among 300 loses its first two machines, and the first sleeper is down as well.
{
  echo "run 2h"
  for id in $(seq 300); do echo "machine pc$id"; done
  for id in 1 2 4; do echo "down pc$id day 1 01:00:01"; done
} > night

"$PROGRAM" night --keep-awake 3 > report
expect_line '^Needless wakings: .*reserve 2\)$'
expect_line '^Short of the reserve: 1$'
expect_line '^  day 1 01:00:01  for 0:0[0-4]:..  after pc1 crashed  until pc6 woke$'

# A report that can't be written exits with 3.
if [ -w /dev/full ]; then
  code=0
  echo "machine ann" | "$PROGRAM" - > /dev/full 2> errors || code=$?
  [ "$code" = 3 ] || { echo "expected exit code 3, but got $code"; cat errors; exit 1; }
fi
