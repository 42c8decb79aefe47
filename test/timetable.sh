#!/bin/sh
# Runs the built program, $PROGRAM, on a timetable of 10,000 names, which the traffic uses twice.
set -eu

cat > layout <<END
track A B C
signal S at A facing east
route R from S over B C
entry Up at A facing east as $(seq -s ' ' 10000)
exit at C facing east
END

"$PROGRAM" check layout > out
grep -F 'no disagreement. Every reachable state was examined (8 states)' out

for n in $(seq 10000) $(seq 10000); do
  printf 'enter Up\nset R\nmove %s\nmove %s\nmove %s\n' "$n" "$n" "$n"
done > traffic
"$PROGRAM" replay layout traffic > out
[ "$(grep -c 'leaves from C' out)" = 20000 ]
grep -F '100000. move 10000  # leaves from C' out
grep -F 'No trouble in 100,000 events' out
