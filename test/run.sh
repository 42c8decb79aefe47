#!/bin/sh
# Runs the built program, $PROGRAM, with the real Rust module: through pipes, on a large junction,
# and until it's cut short.
set -eu
samples=$(dirname "$0")/../samples

# Runs a command, saves what it prints in the file out, and checks its exit code.
expect_exit() {
  expected=$1
  shift
  code=0
  "$@" > out 2>&1 || code=$?
  [ "$code" = "$expected" ] || { echo "$*: expected $expected, got $code: $(cat out)"; exit 1; }
}

expect_text() {
  grep -qF -- "$1" out || { echo "expected '$1', got: $(cat out)"; exit 1; }
}

# Prints a safe junction of N separate lines. Each has 8 states, so the junction has 8^N.
separate_lines() {
  for n in $(seq "$1"); do
    echo "track A$n B$n C$n"
    echo "signal S$n at A$n facing east"
    echo "route R$n from S$n over B$n C$n"
    echo "train T$n at A$n facing east"
  done
}

expect_exit 0 "$PROGRAM" check "$samples/passing-loop.txt"
expect_text PASSED

expect_exit 1 "$PROGRAM" check "$samples/short-route.txt"
grep '^ ' out > events
expect_exit 1 "$PROGRAM" replay "$samples/short-route.txt" < events
expect_text 'trains Red and Blue collide in Platform'

# README.md's pipeline mustn't succeed when the check never ran.
expect_exit 2 sh -c '"$0" check misspelled | grep "^ " | "$0" replay "$1" > report' \
  "$PROGRAM" "$samples/short-route.txt"
expect_text 'standard input: there are no events'
cmp report /dev/null

# A pass whose report is lost mustn't exit as a pass.
if [ -w /dev/full ]; then
  expect_exit 4 sh -c '"$0" check "$1" > /dev/full' "$PROGRAM" "$samples/crossover.txt"
  expect_text 'the report is incomplete'
fi

separate_lines 6 > large
expect_exit 0 "$PROGRAM" check large
expect_text 'no disagreement. Every reachable state was examined (262,144 states)'

# Each of these lines has 8 states, however many trains have run over it.
{
  separate_lines 5 | grep -v '^train'
  for n in $(seq 5); do
    echo "entry E$n at A$n facing east"
    echo "exit at C$n facing east"
  done
} > open
expect_exit 0 "$PROGRAM" check open
expect_text 'no disagreement. Every reachable state was examined (32,768 states)'

# A replay doesn't slow down with the trains that have come and gone.
for n in $(seq 20000); do
  printf 'enter E1\nset R1\nmove E1-%s\nmove E1-%s\nmove E1-%s\n' "$n" "$n" "$n"
done > traffic
expect_exit 0 "$PROGRAM" replay open traffic
expect_text 'move E1-20000  # leaves from C1'
expect_text 'No trouble in 100,000 events.'

# With no route set, the first train waits at its signal, and nothing else can happen.
grep -v '^set' traffic > held
expect_exit 0 "$PROGRAM" replay open held
expect_text 'No trouble in 80,000 events, but 79,999 were refused.'

# The one train stands in every route for good, so none of them can be set.
{
  printf 'track A\nsignal S at A facing east\ntrain T at A facing east\n'
  seq -f 'route R%g from S over A' 2000
} > many-routes
expect_exit 0 "$PROGRAM" check many-routes
expect_text 'but 2,000 routes are untested'
seq -f 'UNTESTED: route R%g can never be set' 2000 > expected
grep UNTESTED out | cmp - expected

# The same, but each route also runs over a switch that it doesn't set.
{
  printf 'track A P B\ntrack P C\nswitch P normal B reverse C\n'
  sed 's/over A$/over A P/' many-routes
} > many-unlocked
expect_exit 0 "$PROGRAM" check many-unlocked
expect_text 'but 2,000 routes leave a switch unlocked and 2,000 routes are untested'
seq -f "UNLOCKED: route R%g runs over switch P, and doesn't set it" 2000 > expected
head -n 2000 out | cmp - expected

# Neither of these can be finished. One has a danger near its start, and the other has none.
separate_lines 9 > endless
cat endless "$samples/short-route.txt" > faulty

# Runs the checker under a command that cuts it short. What it has found still has to come out.
expect_cut_short() {
  expect_exit 1 "$@" "$PROGRAM" check faulty
  expect_text 'trains Red and Blue collide in Platform'
  expect_text 'The search is unfinished'

  expect_exit 3 "$@" "$PROGRAM" check endless
  expect_text UNFINISHED
}

# Like Ctrl-C or a terminal that closes, timeout signals the whole process group.
for signal in INT TERM HUP; do
  expect_cut_short timeout --preserve-status --signal "$signal" 3
done

# The system sends this only to the process that has used up its CPU time.
expect_cut_short timeout --foreground --preserve-status --signal XCPU 3

# A search that outgrows its memory has to stop by itself, before the system kills it.
expect_cut_short env STET_MEMORY=64M timeout --signal KILL 60
