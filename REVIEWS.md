# Reviews

## 2027-01-06, at 5b98f68 (timetable names)
One small bug, in reading a layout. None was found in the search, the replay or `as`.

### What was tried
- About 4,000 random junctions of up to eight sections, with switches, crossings, dead track
  circuits, open ends and short `as` lists, against a separate model that isn't committed. The exit
  codes, counts of states, troubles, shortest lengths and untested routes all matched, and every
  report replayed. Five random replays on each matched in their refusals, names and troubles.
- Odd names (`as`, `1.`, `101,`, an entry named `Up-1`, accents, a huge number), blank characters,
  and a layout that's empty, doubled, cut short or replaced during a check.
- Ctrl-C from 2 ms on, a pause of 35 s, SIGTERM, a memory limit, closed output, and a Rust module
  that's killed or missing. None of these gave a pass.
- A line of 5,000 sections, 300 dangers in one report, and a list of 300,000 names. Each took under
  two seconds.

### Bug: a few blank characters are still allowed in a name, so a collision can pass
It's unlikely to be typed, but could be pasted. The second `B` here is followed by U+2800, the
Braille blank, which shows as a space.

    printf 'track A B\ntrack B\342\240\200 C\n' > layout
    printf 'train X at A facing east\ntrain Y at C facing west\n' >> layout
    tmp/main check layout

- **The right answer** is to refuse line 2, with exit code 2, as for a no-break space. README.md says
  that a name can't have a character that can't be seen. As the layout looks, it has 3 dangers.
- **The program** prints `PASSED: no danger and no disagreement`, with 16 states and exit code 0.
  So it does with U+1D159, U+16FE4, U+13441 and U+FFF9.

### For the owner to decide
The program does each of these by design, but each could hurt a user.
1. **Should a switch be free to move inside a locked route?** A route holds only the switches that
   it sets, under both sets of rules. This route leaves out `P=normal`, and passes with no remark.
   Yet `set R`, `throw P`, `move X`, `move X` is all granted, and takes X to C, off its route.

       track A P B
       track P C
       switch P normal B reverse C
       signal S at A facing east
       signal T at B facing west
       signal U at C facing west
       route R from S over P B
       train X at A facing east

2. **Should two trains share a name?** With `track A B` and `entry Up at A facing east as 101`, the
   report says "trains 101 and 101 collide in A". That sequence ends with `move Up-1`, which the
   ticket wanted trainees not to see, and no remark says which train that is. In a replay, `move 101`
   is `# refused` if a signal holds the later 101, though the earlier one could move.
3. **Should a cut in the track pass unremarked?** The bug's layout also passes with a plain slip,
   `track Bb C`. And samples/short-route.txt passes if its last line, Blue's, is lost. A pass doesn't
   say how many trains or separate pieces of track it read.
4. **Should a dead track circuit on a switch pass?** samples/passing-loop.txt does, with
   `undetected P1`. Trains here are one section long, but a real one's tail could stand there unseen.
5. **Should a replay of nothing exit with 0?** If `check` fails in README.md's pipeline, as on a
   misspelled file name, `replay` prints "No trouble in 0 events", and the pipeline exits with 0.
6. **Should a report's replays keep to the memory limit?** Two trains that face each other on a line
   of 300 sections took 117 MB under `STET_MEMORY=64M`. A hard limit could lose that report.
