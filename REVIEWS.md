# Reviews

## 2027-01-06, at 5b98f68 (timetable names)
One small bug, in reading a layout. None was found in the search, the replay or `as`.

### What was tried
- About 4,000 random junctions of up to eight sections, with switches, crossings, dead track
  circuits, open ends and short `as` lists, against a separate model that isn't committed. The exit
  codes, counts of states, troubles, shortest lengths and untested routes all matched, and every
  report replayed. Five random replays on each matched in their refusals, names and troubles.
- Odd names (`as`, `1.`, `101,`, an entry named `Up-1`, accents, a huge number), blank characters,
  and a layout that's empty, doubled, cut short or replaced during a check.
- Ctrl-C from 2 ms on, a pause of 35 s, SIGTERM, a memory limit, closed output, and a Rust module
  that's killed or missing. None of these gave a pass.
- A line of 5,000 sections, 300 dangers in one report, and a list of 300,000 names. Each took under
  two seconds.

### Bug: a few blank characters are still allowed in a name, so a collision can pass
It's unlikely to be typed, but could be pasted. The second `B` here is followed by U+2800, the
Braille blank, which shows as a space.

    printf 'track A B\ntrack B\342\240\200 C\n' > layout
    printf 'train X at A facing east\ntrain Y at C facing west\n' >> layout
    tmp/main check layout

- **The right answer** is to refuse line 2, with exit code 2, as for a no-break space. README.md says
  that a name can't have a character that can't be seen. As the layout looks, it has 3 dangers.
- **The program** prints `PASSED: no danger and no disagreement`, with 16 states and exit code 0.
  So it does with U+1D159, U+16FE4, U+13441 and U+FFF9.

### For the owner to decide
The program does each of these by design, but each could hurt a user.
1. **Should a switch be free to move inside a locked route?** A route holds only the switches that
   it sets, under both sets of rules. This route leaves out `P=normal`, and passes with no remark.
   Yet `set R`, `throw P`, `move X`, `move X` is all granted, and takes X to C, off its route.

       track A P B
       track P C
       switch P normal B reverse C
       signal S at A facing east
       signal T at B facing west
       signal U at C facing west
       route R from S over P B
       train X at A facing east

2. **Should two trains share a name?** With `track A B` and `entry Up at A facing east as 101`, the
   report says "trains 101 and 101 collide in A". That sequence ends with `move Up-1`, which the
   ticket wanted trainees not to see, and no remark says which train that is. In a replay, `move 101`
   is `# refused` if a signal holds the later 101, though the earlier one could move.
3. **Should a cut in the track pass unremarked?** The bug's layout also passes with a plain slip,
   `track Bb C`. And samples/short-route.txt passes if its last line, Blue's, is lost. A pass doesn't
   say how many trains or separate pieces of track it read.
4. **Should a dead track circuit on a switch pass?** samples/passing-loop.txt does, with
   `undetected P1`. Trains here are one section long, but a real one's tail could stand there unseen.
5. **Should a replay of nothing exit with 0?** If `check` fails in README.md's pipeline, as on a
   misspelled file name, `replay` prints "No trouble in 0 events", and the pipeline exits with 0.
6. **Should a report's replays keep to the memory limit?** Two trains that face each other on a line
   of 300 sections took 117 MB under `STET_MEMORY=64M`. A hard limit could lose that report.

## 2027-01-06, at 9ff7730 (a second look at the same code)
No new bug was found. The bug above is still open.

### What was tried
- About 5,300 layouts against a new separate model, which isn't committed. Three quarters were the
  samples with up to three changes, such as a lost word or an added entry, and the rest were circular
  lines of up to 13 sections. Each had its lines shuffled. The verdicts, counts of states, troubles,
  shortest lengths and untested routes all matched, and every report replayed to the same steps and
  headlines. About 5,400 more were refused with exit code 2, and none crashed.
- The command line: `--max-states` at 0, at just the number of states and at one less, and with bad
  values. A layout given by a link, a pipe or a name that isn't UTF-8, and the program run by a link.
- Text that resembles a layout: comments that begin with `//` or `--`, joined lines, track written
  backwards, two samples in one file, NULs, escape codes, and a report read as a layout or as events.
- `nohup`, a real CPU limit, closed standard streams, 30 checks at once, and the memory limit on
  layouts of up to 5,000 sections. A soft CPU limit gives a report. A plain `ulimit -t` is a hard one
  too, so the system kills the check with none.
- Yards of up to nine roads (272,256 states in 6 s), a replay of a million events (7 s), and one of
  45,150 events with up to 300 trains on the line at once (17 s).

### For the owner to decide
README.md or NOTES.md allows each of these, but each could hurt a user. They follow the six above.

7. **Should `#` begin a comment in the middle of a word?** Tracks are often numbered that way. The
   first line here is read as `track West Road`, so two trains that face each other get PASSED, with
   exit code 0. With `Road1`, there are 3 dangers.

       track West Road#1 East
       track East Far
       train X at West facing east
       train Y at East facing west

8. **Should a route that no train can follow pass as tested?** No track leads from S to D, yet this
   passes with no remark, since Y's move into D releases R. Without Y, R is named as untested.

       track A B
       track C D
       signal S at A facing east
       signal T at B facing west
       route R from S over D
       train X at A facing east
       train Y at C facing east

9. **Should a junction that can lock up for good pass unremarked?** Take samples/passing-loop.txt
   without its trains, and make both ends entries and exits. It passes. Yet once two eastbound trains
   stand in Main and Loop, a westbound one may arrive in East, and none of the three can ever move.
   NOTES.md says that stuck trains aren't a trouble, but README.md's limits of a check don't.
10. **Should a replay's last line count its refusals?** On samples/short-route.txt, `move Red` twice
    is refused twice, and ends with "No trouble in 2 events" and exit code 0. So a saved sequence that
    no longer gets started looks mended to a script, or to someone who reads only that line.
