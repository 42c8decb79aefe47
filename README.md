# Railroad Interlocking Checker

This program is for signal engineers who want to retire their old route-locking rules, and need
evidence that the new ones behave the same. You describe a small junction, and it explores every
state that the junction can reach under both sets of rules. If trains can come to harm, or the two
sets of rules can disagree, it shows the shortest sequence of events that leads there.

## An example
This is the layout in samples/short-route.txt. Its track has three *sections*, and each train waits
at a signal. A *route* is a list of sections that a signaler sets, to let one train past a signal.
The rules decide whether a route may be set, and lock it until it's released.

```text
# A planted fault that both sets of rules share: route In ends one section short of the next
# signal, so neither looks to see whether the platform is clear.
#
#   Approach --- Bridge --- Platform

track Approach Bridge Platform

signal Home    at Approach facing east
signal Starter at Platform facing west

route In  from Home    over Bridge
route Out from Starter over Bridge Approach
conflict In with Out

train Red  at Approach facing east
train Blue at Platform facing west
```

Build the program, which needs cargo, and check the junction.

```sh
stet build
tmp/main check samples/short-route.txt
```

The check finds that route In lets Red run into Blue, and prints this report.

```text
DANGER under both sets of rules: trains Red and Blue collide in Platform
  1. set In    # signal Home clears
  2. move Red  # from Approach to Bridge
  3. move Red  # from Bridge to Platform

FAILED: 1 danger and 0 disagreements. Every reachable state was examined (3 states).
```

Each step of a report begins with a space, so you can pick the steps out and replay them.

```sh
tmp/main check samples/short-route.txt | grep '^ ' | tmp/main replay samples/short-route.txt
```

```text
  1. set In    # signal Home clears
  2. move Red  # from Approach to Bridge
  3. move Red  # from Bridge to Platform
DANGER under both sets of rules: trains Red and Blue collide in Platform
```

If you add Platform to the end of route In's line, the layout passes, with a warning that neither
route can be set while the trains stand there.

In samples/, passing-loop, double-junction, one-way-junction and crossover are safe, and each of the
others begins by saying what fault was planted in it. If you move the program, keep tmp/main.foreign
beside it.

## Writing a layout
A layout is a text file of these lines, which may come in any order. It needs at least one `train`
or `entry` line.

| Line | Meaning |
|-|-|
| `track West P1 Main` | These sections join, from west to east. An end that joins nothing is a buffer, unless it's opened |
| `switch P1 normal Main reverse Loop` | Names the legs of a section where the track forks |
| `crossing XU XD` | The sections cross on a diamond, so trains in both collide |
| `undetected P1` | The section's track circuit is dead, so the rules always see it as clear |
| `entry Up at West facing east` | Trains may arrive there, by the end behind them, which can't join track |
| `entry Up at West facing east as 101 103` | The same, and its trains take these names in turn |
| `exit at East facing east` | A train that's there and faces that way may leave. That end can't join track, or have a signal |
| `signal W at West facing east` | Holds a train that's there and faces that way, until a route is set |
| `route In from W over P1 Main P1=normal` | The sections that a route locks, in order, and the switches that it sets |
| `conflict In with Out Shunt` | The old control table keeps the first route apart from each of the others |
| `train Red at West facing east` | Where a train starts. It can't have a name that an arrival could |

An end of the track may be an entry, an exit or both. `facing` is the way that the train travels, so
`entry Up at West facing east` opens West's west end, and `exit at West facing west` lets trains out
by that same end. An entry that isn't also an exit is a one-way line. A train that faces out of it
doesn't turn round. Unless a signal holds it, it leaves against the traffic.

In a layout or a list of events, lines end with LF or CR LF. `#` begins a comment at the start of a
line, or after a space or a tab. If a line's first `#` is anywhere else, as in `Road#1`, the file
is refused.

A name is any word without `#`, `=` or a character that can't be seen. It may be in any alphabet,
and have accents. These characters are refused:
- control characters, and every kind of space, such as a no-break space
- those that Unicode says to draw as nothing by default, such as a zero-width space, a soft hyphen,
  a variation selector or a Hangul filler
- other format characters, such as U+FFF9 and U+13430, but for the few that are drawn, such as the
  Arabic number sign
- these blank letters, marks and symbols: U+2800, U+FFFC, U+13440 to U+13442, U+16FE4, U+1BC9D and
  U+1D159

## What can happen on a junction
At the start every switch is normal and no route is set. Then any event may come at any time, and
each set of rules grants it or refuses it. The team's older Rust module, in legacy/, gives the old
rules' answers and moves the trains. Each of its moves is checked against the track.

| Event | The old rules grant it if | The new rules grant it if |
|-|-|-|
| `set ROUTE` | It isn't set, nor is any route that it has a `conflict` with, and its sections are clear | No set route has the same signal, shares or crosses one of its sections, or holds a switch that has to move. Its sections, any that cross them, and the switches that have to move are clear |
| `cancel ROUTE` | It's set, and no train has passed its signal | The same |
| `throw SWITCH` | It's clear, and no set route holds it | The same |
| `enter ENTRY` | Its section is clear, and no set route lists that among its sections | The same |
| `move TRAIN` | No signal holds it | The same |

A move takes a train one section ahead, turns it round at a buffer, or takes it off the layout for
good at an open end. A route lets one train past its signal. It's released when any train then moves
into its last section or turns round there, even if that section is `undetected`. A train that
leaves releases no route.

A route holds only the switches that its line sets, as with `P1=normal`. One that it merely runs
over can still be thrown while the route is set, which sends the train another way.

There are two kinds of *trouble*. A *danger* is a collision, a switch that moves under a train, a
train that leaves against the traffic, or a move that doesn't follow connected track, such as one
through a switch that lies against it. A *disagreement* is a request that only one set of rules
grants. That set then carries on alone, to show where it leads.

### What trains are called
A train that has a `train` line goes by that name. Any number of others may arrive by an entry.
Those at entry Up are Up-1, Up-2 and so on, afresh in each sequence, and a number is never reused.
A trouble's headline lists the layout's own trains first, and then arrivals in the order that they
came.

An entry may give its trains timetable names, as in `entry Up at West facing east as 101 103 105`.
The first train to arrive there in a sequence is 101, the second is 103, and after the last name
the list begins again. A refused `enter` uses no name. A list changes only the names, and not the
verdict, the troubles or the count of states. A name can be listed only once in a layout. It can't
be one that a `train` line has, or one such as Down-1, where Down is any entry.

A name may come round while an earlier train that has it is still on the layout. Then both are
called 101, and `move 101` moves the one that came last. A report moves the other by its number, as
in `move Up-1`, so that the sequence replays. A longer list makes that rarer.

## Checking a junction
`tmp/main check LAYOUT` prints each trouble with its sequence, and ends with a verdict. That's
FAILED if it found a trouble. Otherwise it's PASSED if every reachable state was examined, and
UNFINISHED if the search was cut short. In the count of states, the layout's own trains are told
apart, but an arrival is only its section and facing.

Ctrl-C or `--max-states N` cuts a search short, and the report shows what it has found. It says that
the search is unfinished, even if its verdict is FAILED. The same happens at SIGTERM, SIGHUP or
SIGXCPU, and once the search has filled half of the memory limit. That's the machine's or the
container's memory, unless you set one, as in `STET_MEMORY=4G`.

| Exit code | Meaning |
|-|-|
| 0 | The layout passed, or the replay had no trouble |
| 1 | There's a danger or a disagreement |
| 2 | The command line or a file can't be used |
| 3 | The search is unfinished, and found no trouble so far |
| 4 | There's no report: a sequence didn't replay, or the output was lost |
| 101 | There's no report, because the program or the Rust module crashed |

### What a pass warns of
A pass may begin with lines like these, and its last line then counts the routes that they name, as
in "but 1 route leaves a switch unlocked". A report that's FAILED or UNFINISHED has no such lines.
The exit code is still 0, since an unlocked switch is a trouble only if a danger can follow, and a
layout may have few trains on purpose.

```text
UNLOCKED: route NAME runs over switch NAME, and doesn't set it
UNTESTED: route NAME can never be set
UNTESTED: no train passes the signal on route NAME
UNTESTED: no train reaches the end of route NAME
```

A switch is *unlocked* if a route lists it among its sections and doesn't set it. These lines come
first, in the order of the `route` lines and then of each route's sections.

A route is *tested* if some sequence of events sets it, and any train's move then releases it.
Canceling doesn't count, and nor does a train that passes the signal on another route. Each route
that isn't tested is named in the order of the `route` lines, with the first of the three reasons
that's true of it.

## Replaying a sequence
`tmp/main replay LAYOUT EVENTS` plays a file that has one event on each line, and says what each
does. If you leave out the file, it reads standard input. The lines may be pasted from a report as
they are. Each that's numbered `1.` begins again from the start, so a whole report replays at once.

You can move an arrival by its timetable name or by its number, and each step is printed with the
name that you gave. The move of a train that isn't on the layout is refused.

A sequence with no trouble ends by counting its own refusals, if it had any, as in "No trouble in 2
events, but 2 were refused." They don't change the exit code, since a refusal is how a mended layout
shows.

Input that has no events is refused, with exit code 2. So that's how the example's pipeline ends if
`check` gives no report, or one with no steps, such as a pass.

## Limits
A slip in a layout can still pass.
- A pass doesn't say how many trains or separate pieces of track it read, so a lost `train` line can
  go unnoticed.
- Only routes are counted as untested, so a cut in track that no route uses can pass unremarked.
- `Road #1` begins a comment, so the rest of that line isn't read, and the track may be cut there
  with no remark.
- Names that only look alike aren't caught, such as a Latin `B` and a Cyrillic `В`, or `O` and `0`.
  They name different sections, so the track may be cut there with no remark. The same goes for any
  other character that your font happens to leave blank.
- A switch is named as unlocked only if the route lists it. One that the route's line leaves out
  altogether isn't named, even if its train has to run over it.
- Any train's move into a route's last section releases it, under both sets of rules, once a train
  has passed its signal. So a route can count as tested though its own train never gets there.

A check doesn't cover all that could go wrong on a real railroad.
- A pass covers the trains that the layout gives, and any traffic by its entries. An end that isn't
  marked is a buffer, so no train comes from there.
- Nothing beyond an open end is checked. An exit always has room, and a train that has left never
  meets one that's arriving.
- A train is one section long, so a fault that needs its tail to foul the section behind it won't
  be found.
- A junction that can lock up for good still passes. Trains that can't get anywhere, or can never
  move again, aren't a trouble, and a report doesn't name them.
- After a disagreement, the rules that granted the request carry on alone, and the two sets aren't
  compared again on that path. So mending one disagreement may bring out another.

A timetable name can be ambiguous.
- When two trains share a name, `move 101` is refused if a signal holds the later one, though the
  earlier one could move. Move that one by its number.

A large junction takes time and memory.
- Every state is kept in memory. The samples take well under a second, and two million states took
  about a minute and 600 MB.
- The replays for a report come on top of that, and aren't held to the memory limit.
- Arrivals fill whatever track they can reach, so entries can make for many more states.
- A hard CPU limit, such as a plain `ulimit -t`, kills a check with no report. A soft one, such as
  `ulimit -S -t`, only cuts it short.

## What's proved and what's only tested
`stet prove --thorough` checks the proofs, and `stet test --thorough --scripts` runs the tests.

### Proved
The proofs start from the layout as it was read, and end at the troubles, the unlocked switches, the
untested routes and the exit code. So they don't say that a file is read or a report printed
correctly, and they keep to the limits above. They don't say that a run ends, or that it doesn't
crash. src/meaning.stet says what an event does. The main claims are on `survey` in
src/checker.stet, and src/promises.stet defines their terms.

These hold whatever the Rust module answers, right or wrong, **as long as it always gives the same
answer to the same question**. It's never told the trains' names, or which arrival came first.
- A layout passes only if no sequence of events leads to a danger or a disagreement, however long
  it is and however many trains arrive.
- A search that finishes finds every trouble that any sequence causes, whichever rules allowed it.
  A danger that's found under both sets of rules may not be listed again for one set alone.
- Each sequence that's found causes its trouble, and no shorter one does, even if the search was
  cut short. Every replay of it ends in that trouble.
- An event happens exactly when a set of rules that's still in charge grants it. It adds or moves
  just its own train, or sets all of its own switches and no others.
- The rules are asked about every train's move, but see an `undetected` section as clear.
- In a replay where no event is refused, `move Up-2` moves the second train that came by Up. A
  listed name moves the train that the list gave it to, or the last to come if several that have
  it are on the layout.
- A pass finds every untested route and no other, each with the first reason that's true of it.
  They come once each, in the layout's order, and no other verdict has any. This goes by the new
  rules' locks, since the old module's can't be read.
- For each route that a pass doesn't name, some train can move on from its signal, and some train
  can make a move that ends in its last section. That needn't be the same train.

These hold even if the module's answers vary.
- An event that's granted is a danger exactly when trains collide, a switch moves under one, or the
  train that moved left the track or went against the traffic.
- A train appears only at an entry, and it's a danger if one disappears other than by an exit.
  Between events no train is lost, added or moved.
- A layout passes only if every state that was found was examined. A search that was cut short and
  found nothing is unfinished. It's cut short only at `--max-states`, or when the check for an
  interruption, such as Ctrl-C, or for a shortage of memory says to stop.
- Once its command line is accepted, `check` exits with 0, 1 or 3 only for the verdict that the
  table of exit codes gives.
- A list of events is accepted only if it has a sequence, and each of its sequences has an event.
- The new rules grant just what the table of events says, and keep a route locked until it's
  canceled or released.
- In a search or a replay, the new rules never have two routes locked that share a signal or a
  section, cross, or want a switch both ways. They never set a route into a train that they can see.
- The new rules never move a switch that they can see a train on, or that a set route holds.
  A route holds only the switches that its line sets.
- A pass finds every switch that a route lists among its sections and doesn't set, and no other. No
  other verdict has any. The new rules never move the route's other switches while it's set.

### Checked on every run
- Each sequence is replayed from the start before it's shown, by its trains' names. Every event has
  to be granted, and the last has to be the same step as in the search. If not, there's no report,
  and the exit code is 4.
- The Rust module has to give one answer for each request.

### Only tested
- The Rust module and src/old_module.rs are tested to follow the table of events, and to repeat
  their answers.
- Reading the command line, a layout or a list of events is only tested. So are the wording and the
  order of a report, and the exit code of `replay`. Junctions that are drawn at random read back as
  they were written, and their printed sequences replay. Every character is tried in a name, though
  the list of blank ones was made by hand.
- Tests cover what a replay does after a refused event, such as that a refused `enter` uses no
  name, and its count of refusals.
- Tests cover which names a headline or a step's remark gives, and that states which differ only in
  their arrivals' names count as one.
- Reports on random junctions are compared with and without `as`. That tests that only the names
  change, and that a step gives a listed name wherever that moves the right train.
- It's only tested that an interruption or a shortage of memory stops a search, and that nothing
  else does.
- It's only tested that a safe layout does pass, and that a search's sequences pass the replay
  check above.

The whole checker, with the real Rust module, is also compared with a separate plain model, for its
troubles and its untested routes. That's done on the samples, on a fork with random faults, and on
junctions that are drawn at random, with up to seven sections, four routes and three trains, or with
up to five sections, and entries and exits.
