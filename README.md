# Railroad Interlocking Checker

Explores every reachable state of a small junction under the old and the new route-locking rules,
and shows the shortest path to any danger or disagreement. The team's older Rust module, in legacy/,
still moves the trains and gives the old verdicts. Each of its moves is checked against the track.

Build it, which needs cargo, and check a junction. Keep tmp/main.foreign beside the program.

    stet build
    tmp/main check samples/short-route.txt

```text
DANGER under both sets of rules: trains Red and Blue collide in Platform
  1. set In    # signal Home clears
  2. move Red  # from Approach to Bridge
  3. move Red  # from Bridge to Platform

FAILED: 1 danger and 0 disagreements. Every reachable state was examined (3 states).
```

To replay a sequence, pass its lines as they're printed, in a file or on standard input.
Each line that's numbered `1.` begins again from the start, so a whole report replays at once.

    tmp/main check samples/short-route.txt | grep '^ ' | tmp/main replay samples/short-route.txt

Input that has no events is refused, with exit code 2. So that's how this pipeline ends if `check`
gives no report, or one with no steps, such as a pass.

A sequence with no trouble ends by counting its own refusals, if it had any, as in "No trouble in 2
events, but 2 were refused." They don't change the exit code, since a refusal is how a mended layout
shows.

Ctrl-C or `--max-states N` cuts a search short. It shows what it has found, and is called unfinished.
The same happens at SIGTERM, SIGHUP or SIGXCPU, and once it has filled half of the memory limit.
That's the machine's or the container's memory, unless you set one, as in `STET_MEMORY=4G`.

    tmp/main check samples/passing-loop.txt --max-states 100

| Exit code | Meaning |
|-|-|
| 0 | The layout passed, or the replay had no trouble |
| 1 | There's a danger or a disagreement |
| 2 | The command line or a file can't be used |
| 3 | The search is unfinished, and found no trouble so far |
| 4 | There's no report: a sequence didn't replay, or the output was lost |
| 101 | There's no report, because the program or the Rust module crashed |

Every state is kept in memory. The samples take well under a second, and two million states took
about a minute and 600 MB. The replays for a report come on top of that, and aren't held to the
memory limit. In samples/, passing-loop, double-junction, one-way-junction and crossover are safe,
and each of the others begins by saying what fault was planted in it.

## Trains that enter and leave
An end of the track may be an entry, an exit or both. `facing` is the way that the train travels, so
`entry Up at West facing east` opens West's west end, and `exit at West facing west` lets trains out
by that same end. A layout with an entry needs no `train` line.

Any number of trains may arrive. Those at entry Up are Up-1, Up-2 and so on, afresh in each
sequence, and a number is never reused. A headline lists the layout's own trains first, and then
arrivals in the order that they came. A replay refuses the move of a train that isn't there.

```text
  1. enter Up   # Up-1 arrives in West
  2. move Up-1  # from West to East
  3. move Up-1  # leaves from East
```

An entry that isn't also an exit is a one-way line. A train that faces out of it doesn't turn round.
Unless a signal holds it, it leaves against the traffic, which is a danger.

In a count of states, an arrival is only its section and facing. The layout's own trains are told
apart.

## Timetable names
An entry's line may end with `as` and one or more names, as in
`entry Up at West facing east as 101 103 105`. The first train to arrive there in a sequence is 101,
the second is 103, and after the last name the list begins again. A refused `enter` uses no name.
Only the names change: the verdict, the troubles and the count of states are the same.

```text
  1. enter Up  # 101 arrives in West
  2. move 101  # from West to East
```

A replay takes these names, and refuses the move of a listed train that isn't on the layout. It
still takes Up-1 for the first arrival, and so on, and prints each step with the name it was given.

A name may come round while an earlier train that has it is still on the layout. Then both are
called 101, and `move 101` moves the one that came last. A report moves the other by its number, as
in `move Up-1`, so that the sequence replays. A longer list makes that rarer.

A name can be listed only once in a layout. It can't be one that a `train` line has, or one such as
Down-1, where Down is any entry.

## Unlocked switches
A route holds only the switches that its line sets, as with `PD=normal`. One that it lists among its
sections and doesn't set can still be thrown while the route is set, which sends the train another
way. That's a trouble only if a danger can follow, so a pass names each such switch.

```text
UNLOCKED: route DownMain-E runs over switch PD, and doesn't set it
```

These lines come first, in the order of the `route` lines and then of each route's sections. The
summary counts the routes, as in "but 1 route leaves a switch unlocked". The exit code is still 0.
A report that's FAILED or UNFINISHED has no such lines.

## Untested routes
A route is **tested** if some sequence of events sets it, and a move then releases it. Canceling
doesn't count. A pass names each route that isn't tested, in the order of the `route` lines,
by the first of these that's true of it, and its summary counts them.

```text
UNTESTED: route NAME can never be set
UNTESTED: no train passes the signal on route NAME
UNTESTED: no train reaches the end of route NAME
```

A train that passes the signal on another route doesn't count. The exit code is still 0, since a
layout may have few trains on purpose. A report that's FAILED or UNFINISHED has no such lines.

## Limits of a check
- Only routes are counted as untested, so a cut in track that no route uses can still pass
  unremarked.
- A switch is named as unlocked only if the route lists it. One that the route's line leaves out
  altogether isn't named, even if its train has to run over it.
- A junction that can lock up for good still passes. Trains that can never move again aren't a
  trouble, and a report doesn't name them.
- A pass covers the trains that the layout gives, and any traffic by its entries. An end that isn't
  marked is still a buffer, so no train comes from there.
- Nothing beyond an open end is checked. An exit always has room, and a train that has left never
  meets one that's arriving.
- Arrivals fill whatever track they can reach, so entries can make for many more states.
- After a disagreement, the rules that granted the request carry on alone, so mending one
  disagreement may bring out another.
- A train is one section long, so a fault that needs its tail to foul the section behind it won't
  be found.
- Any train's move into a route's last section releases it, under both sets of rules, once a train
  has passed its signal. So a route can count as tested though its own train never gets there.

## Layouts
Lines may come in any order, and end with LF or CR LF. `#` begins a comment at the start of a line,
or after a space or a tab. If a line's first `#` is anywhere else, as in `Road#1`, that's a mistake,
in a layout or a list of events. **`Road #1` still begins a comment**, so the rest of that line isn't
read, and the track may be cut there with no remark.

A name is any word without `#`, `=` or a character that can't be seen. It may be in any alphabet, and
have accents. These characters are refused:
- control characters, and every kind of space, such as a no-break space
- those that Unicode says to draw as nothing by default, such as a zero-width space, a soft hyphen, a
  variation selector or a Hangul filler
- other format characters, such as U+FFF9 and U+13430, but for the few that are drawn, such as the
  Arabic number sign
- these blank letters, marks and symbols: U+2800, U+FFFC, U+13440 to U+13442, U+16FE4, U+1BC9D and
  U+1D159

No rule can catch everything. **Names that only look alike aren't caught**, such as a Latin `B` and a
Cyrillic `В`, or `O` and `0`. They name different sections, so the track may be cut there with no
remark. The same goes for any other character that your font happens to leave blank.

| Line | Meaning |
|-|-|
| `track West P1 Main` | These sections join, from west to east. An end that joins nothing is a buffer, unless it's opened |
| `switch P1 normal Main reverse Loop` | Names the legs of a section where the track forks |
| `crossing XU XD` | The sections cross on a diamond, so trains in both collide |
| `undetected P1` | The section's track circuit is dead, so the rules always see it as clear |
| `entry Up at West facing east` | Trains may arrive there, by the end behind them, which can't join track |
| `entry Up at West facing east as 101 103` | The same, and its trains take these names in turn |
| `exit at East facing east` | A train that's there and faces that way may leave. That end can't join track, or have a signal |
| `signal W at West facing east` | Holds a train that's there and faces that way, until a route is set |
| `route In from W over P1 Main P1=normal` | The sections that a route locks, in order, and the switches that it sets |
| `conflict In with Out Shunt` | The old control table keeps the first route apart from each of the others |
| `train Red at West facing east` | Where a train starts. It can't have a name that an arrival could |

## Events and rules
At the start every switch is normal and no route is set. Then any event may come at any time.

| Event | The old rules grant it if | The new rules grant it if |
|-|-|-|
| `set ROUTE` | It isn't set, nor is any route that it has a `conflict` with, and its sections are clear | No set route has the same signal, shares or crosses one of its sections, or holds a switch that has to move. Its sections, any that cross them, and the switches that have to move are clear |
| `cancel ROUTE` | It's set, and no train has passed its signal | The same |
| `throw SWITCH` | It's clear, and no set route holds it | The same |
| `enter ENTRY` | Its section is clear, and no set route lists that among its sections | The same |
| `move TRAIN` | No signal holds it | The same |

A move takes a train one section ahead, turns it round at a buffer, or takes it off the layout for
good at an open end. A route lets one train past its signal. It's released when any train then moves
into its last section or turns round there, even if that section is `undetected`. A train that
leaves releases no route.

A **danger** is a collision, a switch that moves under a train, a train that leaves against the
traffic, or a move that doesn't follow connected track, such as one through a switch that lies
against it. A **disagreement** is a request that only one set of rules grants. That set then carries
on alone, to show where it leads.

## What's proved
The proofs start from the layout as it was read, and end at the troubles, the unlocked switches, the
untested routes and the exit code. So they don't say that a file is read or a report printed
correctly, and they keep to the limits of a check, above. They don't say that a run ends, or that it
doesn't crash. src/meaning.stet says what an event does, and the main claims are on `survey` in
src/checker.stet.

These hold whatever the Rust module answers, right or wrong, **as long as it always gives the same
answer to the same question**. It's never told the trains' names, or which arrival came first.
- A layout passes only if no sequence of events leads to a danger or a disagreement, however long
  it is and however many trains arrive.
- A search that finishes finds every trouble that any sequence causes, whichever rules allowed it.
  A danger that's found under both sets of rules may not be listed again for one set alone.
- Each sequence that's found causes its trouble, and no shorter one does, even if the search was
  cut short. Every replay of it ends in that trouble.
- An event happens exactly when a set of rules that's still in charge grants it. It adds or moves
  just its own train, or sets all of its own switches and no others.
- The rules are asked about every train's move, but see an `undetected` section as clear.
- In a replay where no event is refused, `move Up-2` moves the second train that came by Up. A
  listed name moves the train that the list gave it to, or the last to come if several that have
  it are on the layout.
- A pass finds every untested route and no other, each with the first reason that's true of it.
  They come once each, in the layout's order, and no other verdict has any. This goes by the new
  rules' locks, since the old module's can't be read.
- For each route that a pass doesn't name, some train can move on from its signal, and some train
  can make a move that ends in its last section. That needn't be the same train.

These hold even if the module's answers vary.
- An event that's granted is a danger exactly when trains collide, a switch moves under one, or the
  train that moved left the track or went against the traffic.
- A train appears only at an entry, and it's a danger if one disappears other than by an exit.
  Between events no train is lost, added or moved.
- A layout passes only if every state that was found was examined. A search that was cut short and
  found nothing is unfinished. It's cut short only at `--max-states`, or when the check for an
  interruption, such as Ctrl-C, or for a shortage of memory says to stop.
- Once its command line is accepted, `check` exits with 0, 1 or 3 only for the verdict that the
  table of exit codes gives.
- A list of events is accepted only if it has a sequence, and each of its sequences has an event.
- The new rules grant just what the table of events says, and keep a route locked until it's
  canceled or released.
- In a search or a replay, the new rules never have two routes locked that share a signal or a
  section, cross, or want a switch both ways. They never set a route into a train that they can see.
- The new rules never move a switch that they can see a train on, or that a set route holds.
  **A route holds only the switches that its line sets**, as with `P1=normal`. One that it merely
  runs over can still be thrown.
- A pass finds every switch that a route lists among its sections and doesn't set, and no other. No
  other verdict has any. The new rules never move the route's other switches while it's set.

## What's checked on every run
- Each sequence is replayed from the start before it's shown, by its trains' names. Every event has
  to be granted, and the last has to be the same step as in the search. If not, there's no report,
  and the exit code is 4.
- The Rust module has to give one answer for each request.

## What's only tested
- The Rust module and src/old_module.rs: that they follow the table above, and repeat their answers.
- Reading the command line, a layout or a list of events, the wording and the order of a report, and
  the exit code of `replay`. Junctions that are drawn at random read back as they were written, and
  their printed sequences replay. Every character is tried in a name, though the list of blank ones
  was made by hand.
- What a replay does after a refused event, such as that a refused `enter` uses no name, and its
  count of refusals.
- Which names a headline or a remark gives, and that states which differ only in their arrivals'
  names count as one.
- That a report's step gives a listed name wherever that moves the right train, and that adding `as`
  changes only the names. Reports on random junctions are compared with and without it.
- That an interruption or a shortage of memory stops a search, and nothing else does.
- That a safe layout does pass, and that a search's sequences pass the replay check above.

The whole checker, with the real Rust module, is also compared with a separate plain model, for its
troubles and its untested routes. That's done on the samples, on a fork with random faults, and on
junctions that are drawn at random, with up to seven sections, four routes and three trains, or with
up to five sections, and entries and exits.
