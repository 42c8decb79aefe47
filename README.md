# Railroad Interlocking Checker

Explores every reachable state of a small junction under the old and the new route-locking rules,
and shows the shortest path to any danger or disagreement. The team's older Rust module, in legacy/,
still moves the trains and gives the old verdicts. Each of its moves is checked against the track.

Build it, which needs cargo, and check a junction. Keep tmp/main.foreign beside the program.

    stet build
    tmp/main check samples/short-route.txt

```text
DANGER under both sets of rules: trains Red and Blue collide in Platform
  1. set In    # signal Home clears
  2. move Red  # from Approach to Bridge
  3. move Red  # from Bridge to Platform

FAILED: 1 danger and 0 disagreements. Every reachable state was examined (3 states).
```

To replay a sequence, pass its lines as they're printed, in a file or on standard input.

    tmp/main check samples/short-route.txt | grep '^ ' | tmp/main replay samples/short-route.txt

Ctrl-C or `--max-states N` cuts a search short. It shows what it has found, and is called unfinished.

    tmp/main check samples/passing-loop.txt --max-states 100

| Exit code | Meaning |
|-|-|
| 0 | The layout passed, or the replay had no trouble |
| 1 | There's a danger or a disagreement |
| 2 | The command line or a file can't be used |
| 3 | The search is unfinished, and found no trouble so far |
| 4 | There's no report: a sequence didn't replay, or the output was lost |

Every state is kept in memory. The samples take well under a second, and two million states took
about a minute and 600 MB. In samples/, passing-loop, double-junction and crossover are safe, and
each of the others begins by saying what fault was planted in it.

## Layouts
Lines may come in any order, and `#` begins a comment. A name is any word without `#` or `=`.

| Line | Meaning |
|-|-|
| `track West P1 Main` | These sections join, from west to east. An end that joins nothing is a buffer |
| `switch P1 normal Main reverse Loop` | Names the legs of a section where the track forks |
| `crossing XU XD` | The sections cross on a diamond, so trains in both collide |
| `undetected P1` | The section's track circuit is dead, so the rules see no train in it |
| `signal W at West facing east` | Holds a train that's there and faces that way, until a route is set |
| `route In from W over P1 Main P1=normal` | The sections that a route locks, in order, and the switches that it sets |
| `conflict In with Out Shunt` | The old control table keeps the first route apart from each of the others |
| `train Red at West facing east` | Where a train starts |

## Events and rules
At the start every switch is normal and no route is set. Then any event may come at any time.

| Event | The old rules grant it if | The new rules grant it if |
|-|-|-|
| `set ROUTE` | It isn't set, nor is any route that it has a `conflict` with, and its sections are clear | No set route has the same signal, shares or crosses one of its sections, or holds a switch that has to move. Its sections, any that cross them, and the switches that have to move are clear |
| `cancel ROUTE` | It's set, and no train has passed its signal | The same |
| `throw SWITCH` | It's clear, and no set route holds it | The same |
| `move TRAIN` | No signal holds it | The same |

A move takes a train one section ahead, or turns it round at a buffer. A route lets one train past
its signal, and is released when a train then enters its last section.

A **danger** is a collision, a switch that moves under a train, or a move that doesn't follow
connected track, such as one through a switch that lies against it. A **disagreement** is a request
that only one set of rules grants. That set then carries on alone, to show where it leads.

## What's proved
- A layout passes only if every event was played in every state that the search found, no step had
  a danger or a disagreement, and every step led to a state that it found.
- A step that's granted has a danger exactly when trains collide, a switch moves under one, or the
  train that moved left the track, whichever rules allowed it and whatever the Rust module answered.
- Given the two verdicts, a request is carried out exactly when either set of rules grants it, and
  is a disagreement exactly when both are in charge and they differ.
- The search's path to a state follows steps that were recorded, and no such path is shorter.
- The new rules never lock two routes that share a section, cross, or want a switch both ways. They
  never set a route into a train that they're shown, or move a switch that's locked or has one.

## What's checked on every run
Each sequence is replayed from the start before it's shown, and has to end in the same step.

## What's only tested
- The Rust module. A pass assumes that it always gives the same answer to the same question.
- Reading a layout, looking up its crossings and switches, and the wording of a report.
- What the rules are shown and asked, what a granted event changes, and that the new rules grant
  all that they should.
- That each trouble is named rightly and shown by its shortest sequence. These, and the point above,
  are compared with a plain model, on the samples and on junctions with random faults.
