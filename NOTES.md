# Notes

## Open questions
None.

## Rules that must always hold
1. A layout passes only when every reachable state has been examined and none has any trouble.
   A search that's cut short is called unfinished.
2. A collision, or a switch that moves under a train, is reported even when both sets of rules
   allow it.
3. A move by the old module that doesn't follow connected track is reported, and never trusted.
4. A request that one set of rules grants and the other refuses is reported.
5. The sequence that's shown for a trouble is the shortest there is.
6. Every sequence that's shown replays to the same result, with the same train names.
7. The new rules never lock two routes that need the same track, and never move a switch that's
   locked or that they can see a train on.
8. A pass names every route that no sequence of events tests, and no other, each with its true
   reason. A route is tested if it's set and then released by a move. Canceling doesn't count.
9. Untested routes never change a verdict, an exit code, the troubles or the count of states.
10. A layout with entries passes only if no traffic, of any number of trains arriving in any order,
    leads to trouble.
11. A train appears only at an entry, and any that disappears other than by an exit is reported.
12. Adding `as` to a layout changes no verdict, exit code, count of states or trouble.
13. No part of a word is ever dropped as a comment, in a layout or a list of events.
14. A pass names every switch that a route lists among its sections and doesn't set, and no other.
15. Naming those switches never changes a verdict, an exit code, the troubles, the untested routes
    or the count of states.
16. No name has a blank or invisible character, of the kinds that README.md lists.
17. A replay of no events never succeeds.

## Other rules
- Each trouble is shown once, by one of its shortest sequences, and shorter ones come first. The
  same danger in the same place counts as one trouble, whichever trains are in it. So does a request
  that one set of rules grants alone, whatever made the other refuse.
- A danger that both sets of rules allow isn't shown again for one set alone, unless the search
  met it under that set first, by a sequence that is no longer.
- No sequence is explored or replayed past a danger. A replay goes on past a refusal or a
  disagreement, and exits with 1 if any of its sequences has a trouble.
- A search that found trouble and was cut short is FAILED, and also says that it's unfinished.
- A layout with neither a train nor an entry, or with trains that start in each other's way, is
  refused. So is a section that forks more than once. A route that doesn't match the track is
  accepted, and then checked.
- Where a signal stands at an exit, the mistake is in the signal's line. Where a train has an
  arrival's name, listed or numbered, it's in the train's line. Where two entries list a name, it's
  in the later line.
- An arrival's number is written in plain digits, from 1 up and with no limit. So `Up-0` and `Up-01`
  are free for a `train` line or an `as` list, and are otherwise a mistake in a replay.
- In a replay, remarks and headlines give a train its listed name, even if its step says `Up-1`.
- Case counts in a name, but not whether an accent was typed with its letter or after it.
- An arrival is refused only for its own section. Neither set of rules looks at what crosses that,
  or at a route that only sets a switch there.
- A signal may face out of a one-way line. It holds a train until one of its routes is set.
- The old module doesn't follow the track if it turns a train round at an open end.
- States differ by which of the layout's own trains have left, but not by where they left.
- A layout may pass though its trains can't get anywhere. Only a pass names untested routes, in the
  order of the `route` lines, each with the first reason that's true of it.
- A train passes a route's signal by any move from there while that route is set, even a turn at a
  buffer. The move that releases a route tests it, whichever train makes it.
- After a disagreement, the rules that granted the request carry on alone. They aren't compared
  again on that path, so mending one disagreement may bring out another.
- A train is one section long, and moves one section at a time.
- Once a train has passed a route's signal, any train's move into its last section releases it,
  under both sets of rules. That includes a turn at a buffer, and a move into a dead track circuit.
- A crash of the Rust module is an error with no verdict, and the module isn't restarted.
