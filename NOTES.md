# Notes

## Rules that must always hold
1. A layout passes only when every reachable state has been examined and none has any trouble,
   however many trains arrive by its entries and in whatever order. A search that's cut short is
   called unfinished.
2. A collision, or a switch that moves under a train, is reported even when both sets of rules
   allow it.
3. A train appears only at an entry. A move by the old module that doesn't follow connected track
   is reported and never trusted, and so is a train that disappears other than by an exit.
4. A request that one set of rules grants and the other refuses is reported.
5. The sequence that's shown for a trouble is the shortest there is, and it replays to the same
   result, with the same train names.
6. The new rules never lock two routes that need the same track, and never move a switch that's
   locked or that they can see a train on.
7. A pass names every route that no sequence of events tests, and no other, each with its true
   reason, and that never changes a verdict, an exit code, the troubles or the count of states.
   A route is tested if it's set and then released by a move. Canceling doesn't count.
8. A pass names every switch that a route lists among its sections and doesn't set, and no other,
   and that never changes a verdict, an exit code, the troubles, the untested routes or the count
   of states.
9. Adding `as` to a layout changes no verdict, exit code, count of states or trouble.
10. No part of a word is ever dropped as a comment, in a layout or a list of events.
11. No name has a blank or invisible character, of the kinds that README.md lists.
12. A replay of no events never succeeds.

## Other rules
- Each trouble is shown once, and those with shorter sequences come first. The same danger in the
  same place counts as one trouble, whichever trains are in it. So does a request that one set of
  rules grants alone, whatever made the other refuse.
- A danger that both sets of rules allow isn't shown again for one set alone, unless the search
  met it under that set first, by a sequence that is no longer.
- No sequence is explored or replayed past a danger. A replay goes on past a refusal or a
  disagreement, and exits with 1 if any of its sequences has a trouble.
- A layout whose trains start in each other's way is refused. So is a section that forks more than
  once. A route that doesn't match the track is accepted, and then checked.
- Where a signal stands at an exit, the mistake is in the signal's line. Where a train has an
  arrival's name, listed or numbered, it's in the train's line. Where two entries list a name, it's
  in the later line.
- An arrival's number is written in plain digits, from 1 up and with no limit. So `Up-0` and `Up-01`
  are free for a `train` line or an `as` list, and are otherwise a mistake in a replay.
- In a replay, remarks and headlines give a train its listed name, even if its step says `Up-1`.
- Case counts in a name, but not whether an accent was typed with its letter or after it.
- An arrival is refused only for its own section. Neither set of rules looks at what crosses that,
  or at a route that only sets a switch there.
- A signal may face out of a one-way line. It holds a train until one of its routes is set.
- The old module doesn't follow the track if it turns a train round at an open end.
- States differ by which of the layout's own trains have left, but not by where they left.
- A train passes a route's signal by any move from there while that route is set, even a turn at a
  buffer.
- The Rust module isn't restarted if it crashes.
