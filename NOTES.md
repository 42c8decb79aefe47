# Notes

## Open questions
- **What follows a disagreement?** The spec doesn't say. Here the rules that granted the request
  carry on alone, so that every state that either set of rules can reach is examined. They
  aren't compared again on that path, so mending one disagreement may bring out another.
- **Is a train longer than a section?** Here it isn't, and it moves one section at a time. A fault
  that needs a train's tail to foul the section behind it won't be found. The passing loop still
  passes with `undetected P1`, though a longer train's tail could stand there unseen.
- **Should only a route's own train release it?** In the old module any move that ends in the last
  section does, even a turn at a buffer, or a move into a dead track circuit. So a switch can be
  freed ahead of the route's train. The new rules do the same, since they're meant to match, and any
  danger that follows is reported. Stricter new rules would be safer, and would disagree there.
- **Should a layout pass if its trains can't get anywhere?** Here it does, since nothing harmful can
  happen. But a misspelled name on a `track` line makes a new section and cuts the track, and a
  signal with no route holds a train for good. The check could fail on a route that's never used.
- **Is a crash of the Rust module a search that's cut short?** Here it's an error with no verdict,
  and what was found is lost, since it can't be replayed. The module could be restarted for that.

## Rules that must always hold
1. A layout passes only when every reachable state has been examined and none has any trouble.
   A search that's cut short is called unfinished.
2. A collision, or a switch that moves under a train, is reported even when both sets of rules
   allow it.
3. A move by the old module that doesn't follow connected track is reported, and never trusted.
4. A request that one set of rules grants and the other refuses is reported.
5. The sequence that's shown for a trouble is the shortest there is.
6. Every sequence that's shown replays to the same result.
7. The new rules never lock two routes that need the same track, and never move a switch that's
   locked or that they can see a train on.

## Other rules
- Each trouble is shown once, by one of its shortest sequences, and shorter ones come first. The
  same danger in the same place counts as one trouble, whichever trains are in it. So does a request
  that one set of rules grants alone, whatever made the other refuse.
- A danger that both sets of rules allow isn't shown again for one set alone, unless the search
  met it under that set first, by a sequence that is no longer.
- No sequence is explored or replayed past a danger. A replay goes on past a refusal or a
  disagreement, and exits with 1 if any of its sequences has a trouble.
- A search that found trouble and was cut short is FAILED, and also says that it's unfinished.
- A layout with no train, or with trains that start in each other's way, is refused. So is a section
  that forks more than once. A route that doesn't match the track is accepted, and then checked.
- Case counts in a name, but not whether an accent was typed with its letter or after it.
- Trains never enter or leave the junction, and trains that are stuck for good aren't a trouble.
