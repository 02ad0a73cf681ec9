# Notes

## Open questions about the spec
- **May a player host without an add-on that's in play, if the snapshot doesn't need it?** The spec
  ranks by the add-ons in play, but only requires the snapshot's. So yes, as a last resort, and
  everyone is told which add-ons are left. Inputs made with the lost add-on are still replayed.
- **What if nobody has the snapshot's add-ons?** The match waits, and says what it needs. It never
  falls back to an older snapshot.
- **Does "exactly once" hold across two losses?** It's read as once for each restore. If a successor
  is lost before it saves a snapshot, its world is lost too, so the next one gets the same inputs.
- **Must a match outlive the relay?** The spec only speaks of losing the host, so matches are kept
  in memory, and a restart of the relay ends them.

## Rules that must always hold
1. Whoever takes over my match, or is next in line to, has every add-on that its snapshot needs.
2. Every input since the snapshot reaches the new host exactly once, in its original order.
3. An input that I send again, because I wasn't sure that it arrived, doesn't count twice.
4. A former host who comes back can't act as host unless the relay chooses them again.
5. When the host is lost, the match moves to the best-ranked player who can run it, if there is one.
6. What I'm told was replayed is what was replayed.
7. Nobody gets into my match without its code, or into my seat without my token.
