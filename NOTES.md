# Notes

## Open questions about the spec
- **May a player host without an add-on that's in play, if the snapshot doesn't need it?** The spec
  ranks by the add-ons in play, but only requires the snapshot's. So yes, as a last resort, and
  everyone is told which add-ons are left. Inputs made with the lost add-on are still replayed.
- **What if nobody has the snapshot's add-ons?** The match waits, and says what it needs. It never
  falls back to an older snapshot.
- **Does "exactly once" hold across two losses?** It's read as once for each restore. If a successor
  is lost before it saves a snapshot, its world is lost too, so the next one gets the same inputs.
- **Must a match outlive the relay?** The spec only speaks of losing the host, so matches are kept
  in memory, and a restart of the relay ends them.
- **Must a player who was away for two moves be told about both replays?** It's only told about the
  current host's, so it may never hear that one of its inputs was replayed. The alternative is to
  keep each seat's reports until it returns.
- **Is everyone who has a match's code trusted not to spoil it?** It's assumed. A guest can hold all
  64 seats, or use up the match's 10,000 names so that no newcomer can send an input, and nobody can
  remove it. The alternative is to let the host remove players and change the code.
- **Should the quota follow the relay's memory?** It's 1 GiB unless it's set, so on a small machine
  one address can run the relay short of memory. Every match is then refused inputs and snapshots,
  even those that would free some. The alternative is a default that's a share of the memory.
- **Should the quota count each player's list of add-ons, and a match's names?** It doesn't, since
  it could only act on them by refusing a `HAVE` or a player whom the match may need. They take up
  to about 130 KB a player and 4 MB a match, and the limits on connections and matches bound them.

## Rules that must always hold
1. Whoever takes over my match, or is next in line to, has every add-on that its snapshot needs.
2. Every input since the snapshot reaches the new host exactly once, in its original order.
3. An input that I send again, because I wasn't sure that it arrived, doesn't count twice.
4. A former host who comes back can't act as host unless the relay chooses them again.
5. When the host is lost, the match moves to the best-ranked player who can run it, if there is one.
6. What I'm told was replayed is what was replayed.
7. Nobody gets into my match without its code, or into my seat without my token.

## Other rules that a player would notice
- A host keeps its place until its connection ends, however much better someone else ranks.
- A chosen host has 30 seconds to send `READY`, and one more for each 128 KiB of snapshot and
  inputs. Otherwise it's disconnected, and the next player is tried.
- A host whose `HAVE` leaves out an add-on that the snapshot needs is disconnected.
- A snapshot or a `USING` may only name add-ons that the host has. A snapshot can't be older than
  the saved one, or include inputs that the host wasn't sent.
- An unfinished snapshot counts for nothing. A refused part or another `SNAPSHOT` discards it,
  unless that names the wrong term.
- After a restore, the add-ons in play are the snapshot's, and those that were in play and that the
  new host has.
- `RESUME` closes the seat's old connection. If that was the host's, it counts as a loss.
- State from the host isn't kept for a player who's away, and `SEND` to one is refused.
- Comings and goings aren't inputs, so they aren't replayed. A game should spawn by an input.
- A name's input numbers carry on if it leaves and joins again. A match takes inputs from up to
  10,000 names.
- A link counts as 500 ms until it's first measured. Once a ping is two seconds late, the link
  counts as at least that slow. A tie in the ranking goes to the older connection.
- A ping that waits behind a snapshot isn't measured, and is only late if the snapshot stops getting
  through. So a player who is always downloading keeps the figures that it had before.
- Silence is noticed up to a second late. Any bytes break it, but a frame has to arrive within a
  minute. A player who only answers pings may count as silent if it's far behind in reading them, so
  a host should send a large state gradually.
- A player who reads nothing for a minute, while there's something to read, is disconnected.
- A match ends when its last seat is given up or lapses.
- While an address is over its quota, or the relay is short of memory, new inputs, state, `USING`
  and snapshots are refused as `full`. The quota still lets a snapshot through if it's no larger
  than the saved one, or if it has every input and is no larger than all that it replaces. So
  while those arrive, an address may hold up to twice its quota.
- Over the quota, `RANKS` is refused too, and a player who falls 1 MiB behind is dropped.
- The quota counts snapshots, even unfinished ones, the inputs since, and all that's waiting to be
  sent or being sent, even to a connection that has been dismissed.
