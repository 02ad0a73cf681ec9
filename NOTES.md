# Notes

## Rules that must always hold
1. Whoever takes over my match, or is next in line to, has every add-on that its snapshot needs.
2. After a loss or a handover, every input since the snapshot reaches the new host exactly once, in
   its original order.
3. From the moment that a host is lost or hands over, it can't act as host unless it's chosen again,
   even if it comes back.
4. An input that I send again, because I wasn't sure that it arrived, doesn't count twice.
5. When the host is lost, the match moves to the best-ranked player who can run it, if there is one.
6. What I'm told was replayed is what was replayed.
7. Nobody gets into my match without its code, or into my seat without my token. Once a match's last
   seat is given up or lapses, nobody gets into it at all.
8. A handover only gives my match to the player whom its host named, once that player has agreed,
   has been sent the whole snapshot, and has every add-on that it needs or that's in play.
9. Only the ready host of the current term can prefer a player, and its preference never carries
   into a later term or to a newcomer who takes the same name.
10. A host never loses its match:
    - to `STUCK`, if it has saved a snapshot since it was asked, or keeps sending one. It keeps
      sending if a whole `SNAPSHOT` or `PART` arrives at least every 30 seconds.
    - for being slow to restore it while nobody else could take over.
    - for preferring a player.
    - for a wrong name or an oversized world in a request that can be read.
11. No request is held back or refused for coming in a burst, and a connection's end is seen once
    the bytes before it have been read.

## Other rules that a player would notice
### Who hosts
- A host keeps its place until its connection ends or its heir takes over, however much better
  someone else ranks.
- A match that waits for add-ons never falls back to an older snapshot.
- After a restore, the add-ons in play are the snapshot's, and those that were in play and that the
  new host has. Inputs made with a lost add-on are still replayed.
- A link counts as 500 ms until it's first measured. Once a ping is two seconds late, the link
  counts as at least that slow. A tie in the ranking goes to the older connection.
- A ping that waits behind a snapshot isn't measured, and is only late if the snapshot stops getting
  through. So a player who is always downloading keeps the figures that it had before.

### A late host
- A chosen host's 30 seconds to send `READY` grow by one for each 128 KiB of snapshot and inputs.
- A host who is late to restore or to save is dropped within a second of another connected player
  having the snapshot's add-ons, even if that player lacks some that are in play. Until then its
  `READY` still counts, and a `SNAPSHOT` or `PART` still gives it 30 seconds afresh to save.
- A host may send `STUCK` about itself. Any snapshot that's saved meets the demand, even one that
  was begun before it, or that has no new inputs.

### Snapshots, inputs and state
- An unfinished snapshot counts for nothing. A refused part or another `SNAPSHOT` discards it,
  unless that names the wrong term.
- A `SNAPSHOT` over 64 MiB is `too_large` however many digits its size has. That reason comes after
  `not_host` and `not_ready`, and before any other.
- A player counts as having been sent a snapshot once the relay has queued the last part. A
  connection isn't sent the same snapshot twice, even if it has hosted in between.
- "Exactly once" means once for each restore. If a new host is lost or hands over before it saves a
  snapshot, the next one gets the same inputs.
- A player who was away for two moves is only told about the current host's replay.
- Comings and goings aren't inputs, so they aren't replayed. A game should spawn by an input.
- A name's input numbers carry on if it leaves and joins again.
- State from the host isn't kept for a player who's away, and `SEND` to one is refused.

### Seats and connections
- Everyone who has a match's code is trusted. A guest can hold all 64 seats or use up the match's
  names, and nobody can remove it.
- In a `SEND`, `HANDOVER` or `PREFER`, any one word that couldn't be a name is answered as a name
  that nobody has, even if it isn't UTF-8. In a first line it's malformed.
- A first line that looks like a web request, such as `CREATE ann HTTP/2`, is closed with no `BYE`.
- Silence is noticed up to a second late. Any bytes break it, but a frame has to arrive within a
  minute.
- A player who reads nothing for a minute, while there's something to read, is disconnected.

### The quota
- While an address is over its quota, or the relay is short of memory, new inputs, state, `USING`
  and snapshots are refused as `full`. The quota still lets a snapshot through if it's no larger
  than the saved one, or if it has every input and is no larger than all that it replaces. So
  while those arrive, an address may hold up to twice its quota.
- Over the quota, `RANKS` is refused too, and a player who falls 1 MiB behind is dropped.
  `HANDOVER`, `TAKE`, `STUCK` and `PREFER` are never refused as `full`.
- The quota counts snapshots, even unfinished ones, the inputs since, and all that's waiting to be
  sent or being sent, even to a connection that has been dismissed. It doesn't count players' lists
  of add-ons or a match's names, which take up to about 130 KB a player and 4 MB a match.
- A match that has ended counts toward the quota and the limits on matches for as long as a goodbye
  is still queued.
