# Reviews

## 2027-01-09, at d41bb39, after `PREFER` was added
**No bug found.**

### What I tried, all on the built relay
- 300 random matches of 400 steps, checking refusals, the successor, the heir, snapshots and replays
  against a model written for this review. The steps included `PREFER`, handovers and resumes.
- Matches in which six players race to send, resend, save, prefer, hand over and drop out. In some
  2,600 terms, no input was lost, doubled or reordered.
- The largest match: 64 seats, a 64 MiB snapshot and 516,096 inputs, with the host lost just as its
  preferred player began to download. It moved whole in seven seconds.
- By the real clock: a frozen host, a part every 29 seconds, a handover during a `STUCK`, a preferred
  seat that lapses, and the relay paused for 35 seconds while a host was saving.
- Lines at their size limit, CR LF, bodies that look like requests, closing straight after `LEAVE`,
  a shutdown, and README.md's sample.
- Slow links, little memory, and noticing a silent host among 9,000 matches while others flood.

### For the owner to decide
These could hurt a player, worst first. README.md or NOTES.md names each, except the third.

1. **A mistyped name in `PREFER` costs the host its match.** Ann hosts, and sends `PREFER 1 big-bob`.
   She gets `BYE malformed`, and the others get `MOVING 2`. So it goes with `zoë`, `*` or a name of
   33 letters, while `zed` just gets `ERR PREFER unknown`. NOTES.md has this on purpose, to match
   `SEND` and `HANDOVER`. But the ticket has `unknown` for any name that isn't a seat's, and rule 12
   says that preferring never takes the match from its host. Should these be `unknown` too?
2. **A player on a slow link can never rescue a match.** Bob is the only one left, and reads
   60 KB/s. The snapshot is 4 MiB. He got `BYE stalled` with 95% of it, resumed, and was sent it from
   the start, with the same end three times running. Should a download that's moving buy time?
3. **The snapshot delays the successor's game by seconds.** Cy reads 125 KB/s, and the host sends
   50 KB/s of state, which reaches Cy within 50 ms. After `PREFER 1 cy` with a 4 MiB snapshot, Cy's
   state was up to 3.5 seconds late, and over two seconds late for 53 seconds. With 100 KB/s of
   state, a successor was ten seconds behind. One that reads 6 KB/s was disconnected, as NOTES.md
   warns. Should the game's traffic go first?
4. **One address can stop every match on a small machine.** With 512 MB and the default quota, one
   address filled the relay. Another's match then got `ERR INPUT full`, and `ERR SNAPSHOT full` for
   five bytes that would have freed memory. With 2 GB, three addresses got its inputs refused. The
   relay stayed up. Should the default quota follow the memory?
5. **A preferred player can cost the match an add-on.** `boats` is in play but not in the snapshot.
   Bob has it, and the preferred Cy doesn't. Cy took over, and all were told `USING trains`. The
   ticket asks for this, but the host gets no warning.
6. **A preferred player who has gone quiet still gets the match.** Cy went quiet three seconds after
   the host. The match went to Cy, and only reached Bob three seconds later.
7. **A host who never saves can outlast `STUCK`.** An empty `PART` every 20 seconds, each refused as
   `stray`, kept the host in place for the minute that I tried. Rule 10 allows that without end.
8. **A guest with the code can take all the free seats,** and the next friend gets `BYE full`.

Also seen: `CREATE ann HTTP/2` is closed without a `BYE`, though that's a valid add-on. The server
library takes the line for a web request. It's accepted with a second add-on beside it.

## 2027-01-09, at a8dfe3e, looking where the review above didn't
**Two bugs found.** Both need an unusual client, and neither loses an acknowledged input.

### Bugs, worst first
1. **A host who vanishes after a burst of `HAVE`s keeps the match, for a second per ten of them.**
   - Input: Ann sends `CREATE ann t` and `READY 1`, and Bob joins with `t`. Ann sends 300 `HAVE`s at
     once, as a client might that reports each add-on as it finds it: `HAVE t`, `HAVE t mod0`,
     `HAVE t mod0 mod1` and so on. She then sends nothing more, and her connection stays open.
   - Right answer: Bob gets `MOVING 2 bob` within six seconds. README.md has `--silence` as "how long
     a player may send nothing", and NOTES.md says that it's "noticed up to a second late". The limit
     on `HAVE` delays what a player sends, but nothing says that it delays noticing a loss.
   - What happened: `MOVING` came after 34.8 seconds. It took 5.8 with ten `HAVE`s, 14.8 with 100,
     and 205 with 2,000 lines of `HAVE t`. When Ann closed her connection after 300, in a match with
     no other traffic, it took 29 seconds.
2. **A match that has ended can be joined, and gives out its snapshot.**
   - Input: Ann hosts, and saves `world`. Bob joins and then stops reading. Ann sends him 48 `SEND`s
     of 64 KiB, and then `LEAVE`. Bob sends `LEAVE` too, and keeps his connection open. Twenty seconds
     later, Cy joins with the match's code.
   - Right answer: `BYE unknown`, which is what Cy gets if Bob was reading. NOTES.md says "A match
     ends when its last seat is given up or lapses."
   - What happened: Cy got `WELCOME`, `MOVING 3 cy`, the snapshot `world` and `RESTORE 3 0`.

### What else I tried, all on the built relay
- Up to 6,400 connections from one address, flooding `RANKS` beside real matches. None of those
  matches' players was dropped. With 896, state paused for 0.4 seconds at most. With 6,400 it paused
  for 2.6, a save took up to eight seconds, and a silent host was noticed after ten.
- Leaks: 60,000 short matches, and one long one with 600 MB of inputs and 1,000 snapshots. Memory
  stayed under 8 MB.
- 30,000 connections with odd words, and numbers around 2^56 and 2^64. Nothing panicked.
- Half-closed connections, saving and quitting at once, IPv6, a second relay on the same port, a
  restart, `--silence 2` on slow links, the largest quota, and running out of connections.
- Filling 1 GB with lists of add-ons, which the quota doesn't count. The connections ran out first.

### For the owner to decide
These are besides the eight above, worst first.

1. **A world that outgrows 64 MiB costs every host its place in turn.** `SNAPSHOT 1 0 67108865 t`
   gets `BYE malformed`. The next two hosts restored, tried the same save and were dropped too, which
   left nobody. README.md gives the limit, but not this. Should it be an `ERR`?
2. **A new host whose game hangs while loading stops the match for minutes.** With a 32 MiB snapshot
   that Bob already had, Cy waited 286 seconds, and Cy's `STUCK` was refused as `unknown`. Should the
   extra time only count bytes that have yet to be sent?
3. **Two players who can't load the world can keep it from one who can.** Bob and Dee have every
   add-on in play, never send `READY`, and resume when they're dropped. Cy lacks one that the snapshot
   doesn't need. They took seven terms in the 200 seconds that I waited, and Cy was never tried.
4. **A successor whose link has gone bad keeps its place while it downloads.** Bob slowed to 20 KB/s,
   with a 4 MiB snapshot saved every 20 seconds, and still headed `RANKS`. When the host was lost, the
   match waited 62 seconds for him before it went to Cy, whose link was good all along.
5. **A large state drops a player who is reading, and the host can't tell how fast to send.** Sent
   1 MiB at once, a player who reads 125 KB/s got `BYE silent`. Sent 12 MiB, one who reads 2.5 MB/s
   got `BYE slow`. A game might well send that much to a newcomer.
6. **A player can be shut out of its own name for five minutes.** If its connection drops before it
   reads `WELCOME`, it has no token, and each new `JOIN` gets `name_taken`. So does a player whose
   `LEAVE` is lost because it closed straight after some inputs. That happened in 7 of 60 tries with
   three small inputs, and in all 60 with five of 4 KB, and the last inputs were lost too. README.md
   doesn't tell clients to wait for `BYE left`.
7. **A guest's `STUCK`s can hold off a handover.** Each one has the host save, which starts the heir's
   download again. With one every five seconds, a ten-second handover hadn't happened after a minute.
8. **An add-on that a stand-in lacked stays out of play.** Bob took over without `boats`, and was lost
   before he saved. Ann, who has it, then restored the same snapshot and inputs under `USING t`.
