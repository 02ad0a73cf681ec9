# Reviews

## 2027-01-09, at d41bb39, after `PREFER` was added
**No bug found.**

### What I tried, all on the built relay
- 300 random matches of 400 steps, checking refusals, the successor, the heir, snapshots and replays
  against a model written for this review. The steps included `PREFER`, handovers and resumes.
- Matches in which six players race to send, resend, save, prefer, hand over and drop out. In some
  2,600 terms, no input was lost, doubled or reordered.
- The largest match: 64 seats, a 64 MiB snapshot and 516,096 inputs, with the host lost just as its
  preferred player began to download. It moved whole in seven seconds.
- By the real clock: a frozen host, a part every 29 seconds, a handover during a `STUCK`, a preferred
  seat that lapses, and the relay paused for 35 seconds while a host was saving.
- Lines at their size limit, CR LF, bodies that look like requests, closing straight after `LEAVE`,
  a shutdown, and README.md's sample.
- Slow links, little memory, and noticing a silent host among 9,000 matches while others flood.

### For the owner to decide
These could hurt a player, worst first. README.md or NOTES.md names each, except the third.

1. **A mistyped name in `PREFER` costs the host its match.** Ann hosts, and sends `PREFER 1 big-bob`.
   She gets `BYE malformed`, and the others get `MOVING 2`. So it goes with `zoë`, `*` or a name of
   33 letters, while `zed` just gets `ERR PREFER unknown`. NOTES.md has this on purpose, to match
   `SEND` and `HANDOVER`. But the ticket has `unknown` for any name that isn't a seat's, and rule 12
   says that preferring never takes the match from its host. Should these be `unknown` too?
2. **A player on a slow link can never rescue a match.** Bob is the only one left, and reads
   60 KB/s. The snapshot is 4 MiB. He got `BYE stalled` with 95% of it, resumed, and was sent it from
   the start, with the same end three times running. Should a download that's moving buy time?
3. **The snapshot delays the successor's game by seconds.** Cy reads 125 KB/s, and the host sends
   50 KB/s of state, which reaches Cy within 50 ms. After `PREFER 1 cy` with a 4 MiB snapshot, Cy's
   state was up to 3.5 seconds late, and over two seconds late for 53 seconds. With 100 KB/s of
   state, a successor was ten seconds behind. One that reads 6 KB/s was disconnected, as NOTES.md
   warns. Should the game's traffic go first?
4. **One address can stop every match on a small machine.** With 512 MB and the default quota, one
   address filled the relay. Another's match then got `ERR INPUT full`, and `ERR SNAPSHOT full` for
   five bytes that would have freed memory. With 2 GB, three addresses got its inputs refused. The
   relay stayed up. Should the default quota follow the memory?
5. **A preferred player can cost the match an add-on.** `boats` is in play but not in the snapshot.
   Bob has it, and the preferred Cy doesn't. Cy took over, and all were told `USING trains`. The
   ticket asks for this, but the host gets no warning.
6. **A preferred player who has gone quiet still gets the match.** Cy went quiet three seconds after
   the host. The match went to Cy, and only reached Bob three seconds later.
7. **A host who never saves can outlast `STUCK`.** An empty `PART` every 20 seconds, each refused as
   `stray`, kept the host in place for the minute that I tried. Rule 10 allows that without end.
8. **A guest with the code can take all the free seats,** and the next friend gets `BYE full`.

Also seen: `CREATE ann HTTP/2` is closed without a `BYE`, though that's a valid add-on. The server
library takes the line for a web request. It's accepted with a second add-on beside it.
