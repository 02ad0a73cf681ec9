# When the Host Leaves

This is a relay server for games in which one player's computer, the *host*, runs the world. Without
it, such a match dies when that player quits. With it, the match moves to another player.

Every player connects to the relay, which carries their inputs to the host and the host's state back
to them. The relay keeps the host's latest *snapshot* of the world and the inputs since. It also
ranks the other players, and sends each snapshot to the best of them, the *successor*. When the host
is lost, the successor restores the match, and each player is told which inputs were replayed. A
host can also pick its successor or hand the match over, and players can have a frozen host
replaced.

## Running it
You need the Stet toolchain. In this folder, build the relay and start it:

    stet build
    tmp/main --listen 127.0.0.1:7777

| Option | Default | Meaning |
|-|-|-|
| `--listen HOST:PORT` | | Players connect here, over TCP |
| `--silence SECONDS` | 5 | A player who sends nothing for this long counts as lost |
| `--quota MIB` | 1024 | The matches that one address created may hold this much |

Keep the quota well under the relay's memory. Otherwise one address can run the relay short, and
every match is then refused inputs and snapshots, even those that would free some.

Matches are kept in memory, so a restart ends them all. Traffic isn't encrypted, and the relay
believes what players say about their add-ons.

### An example
Leave the relay running, and paste this into bash in another terminal. It plays two players. Ann
hosts, saves a world that has Bob's first input, and disappears after his second.

```bash
exec 3<>/dev/tcp/127.0.0.1/7777 4<>/dev/tcp/127.0.0.1/7777
printf 'CREATE ann trains@2\nREADY 1\n' >&3; read -r _ code _ <&3
printf 'JOIN %s bob trains@2\nINPUT 1 4\nwalk\nINPUT 2 4\njump\n' "$code" >&4; sleep 0.2
printf 'SNAPSHOT 1 1 5 trains@2\nPART 1 5\nworld\n' >&3; sleep 0.2
exec 3>&-; sleep 0.2
printf 'READY 2\nLEAVE\n' >&4; grep -v ^PING <&4 | tail -n 13; exec 4>&-
```

It prints the end of what Bob is sent. He gets the snapshot and then the match, and his second input
is replayed:

    ACK 2
    SNAPSHOT 1 5 trains@2
    PART 5
    world
    PLAYER ann away
    MOVING 2 bob
    SUCCESSOR -
    RESTORE 2 1
    INPUT 2 bob 2 4
    jump
    HOST 2 bob
    REPLAYED 2 2-2 2-2
    BYE left

## The protocol
A frame is a line of words. One that's marked ¶ goes on with `size` bytes of any kind, and a
newline. A client has to keep reading and answering pings, even while it uploads or loads a world.

- A **name** is 1 to 32 letters, digits or underscores. An **add-on** is a word of printable ASCII,
  and is compared exactly, so put its version or hash in it.
- Each player gives its inputs a **number**, counting on from the one in `WELCOME`. The relay gives
  each a **position** in the match. The host's own inputs go through the relay too.
- Each choice of a host begins a new **term**.

| A player sends | |
|-|-|
| `CREATE name add-on…` | A first line. It starts a match with these add-ons in play |
| `JOIN code name add-on…` | A first line, with the add-ons that the player has |
| `RESUME code name token add-on…` | A first line. It takes a seat back, within five minutes of losing it |
| `INPUT number size` ¶ | The reply is `ACK` with the player's latest number. A repeat is ignored, so resend when in doubt |
| `HAVE add-on…` | Replaces the list of what the player has |
| `RANKS` | The reply is `RANKS name…`, those who could take over, with the best first |
| `TAKE term` | The heir agrees to a handover. It's `unknown` from anyone else, and `not_ready` until the heir has been sent all of the latest snapshot |
| `STUCK term` | Has the host asked to save. There's no reply, or `unknown` if that isn't the term of a ready host |
| `PONG id` | Answers each `PING id`. Those with the id 0 pace snapshots and inputs |
| `LEAVE` | Gives up the seat |

| The host sends | |
|-|-|
| `READY term` | It has loaded the snapshot and applied the replay. The rest are refused until then |
| `SEND term name size` ¶ | Sends state to one player, or with `*` to all the others |
| `USING term add-on…` | These add-ons are now in play |
| `SNAPSHOT term position size add-on…` | Begins a snapshot that has the inputs up to `position`, and needs these add-ons. Over 64 MiB it's `too_large`, and the saved one stays |
| `PART term size` ¶ | The snapshot's next bytes. Once it's whole, it's checked, and the reply is `SAVED position` |
| `HANDOVER term name` | Names an **heir** in place of any earlier one, or with `-` calls the handover off. It's `unknown` unless that's another connected player, and `add_ons` unless they have all that the snapshot needs and all that's in play |
| `PREFER term name` | Has that player rank first, in place of any earlier one, or with `-` prefers nobody. There's no reply. It's `unknown` unless that's another seat in the match, whose player may be away |

| The relay sends | |
|-|-|
| `WELCOME code token number` | Give the code to other players, and keep the token to yourself |
| `PLAYER name here`, `away` or `gone` | Someone has connected, lost their connection or lost their seat |
| `USING add-on…` | The add-ons in play |
| `SUCCESSOR name` | Who is next in line, or `-` for nobody |
| `HANDING term name` | Who the heir is, or `-` for nobody. A handover also ends with its term, without this line |
| `WAITING add-on…` | Nobody can host until they have these. Inputs are still accepted |
| `MOVING term name` | That player is restoring the match. Inputs are still accepted |
| `HOST term name` | The match is running there |
| `REPLAYED term positions numbers` | Follows `HOST`. All that was replayed, and your own part of it, each as `first-last` or `-` |
| `STATE term size` ¶ | From the host |
| `SNAPSHOT position size add-on…`, then `PART size` ¶ until it's whole | To the successor, the heir or a new host. Keep it, even while you host. It replaces any earlier one, even an unfinished one |
| `RESTORE term count` | You're the host. Load the last snapshot, apply the next `count` inputs, and send `READY` |
| `INPUT position name number size` ¶ | To the host |
| `SAVE term` | To the host, after a `STUCK`. Save a snapshot, or lose the match |
| `ERR COMMAND reason` | The request was refused for a reason below, and the connection stays open |
| `BYE reason` | The connection ends for a reason below |

A match begins with an empty snapshot, which stands for a new world and needs the creator's
add-ons. So the first host is sent `RESTORE` like any other. A new host has 30 seconds to send
`READY`, and more for a large match, but it stays for as long as nobody else could take over.

### Why a request is refused
| `ERR` reason | Meaning |
|-|-|
| `not_host` | The sender isn't the host of the term that it named |
| `not_ready` | The host has yet to send `READY`, or sent it before it had been sent the whole replay. For `TAKE`, the heir has yet to be sent all of the latest snapshot |
| `unknown` | The name or the term isn't one that this request may give, or a `TAKE` isn't from the heir |
| `add_ons` | A snapshot or a `USING` names an add-on that the host lacks, or the heir lacks one that the snapshot needs or that's in play |
| `gap` | The input's number skips one, so send the missing inputs first |
| `backlog` | Too many inputs are waiting for the host's next snapshot, so send this one again later |
| `full` | The match's address is over its quota, or the relay is short of memory. A name's first input also gets this once the match has had inputs from 10,000 names |
| `too_large` | The snapshot has more than 64 MiB |
| `stray` | No snapshot is being uploaded, or the part goes past the size that was given |
| `out_of_range` | The snapshot is older than the saved one, or has inputs that the host wasn't sent |

### Why a connection ends
The first three answer a first line. After any of the others but `left` and `shutdown`, a player who
had a seat can `RESUME` it.

| `BYE` reason | Meaning |
|-|-|
| `unknown` | No match has that code, or the match has ended. For `RESUME`, the name or the token may be wrong instead |
| `name_taken` | Another seat has that name, even if its player is away |
| `full` | The match has no free seat, the relay has no room, or the address is at one of its limits |
| `left` | The player sent `LEAVE`, and has given up its seat |
| `replaced` | The seat was resumed on another connection. If this one was the host's, that counts as a loss |
| `silent` | The player sent nothing for longer than `--silence` |
| `slow` | The player fell too far behind in reading |
| `stalled` | The host didn't restore the match in time, or didn't save it when it was asked |
| `add_ons` | The host's `HAVE` left out an add-on that the snapshot needs |
| `malformed` | The player sent something that can't be read as a request, or a line, a body or a list that's over its limit |
| `shutdown` | The relay is stopping |

### Limits
A line or a body may have 64 KiB, a snapshot 64 MiB, and a list 1,024 add-ons of up to 128 bytes. A
match has 64 seats. Between snapshots each player may send 1 MiB of inputs, and all of them 64 MiB,
counting 128 bytes extra for each input. A player who falls 4 MiB behind is dropped. There can be
10,000 matches, and 100 from one address. An address may send 1,000 first lines at once and then 100
a second, and more get `BYE full`.

Every `HAVE` counts at once, and no burst of them is refused. But once a player has sent more than
ten at once or ten a second, the `SUCCESSOR` line that one would bring may wait up to a second, and
then only names the latest successor.

A list has to fit in its line, so leave room for the longest one that will carry it, `RESUME`. The
relay's own lines may be a few bytes over 64 KiB, since it passes lists on after other words.

## Advice for a game's author
- **Wait for `BYE left` before you close the connection.** Otherwise the `LEAVE` and the last inputs
  may be lost, and the seat then keeps its name for five minutes.
- **Send a large state gradually.** If it's sent all at once, even a player who is reading may be
  dropped, as `slow` because it's too far behind, or as `silent` because its pings wait behind the
  state.
- **Expect the successor to lag after a snapshot.** The download shares a connection with the game,
  so on a slow link it can delay that player's state by seconds.
- **Send something each second while you download a snapshot.** Pings wait behind the download, so
  answering them isn't always enough. A player who reads 5 KB/s and only answers pings is dropped as
  `silent`, and stays if it also sends `RANKS`.

## Handing over
The host runs the match while its heir downloads, for as long as that takes. Play only pauses from
the `TAKE` to the `READY`. To keep that short:

1. **Host:** save a snapshot, so that there's little to replay. After `SAVED`, send `HANDOVER`. The
   successor is already being sent the snapshot, so it's the quickest heir.
2. **Host:** keep running the match, but don't save again unless you're sent `SAVE`, since each
   snapshot starts the heir's download again.
3. **Heir:** once `HANDING` names you and you have a whole snapshot, load it in the background, and
   then send `TAKE`. You aren't sent one that you already have. After `not_ready`, a newer one is on
   its way, so try again when that's whole.
4. **Heir:** on `RESTORE`, make sure that you loaded the last snapshot that you were sent. Apply the
   replay, and send `READY`. The time limit is the same as after a loss.
5. **Host:** at `MOVING`, stop hosting. You're an ordinary player, and a snapshot that you hadn't
   finished is discarded. If you mean to leave, wait for `HOST`, in case the match needs you back.

The handover is called off if the heir's connection ends, or it comes to lack an add-on that the
snapshot needs or that's in play. If the host is lost first, the ranking decides as usual, since
naming an heir doesn't change the successor.

## A frozen host
Send `STUCK` when the host is still `here` but its game seems to have stopped, such as when no state
has come for several seconds in a game that always sends some. Don't send it while the match is
moving, or just for lag, since it costs a healthy host a snapshot. Once is enough: the demand stands
until a snapshot is saved or the term ends.

The host has 30 seconds from the `SAVE`, and 30 afresh from each whole `SNAPSHOT` or `PART` that it
sends for its term, even a refused one. Nothing else buys time, so on a slow link use small parts,
and keep trying if you're refused. Out of time, it gets `BYE stalled`, up to a second late, and the
match moves as after any loss. But it stays for as long as nobody else could take over.

Answer `SAVE` from the game's own loop, and not from the thread that answers pings, or a frozen game
will look healthy.

## The ranking
Only players with every add-on that the snapshot needs are considered. The one whom the host prefers
comes first, and then those who lack the fewest of the add-ons in play. Among those, the lowest
total of these wins:

- **Link quality:** the median of the last nine round trips, plus their jitter.
- **Staying power:** 100 ms for a new connection, falling to nothing over five minutes, and 100 ms
  for each connection that the player has lost in this match.
- The current successor gets 25 ms off, since it already has the snapshot.

## Picking a successor
The ranking knows nothing of a player's computer, so a host who knows better can send `PREFER`. That
player is then the successor, is sent each snapshot, and takes over if the host is lost. Everyone
learns of it from the usual `SUCCESSOR` line. If none names that player, it's away or it lacks an
add-on that the snapshot needs, and the preference applies once that changes. It doesn't need the
other add-ons in play, so the match would lose any of those that it lacks.

The preference ends when that seat is given up or lapses. It also ends with the host's term, so each
new host has to send its own, after `READY`. It has no effect on a handover, or on the host's time
to save.

## What's proved, and what's only tested
What's *proved* has been shown by Stet's prover to hold for every input. What's *only tested* has
held in the cases that the tests try. The proofs begin once a request has been read, and end when a
message is queued for a player, so "sent" means queued here. They take players at their word about
their add-ons. NOTES.md gives the rules the same numbers.

### The three promises
1. **A successor always has every add-on that the snapshot needs.** This is proved of the successor
   and of the host. It's also proved that a saved snapshot has the position, the add-ons and the
   bytes that its host gave.
2. **Each input after that snapshot is replayed exactly once, in its original order.** This is
   proved after a loss and after a handover. A new host is sent the whole snapshot first, and can't
   be ready until it has been sent the whole replay. It's only tested that a long replay gets to its
   end.
3. **A former host who reconnects can never act as host without being chosen again.** This is
   proved, and so is the same of a host who hands over and stays connected. Only the ready host of
   the current term can send state, change the add-ons in play or upload a snapshot. It's only
   tested that a former host's unfinished snapshot is discarded.

### The other rules
4. **An input that's sent twice counts once.** It's proved that a player's next input is recorded as
   it was sent, that a repeat isn't, and that an `ACK` gives the count of that player's recorded
   inputs. A next input is only refused for the limits, the quota or lack of memory.
5. **A lost host's match goes to the best player who can run it.** It's proved that there's a host
   and a successor whenever anyone could be one, and that each ranks best when it's chosen, unless
   it's an heir taking over. Measuring links, adding up the ranking's total and following the
   add-ons in play are only tested.
6. **Players are told the truth about the replay.** It's proved that a `REPLAYED` gives exactly the
   host's replay, and the player's own part of it. It's only tested that everyone is sent one.
7. **A match needs its code, and a seat needs its token.** This is proved, and so is that nobody
   gets in once the last seat has gone. A wrong `RESUME` gets the same refusal whichever part was
   wrong, though nothing checks how long that takes. It's only tested that each match and seat gets
   a random secret of its own.
8. **A handover only goes to the heir whom the host named.** It's proved that the heir has every
   add-on that the snapshot needs or that's in play, and that its `TAKE` is accepted exactly when it
   has been sent all of the latest snapshot. It's only tested that a valid `HANDOVER` is accepted
   and then stands.
9. **A preference is the host's own, and ends with its term.** It's proved that only the ready
   host's `PREFER` makes one, and that it never passes to a later term or to a newcomer. While the
   preferred player is connected and has the snapshot's add-ons, it's the successor, and it gets the
   match if the host is lost.
10. **A host isn't dropped for a refused request, or for being late when nobody could replace it.**
    It's proved that a late host is dropped exactly when its time is up and a player who is staying
    could take over, and that the 30 seconds to save start, restart and end as "A frozen host" says.
    No request that can be read puts its sender out, except a `LEAVE` or a host's `HAVE` without an
    add-on that the snapshot needs. Any player can still be dropped for silence or for falling too
    far behind. It's only tested that a mistyped name or a huge size can be read.
11. **A burst of requests is served without being held back.** This is only tested, and so is the
    limit on `SUCCESSOR` lines.

### Also proved
- No index or sum in the relay's own code can fail, apart from counters that would pass 2^56.
- A player who falls too far behind is cut off with nothing missing before the cut.
- A seated player's request changes no other match, though it may use up a quota that they share. It
  puts no other player out, though it may leave one too far behind.
- A seat that's held can't be joined, and its token never changes.
- A refused `HANDOVER`, `TAKE` or `PREFER` leaves the heir and the preference as they were.
- A host who hands over keeps its seat and its connection, and is sent no more inputs unless it's
  chosen again.
- The host's snapshot is refused as `too_large` exactly if it's over 64 MiB, and the saved one then
  stays.
- The quota never stops a snapshot that has every input and leaves the match no larger.

### Only tested, for every rule
- Reading requests is only tested, apart from the add-ons in a `SNAPSHOT`, `HAVE` or `USING` line
  and the numbers in a `SNAPSHOT`. So is writing messages and getting them to the player.
- It's only tested that closing a connection takes its player out of the match, that `LEAVE` gives
  up the seat, and that the successor and the heir are sent each snapshot ahead of need.
- Timing is only tested. That covers the relay's check of each match once a second, counting
  silence, the length of the time to restore, and how long a seat is held.
- What players are told is only tested, where it isn't given above. That includes the `SUCCESSOR`,
  `RANKS` and `HANDING` lines, the numbers in `WELCOME`, `RESTORE` and `INPUT`, and most reasons.
- Counting what an address holds toward its quota is only tested, and so are most other limits.

The tests include random matches that are compared with a plain record, the whole server on a
simulated network with players who race or vanish, and floods of requests. On the built program,
they move the largest allowed match by a loss, by a handover and to a preferred player, time its
short requests and check that saved inputs are freed. No test runs the relay short of memory.

## The code
A request passes down this table, and the files are all in src/.

| File | What it does |
|-|-|
| main.stet | Reads the options and starts the server |
| talk.stet, protocol.stet | Handle one connection, and read its frames |
| relay.stet, quota.stet | Hold all the matches, and count each address's memory |
| room.stet | Holds one match's seats and connections, and passes each request to one of its parts |
| game.stet | Records who hosts, who is next, and what the host has been sent |
| journal.stet, transfer.stet | Keep the snapshot and the inputs since, and carry a snapshot in parts |
| ranking.stet, link.stet | Put the players in order, and measure their links |
| messages.stet, outbox.stet | Write what the relay sends, and queue it for one connection |
| names.stet, token.stet, refusal.stet | Define names and add-ons, tokens, and the reasons for a refusal |

These are the parts of room.stet:

| Part | What it does |
|-|-|
| succession.stet | Keeps a host and a successor in place |
| term.stet | Holds what lasts for one term, which is the host's deadline and its preference |
| announcing.stet | Tells players who the host, the successor and the heir are |
| inputs.stet | Records the players' inputs |
| feeding.stet | Sends out the snapshot and the inputs, at the pace of their reader |
| hosting.stet | Checks that a request is from the host, and handles `READY`, `SEND` and `USING` |
| uploads.stet | Handles `SNAPSHOT` and `PART` |
| handover.stet | Handles `HANDOVER` and `TAKE` |
| preference.stet | Handles `PREFER` |
| watchdog.stet | Handles `STUCK`, and replaces a host who is out of time |
| heartbeat.stet | Pings, notices silence and frees lapsed seats, once a second |
| capacity.stet | Applies the quota, and drops a player who is too far behind |

Each rule's claims are under the types `Room`, `Game`, `Journal` and `Outbox`, or at the top of the
function that's responsible. A file's tests are in the .tests file of the same name, and room.tests
has the helpers for all of its parts. main.tests runs the whole server on a simulated network,
churn.tests plays random matches, and the scripts in test/ run the built program. To check
everything, run `stet prove --thorough` and then `stet test --thorough --scripts`.
