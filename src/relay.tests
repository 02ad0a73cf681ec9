// A scene's players all have one address, so these tests call the relay with several.
import ./protocol { Entry }

const mebibyte = 1 << 20
const ample_quota = 1 << 30

with Relay = new(ample_quota)

fn enter(take entry: Entry, source: u64) -> Session fails Refusal {
  Relay.enter(Greeting { entry, name: "ann", add_ons: Set() }, source, tasks.Notify.new())
}

// Starts a match whose host is ready.
fn host(source: u64) -> Session fails Refusal {
  session = enter(:create, source)
  Relay.handle(session, :ready(1))
  session
}

fn receive(session: Session) -> Text { Relay.take_output(session).bytes.utf8_lossy() }

// Tries a request under a quota of one mebibyte.
fn is_refused_as_full(session: Session) -> Bool {
  Relay.quota.limit = mebibyte
  Relay.handle(session, :as_host(1, :send(none, [])))
  Relay.quota.limit = ample_quota
  receive(session).ends_with("ERR SEND full\n")
}

type Holding = snapshot | unfinished_snapshot | inputs | outbox

// Has the session's match hold 600,000 bytes in that way.
fn hold(session: Session, holding: Holding) {
  body = List.filled(60_000, u8('x'))
  if holding is :snapshot {
    Relay.handle(session, :as_host(1, :snapshot(0, 600_000, Set())))
  }

  if holding is :unfinished_snapshot {
    Relay.handle(session, :as_host(1, :snapshot(0, 600_001, Set())))
  }

  for number in 1..=10 {
    Relay.handle(session, match holding {
      :snapshot | :unfinished_snapshot => :as_host(1, :part(body))
      :inputs => :input(number, body)
      :outbox => :as_host(1, :send("ann", body))
    })
  }

  if holding is not :outbox { _ = receive(session) }
}

test "all that an address's matches hold counts toward its quota, and not toward another's" {
  (first, second, stranger) = (host(1), host(1), host(2))
  hold(first, :snapshot)
  hold(stranger, :snapshot)
  expect not is_refused_as_full(first)

  hold(second, each(Holding.all))
  expect is_refused_as_full(first) and is_refused_as_full(second)
  expect not is_refused_as_full(stranger)
}

test "what a dismissed connection has yet to read counts toward the quota" {
  (first, second) = (host(1), host(1))
  hold(first, :snapshot)
  hold(second, :outbox)
  Relay.dismiss(second, :slow)
  expect is_refused_as_full(first)

  _ = receive(second)
  expect not is_refused_as_full(first)
}

test "an address that has all the matches it may doesn't shut out another" {
  sessions = List.filled_by(100, _ => enter(:create, 1))
  expect enter(:create, 1) fails :full
  _ = enter(:create, 2)
  expect Relay.codes().size == sessions.size + 1
}

test "the last player to leave gets its goodbye, even if a beat comes first" {
  session = host(1)
  Relay.handle(session, :leave)
  Relay.beat(session.code, 5)
  expect receive(session).ends_with("BYE left\n")

  Relay.beat(session.code, 5)
  expect Relay.codes().is_empty()
}

test "a match that's over its quota gets back under it by saving its inputs" {
  (first, second) = (host(1), host(1))
  hold(first, :inputs)
  hold(second, :inputs)
  expect is_refused_as_full(first)

  Relay.handle(first, :pong(0))
  Relay.handle(first, :pong(0))
  _ = receive(first)
  Relay.quota.limit = mebibyte
  Relay.handle(first, :as_host(1, :snapshot(10, 5, Set())))
  Relay.handle(first, :as_host(1, :part(copy "world".bytes)))
  expect receive(first) == "SAVED 10\n"

  expect not is_refused_as_full(first)
}

test "what's being written to a slow player still counts toward the quota" {
  (first, second) = (host(1), host(1))
  hold(second, :outbox)
  output = Relay.take_output(second)
  hold(first, :snapshot)
  expect is_refused_as_full(first) and output.bytes.size > 600_000
}

// ## Floods

// `errors` is the one that can't be refused, since each of its replies is already a refusal.
type Flood = inputs | state | using | snapshot | ranks | errors

const long_list: Set<names.AddOn> =
  Set.of(List.filled_by(500, i => "{i}".pad_end(120, 'x')).filter_map(word => names.AddOn.of(word)))

// Asks for some megabytes to be held, while nobody reads.
fn flood(sender: Session, kind: Flood) {
  body = List.filled(60_000, u8('x'))
  match kind {
    :inputs => for number in 1..=17 { Relay.handle(sender, :input(number, body)) }
    :state => for _ in 0..30 { Relay.handle(sender, :as_host(1, :send(none, body))) }
    :using => for at in 0..30 {
      Relay.handle(sender, :as_host(1, :using(if at % 2 == 0 { long_list } else { Set() })))
    }
    :snapshot => {
      Relay.handle(sender, :as_host(1, :snapshot(0, 64 << 20, Set())))
      for _ in 0..60 { Relay.handle(sender, :as_host(1, :part(body))) }
    }
    :ranks => for _ in 0..20_000 { Relay.handle(sender, :ranks) }
    :errors => for _ in 0..120_000 { Relay.handle(sender, :as_host(2, :using(Set()))) }
  }
}

fn size_of_refusals(output: [u8]) -> Int {
  output.split('\n').filter(line => line.starts_with("ERR ")).sum(line => line.size + 1)
}

test "whatever an address floods its matches with, they hold little more than its quota"
    with Relay = new(mebibyte) {
  var sessions = List<Session>(), being_written = List<Delivery>()
  for kind in [each(Flood.all), each(Flood.all)] {
    sender = host(1)
    Relay.handle(sender, :have(long_list))
    for at in 0..3 {
      name = names.Name.of("{at}".pad_end(32, 'x')) else panic("not a name")
      greeting = Greeting { entry: :join(sender.code), name, add_ons: Set() }
      sessions.push(Relay.enter(greeting, 2, tasks.Notify.new()))
    }

    flood(sender, kind)
    being_written.push(Relay.take_output(sender))
    sessions.push(sender)

    // The request that crosses the quota may queue 64 KiB for each of its four players.
    held = Relay.by_code.map((_, found) => found.room.size()).sum()
      + being_written.sum(output => output.bytes.size)
    unrefusable = being_written.sum(output => min(size_of_refusals(output.bytes), mebibyte))
    expect held <= mebibyte + 4 * 65_536 + unrefusable
  }

  expect not is_refused_as_full(host(2))
}

fn host_and_vanish(holding: Holding) {
  session = host(1)
  hold(session, holding)
  _ = Relay.take_output(session)
  hold(session, :outbox)
  Relay.handle(session, :leave)
}

test "once an address's matches have ended, nothing is held against it" {
  host_and_vanish(each(Holding.all))
  Relay.quota.limit = 0
  expect Relay.codes().is_empty() and not Relay.quota.is_exceeded_by(1)
}

test "the relay has room for 10,000 matches, and no more" {
  set_time_limit(120s)
  var sessions = List.filled_by(10_000, at => enter(:create, u64(at / 100)))
  expect enter(:create, 100) fails :full

  Relay.handle(sessions[0], :leave)
  _ = sessions.swap_remove(0)
  _ = enter(:create, 100)
}
