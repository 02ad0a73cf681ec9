// A scene's players all have one address, so these tests call the relay with several.
import ./protocol { Entry }

with Relay = new()

const mebibyte = 1 << 20

fn enter(take entry: Entry, source: u64) -> Session fails Refusal {
  Relay.enter(Greeting { entry, name: "ann", add_ons: Set() }, source, tasks.Notify.new())
}

// Starts a match whose host is ready.
fn host(source: u64) -> Session fails Refusal {
  session = enter(:create, source)
  Relay.handle(session, :ready(1))
  session
}

fn receive(session: Session) -> Text { Relay.take_output(session).bytes.utf8_lossy() }

fn is_refused_as_full(session: Session) -> Bool {
  _ = receive(session)
  Relay.handle(session, :as_host(1, :send(none, [])))
  receive(session) == "ERR SEND full\n"
}

type Holding = snapshot | unfinished_snapshot | inputs | outbox

// Has the session's match hold 600,000 bytes in that way.
fn hold(session: Session, holding: Holding) {
  body = List.filled(60_000, u8('x'))
  if holding is :snapshot {
    Relay.handle(session, :as_host(1, :snapshot(0, 600_000, Set())))
  }

  if holding is :unfinished_snapshot {
    Relay.handle(session, :as_host(1, :snapshot(0, 600_001, Set())))
  }

  for number in 1..=10 {
    Relay.handle(session, match holding {
      :snapshot | :unfinished_snapshot => :as_host(1, :part(body))
      :inputs => :input(number, body)
      :outbox => :as_host(1, :send("ann", body))
    })
  }

  if holding is not :outbox { _ = receive(session) }
}

test "all that an address's matches hold counts toward its quota, and not toward another's" {
  (first, second, stranger) = (host(1), host(1), host(2))
  hold(first, :snapshot)
  hold(stranger, :snapshot)
  Relay.apply_quota(mebibyte)
  expect not is_refused_as_full(first)

  hold(second, each(Holding.all))
  Relay.apply_quota(mebibyte)
  expect is_refused_as_full(first) and is_refused_as_full(second)
  expect not is_refused_as_full(stranger)
}

test "what a dismissed connection has yet to read counts toward the quota" {
  (first, second) = (host(1), host(1))
  hold(first, :snapshot)
  hold(second, :outbox)
  Relay.dismiss(second, :slow)
  Relay.apply_quota(mebibyte)
  expect is_refused_as_full(first)

  _ = receive(second)
  Relay.apply_quota(mebibyte)
  expect not is_refused_as_full(first)
}

test "an address that has all the matches it may doesn't shut out another" {
  sessions = List.filled_by(100, _ => enter(:create, 1))
  expect enter(:create, 1) fails :full
  _ = enter(:create, 2)
  expect Relay.codes().size == sessions.size + 1
}

test "the last player to leave gets its goodbye, even if a beat comes first" {
  session = host(1)
  Relay.handle(session, :leave)
  Relay.beat(session.code, 5)
  expect receive(session).ends_with("BYE left\n")

  Relay.beat(session.code, 5)
  expect Relay.codes().is_empty()
}

test "a match that's over its quota gets back under it by saving its inputs" {
  (first, second) = (host(1), host(1))
  hold(first, :inputs)
  hold(second, :inputs)
  Relay.apply_quota(mebibyte)
  expect is_refused_as_full(first)

  Relay.handle(first, :pong(0))
  Relay.handle(first, :pong(0))
  _ = receive(first)
  Relay.handle(first, :as_host(1, :snapshot(10, 5, Set())))
  Relay.handle(first, :as_host(1, :part(copy "world".bytes)))
  expect receive(first) == "SAVED 10\n"

  Relay.apply_quota(mebibyte)
  expect not is_refused_as_full(first)
}

test "what's being written to a slow player still counts toward the quota" {
  (first, second) = (host(1), host(1))
  hold(second, :outbox)
  output = Relay.take_output(second)
  hold(first, :snapshot)
  Relay.apply_quota(mebibyte)
  expect is_refused_as_full(first) and output.bytes.size > 600_000
}
