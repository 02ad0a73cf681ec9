// Takes a snapshot from the host, a part at a time, and saves it once it's whole.
part of room

// **What's saved** has the position and the add-ons of the host's `SNAPSHOT`, and the bytes of the
// parts that followed it.
spec fn Room.has_applied_to_upload(
  self,
  before: Room,
  host: ConnectionId,
  action: HostAction,
) -> Bool {
  match action {
    :snapshot(through, size, needs) =>
      size <= 64 << 20 and @has_uploaded(before, host, Upload.new(through, size, needs), [])
    :part(body) =>
      before.peers.get(host)?.upload is some(begun) and @has_uploaded(before, host, begun, body)
    else => true
  }
}

// A world that's too large is refused as such, and costs the host only its unfinished snapshot.
//
// This is claimed of every `too_large` that a host's action ends in, so the proof has to know that
// only `begin_upload` gives one. That's why the other actions' functions, and `Game.save`, each
// claim that they don't. If it has to find that out from their code, the proof takes over a minute.
spec fn Room.follows_size_limit(
  self,
  before: Room,
  sender: ConnectionId,
  term: Int,
  action: HostAction,
  is_refused_as_too_large: Bool,
) -> Bool {
  if action is :snapshot(_, size, _)
      and before.game.is_acting_host(sender, term)
      and is_refused_as_too_large != (size > 64 << 20) {
    return false
  }

  if is_refused_as_too_large {
    identical(@game, before.game) and @peers.get(sender) is some(peer) and peer.upload is none
  }
}

// Any unfinished snapshot is discarded, even if this one is refused.
fn Room.begin_upload(
  edit self,
  host: ConnectionId,
  through: Size,
  size: Size,
  take needs: Set<AddOn>,
) -> Upload fails Refusal {
  claim identical(self, Room { ..old self, peers: @peers })
  claim if (old @peers).has(host) { @peers.get(host) is some(peer) and peer.upload is none }

  _ = @take_upload(host)
  Upload.new(through, SnapshotSize.of(size) else fail Refusal.too_large, needs)
}

fn Room.take_upload(edit self, connection: ConnectionId) -> Upload? {
  edit peer = @peers.get(connection) else return none
  peer.upload.take()
}

// Adds a part to an upload, and saves the snapshot if that completes it. A refusal drops the
// upload.
fn Room.upload(
  edit self,
  connection: ConnectionId,
  take upload: Upload,
  part: [u8],
  now: MonotonicTime,
) fails Refusal {
  claim if succeeds { @has_uploaded(old self, connection, old upload, part) }
  claim never fails :too_large  // `Room.follows_size_limit` relies on this.

  // **A way back under the quota.** It never stops a snapshot of all the inputs that would leave
  // the match no larger. Nor does it let through one that makes the match larger.
  claim if fails :full
      and old upload.snapshot.through == @game.journal.history.size
      and old upload.size <= @game.journal.size() {
    config.has_memory_for_growth returned false
  }

  claim @save_deadline()
    == if @game.journal.revision == old @game.journal.revision {
      old @save_deadline()
    } else {
      none
    }

  claim if old @is_over_quota { @game.journal.size() <= old @game.journal.size() }

  if upload.size > @game.journal.size_replaced_by(upload.snapshot) { @check_quota() }
  check_memory(2 * upload.size)  // Its buffer may double.
  match take upload.add(part) {
    :overrun => fail Refusal.stray
    :unfinished(rest) => if edit @peers.get(connection) is some(peer) { peer.upload = rest }
    :whole(snapshot) => {
      @game.save(connection, @game.term, snapshot)
      @this_term.meet_deadline()
      @tell(connection, :saved(@game.journal.snapshot.through))
      @settle(now)
    }
  }
}

// With `part`, the upload has either become the saved snapshot, or is waiting for more.
spec fn Room.has_uploaded(
  self,
  before: Room,
  connection: ConnectionId,
  upload: Upload,
  part: [u8],
) -> Bool {
  if upload.snapshot.world.size + part.size == upload.size {
    upload.grows_to(@game.journal.snapshot, part)
  } else {
    identical(@game, before.game)
      and if @peers.get(connection) is some(peer) {
        peer.upload is some(rest)
          and rest.size == upload.size
          and upload.grows_to(rest.snapshot, part)
      }
  }
}
