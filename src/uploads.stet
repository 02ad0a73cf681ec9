// Takes a snapshot from the host, a part at a time, and saves it once it's whole.
part of room

fn Room.take_upload(edit self, connection: ConnectionId) -> Upload? {
  edit peer = @peers.get(connection) else return none
  peer.upload.take()
}

// Adds a part to an upload, and saves the snapshot if that completes it. A refusal drops the
// upload.
fn Room.upload(
  edit self,
  connection: ConnectionId,
  take upload: Upload,
  part: [u8],
  now: MonotonicTime,
) fails Refusal {
  claim if succeeds { @has_uploaded(old self, connection, old upload, part) }
  claim never fails :too_large

  // **A way back under the quota.** It never stops a snapshot of all the inputs that would leave
  // the match no larger. Nor does it let through one that makes the match larger.
  claim if fails :full
      and old upload.snapshot.through == @game.journal.history.size
      and old upload.size <= @game.journal.size() {
    config.has_memory_for_growth returned false
  }

  claim @save_deadline()
    == if @game.journal.revision == old @game.journal.revision {
      old @save_deadline()
    } else {
      none
    }

  claim if old @is_over_quota { @game.journal.size() <= old @game.journal.size() }

  if upload.size > @game.journal.size_replaced_by(upload.snapshot) { @check_quota() }
  check_memory(2 * upload.size)  // Its buffer may double.
  match take upload.add(part) {
    :overrun => fail Refusal.stray
    :unfinished(rest) => if edit @peers.get(connection) is some(peer) { peer.upload = rest }
    :whole(snapshot) => {
      @game.save(connection, @game.term, snapshot)
      @this_term.meet_deadline()
      @tell(connection, :saved(@game.journal.snapshot.through))
      @settle(now)
    }
  }
}

// With `part`, the upload has either become the saved snapshot, or is waiting for more.
spec fn Room.has_uploaded(
  self,
  before: Room,
  connection: ConnectionId,
  upload: Upload,
  part: [u8],
) -> Bool {
  if upload.snapshot.world.size + part.size == upload.size {
    upload.grows_to(@game.journal.snapshot, part)
  } else {
    identical(@game, before.game)
      and if @peers.get(connection) is some(peer) {
        peer.upload is some(rest)
          and rest.size == upload.size
          and upload.grows_to(rest.snapshot, part)
      }
  }
}
