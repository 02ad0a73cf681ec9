// A snapshot travels in parts, so that game traffic and pings can pass between them.
import ./journal { Journal, Snapshot }
import ./messages { Message }
import ./names { AddOn }
import ./outbox

const max_snapshot_size = 64 << 20

pub type SnapshotSize = Size where it <= max_snapshot_size

// A snapshot on its way from the host. It counts for nothing until it's whole.
pub type Upload { pub readonly size: SnapshotSize, pub readonly snapshot: Snapshot }

pub fn Upload.new(through: Size, size: SnapshotSize, take needs: Set<AddOn>) -> Upload {
  claim result.size == size and result.snapshot.through == through
  claim identical(result.snapshot.needs, old needs) and result.snapshot.world.is_empty()

  Upload { size, snapshot: Snapshot { through, needs, world: [] } }
}

pub fn Upload.received_size(self) -> Size { @snapshot.world.size }

pub type Progress = unfinished(Upload) | whole(Snapshot) | overrun

// `grown` has the position and the add-ons that the host named, and the bytes so far and then
// `part`.
pub spec fn Upload.grows_to(self, grown: Snapshot, part: [u8]) -> Bool {
  grown.through == @snapshot.through
    and identical(grown.needs, @snapshot.needs)
    and grown.world == @snapshot.world + part
}

pub fn Upload.add(take self, part: [u8]) -> Progress {
  claim match result {
    :whole(snapshot) => (old self).grows_to(snapshot, part) and snapshot.world.size == old @size
    :unfinished(rest) => (old self).grows_to(rest.snapshot, part)
      and rest.snapshot.world.size < rest.size
      and rest.size == old @size
    :overrun => old @snapshot.world.size + part.size > old @size
  }

  if @snapshot.world.size + part.size > @size { return :overrun }
  @snapshot.world.extend(part)
  if @snapshot.world.size == @size { :whole(take @snapshot) } else { :unfinished(self) }
}

// How much of which snapshot a connection has been sent.
pub type Download {
  revision: Size? = none,
  bytes_sent: Size = 0,

  // The snapshot that `next` last announced, and the parts that it has returned since.
  pub readonly announced: ProofOnly<Snapshot?> = proof_only(none),
  pub readonly parts: ProofOnly<List<u8>> = proof_only([]),
}

// It's partway through this journal's snapshot, or else is due to start again.
pub spec fn Download.follows(self, journal: Journal) -> Bool {
  if @revision is some(revision) and revision >= journal.revision {
    revision == journal.revision
      and identical(@announced, journal.snapshot)
      and @bytes_sent <= journal.snapshot.world.size
      and @parts == journal.snapshot.world[..@bytes_sent]
  }
}

// Someone who kept what `next` returned now has the journal's snapshot.
pub spec fn Download.is_whole(self, journal: Journal) -> Bool {
  @revision == journal.revision
    and identical(@announced, journal.snapshot)
    and @parts == journal.snapshot.world
}

pub fn Download.new() -> Download {
  claim every journal: Journal { result.follows(journal) }

  Download {}
}

pub fn Download.is_finished(self, journal: Journal) -> Bool {
  proved require @follows(journal)
  claim result == @is_whole(journal)

  @revision == journal.revision and @bytes_sent == journal.snapshot.world.size
}

// Returns the next message of the journal's snapshot, or none once it has all been sent. If the
// snapshot has been replaced meanwhile, it starts again with the new one.
pub fn Download.next(edit self, journal: Journal) -> Message? {
  from journal
  proved require @follows(journal)
  claim @follows(journal)
  claim match result {
    some(:snapshot(snapshot)) => identical(@announced, snapshot) and @parts.is_empty()
    some(:part(part)) =>
      identical(@announced, old @announced) and @parts == old @parts + part and not part.is_empty()
    some(_) => false
    none => @is_whole(journal) and identical(self, old self)
  }

  claim if old @is_whole(journal) { result is none }

  // It only starts again for a new snapshot, so it comes to an end.
  claim (result is some(:snapshot(_))) == (old @revision != journal.revision)
    and @revision == journal.revision

  if @revision != journal.revision {
    @revision = journal.revision
    @bytes_sent = 0
    (@announced, @parts) = (proof_only(journal.snapshot), proof_only([]))
    return :snapshot(journal.snapshot)
  }

  if @bytes_sent >= journal.snapshot.world.size { return none }
  part = journal.snapshot.world[@bytes_sent..].first_items(outbox.stretch_size)
  @bytes_sent += part.size
  @parts = proof_only(@parts + part)
  :part(part)
}
