// A snapshot travels in parts, so that game traffic and pings can pass between them.
import ./journal { Journal, Snapshot }
import ./messages { Message }
import ./names { AddOn }
import ./outbox

const max_snapshot_size = 64 << 20

pub type SnapshotSize = Size where it <= max_snapshot_size

// A snapshot on its way from the host. It counts for nothing until it's whole.
pub type Upload { pub readonly size: SnapshotSize, snapshot: Snapshot }

pub fn Upload.new(through: Size, size: SnapshotSize, take needs: Set<AddOn>) -> Upload {
  Upload { size, snapshot: Snapshot { through, needs, world: [] } }
}

pub fn Upload.received_size(self) -> Size { @snapshot.world.size }

pub type Progress = unfinished(Upload) | whole(Snapshot) | overrun

pub fn Upload.add(take self, part: [u8]) -> Progress {
  claim if result is :whole(snapshot) {
    snapshot.world == old @snapshot.world + part and snapshot.world.size == old @size
  }

  if @snapshot.world.size + part.size > @size { return :overrun }
  @snapshot.world.extend(part)
  if @snapshot.world.size == @size { :whole(take @snapshot) } else { :unfinished(self) }
}

// How much of which snapshot a connection has been sent.
pub type Download { revision: Size? = none, bytes_sent: Size = 0 }

pub fn Download.new() -> Download { Download {} }

// Returns the next message of the journal's snapshot, or none once it has all been sent. If the
// snapshot has been replaced meanwhile, it starts again with the new one.
pub fn Download.next(edit self, journal: Journal) -> Message? {
  from journal

  if @revision != journal.revision {
    @revision = journal.revision
    @bytes_sent = 0
    return :snapshot(journal.snapshot)
  }

  if @bytes_sent >= journal.snapshot.world.size { return none }
  part = journal.snapshot.world[@bytes_sent..].first_items(outbox.stretch_size)
  @bytes_sent += part.size
  :part(part)
}
