// How much memory each address's matches hold, so that one can't take what everyone else's need.

// An address that holds nothing has no entry.
pub type Quota { pub limit: Int, held: Map<u64, i128> = Map() }

pub fn Quota.new(limit: Int) -> Quota { Quota { limit } }

pub fn Quota.is_exceeded_by(self, source: u64) -> Bool { (@held.get(source) else 0) > @limit }

// `change` is negative if memory was freed.
pub fn Quota.add(edit self, source: u64, change: Int) {
  edit held = @held.get_or_insert(source, 0)
  held += change
  if held == 0 { @held.swap_remove(source) }
}
