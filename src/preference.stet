// Lets a host say beforehand who should come next, whatever the ranking would otherwise say.
part of room

// Prefers a seat in place of any earlier one, even if its player is away, or with none prefers
// nobody.
fn Room.prefer(edit self, host: ConnectionId, name: Name?, now: MonotonicTime) fails Refusal {
  if name is some(given) and (not @seats.has(given) or @name_of(host) == given) {
    fail Refusal.unknown
  }

  @preferred = name
  @settle(now)
}
