// Why the relay turns a request down. The player is sent the case's name.
pub type Refusal =
  | full        // The relay or the match has no room.
  | unknown     // There's no such match, seat, player, heir or ready host, or the token is wrong.
  | name_taken  // Another seat in the match has that name.
  | not_host    // The sender isn't the host of the term that it named.
  | not_ready   // The host hasn't finished restoring, or the heir hasn't been sent the snapshot.
  | add_ons     // The host, or the heir that it names, lacks an add-on that the match uses.
  | gap         // An input's number skips one that the relay doesn't have.
  | backlog     // Too many inputs are waiting for the host's next snapshot.
  | stray       // A part isn't within the size of a snapshot that was begun.
  | too_large   // A snapshot has more than 64 MiB.
  // A snapshot is older than the saved one, or has inputs that its host wasn't sent.
  | out_of_range
