// Why the relay turns a request down. The player is sent the case's name.
pub type Refusal =
  | full  // The relay or the match has no room.
