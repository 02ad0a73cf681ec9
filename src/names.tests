test "every digit of a secret is random" {
  secrets = List.filled_by(1000, _ => new_secret())
  expect Set.of(secrets).size == secrets.size
  for at in 0..32 { expect Set.of(secrets.map(secret => secret[at])).size == 16 }
}
