const ann = 0
const bob = 1
const cat = 2

fn add_ons(list: Str) -> Set<AddOn> { Set.of(list.words().filter_map(word => AddOn.of(word))) }

fn snapshot(through: Size, needs: Str) -> Snapshot {
  Snapshot { through, needs: add_ons(needs), world: [] }
}

// Ann hosts a match that needs trains. Bob has those, and Cat has boats as well.
fn running_game() -> Game fails Refusal {
  var game = Game.new(add_ons("trains"))
  for owned in ["trains boats", "trains", "trains boats"] { _ = game.connect(add_ons(owned)) }
  game.choose([ann, bob, cat])
  game.mark_ready(ann, 1)
  game
}

fn Game.play(edit self, numbers: [Int]) fails Refusal {
  for number in numbers { @accept_input(Input { player: "bob", number, body: [] }) }
}

// The positions of the inputs that the host hasn't had yet.
fn Game.drain(edit self) -> List<Int> {
  var positions = List<Int>()
  while @next_input() is some((position, _)) { positions.push(position) }
  positions
}

test "a new host gets the inputs since the snapshot, whether or not the old one had them" {
  var game = running_game()
  game.play([1, 2, 3])
  expect game.drain() == [1, 2, 3]
  game.save(ann, 1, snapshot(2, "trains"))
  game.play([4])

  game.disconnect(ann)
  game.choose([bob, cat])
  expect game.mark_ready(bob, 2) fails :not_ready
  expect game.drain() == [3, 4]
  game.mark_ready(bob, 2)
  expect game.drain().is_empty()
}

test "a snapshot with a new add-on unseats a successor who lacks it" {
  var game = running_game()
  expect game.successor == bob
  game.save(ann, 1, snapshot(0, "trains boats"))
  expect game.successor is none

  game.choose([ann, bob, cat])
  expect game.successor == cat
}

test "the match has no host until someone has the snapshot's add-ons" {
  var game = running_game()
  game.disconnect(cat)
  game.save(ann, 1, snapshot(0, "boats"))
  game.set_add_ons(ann, add_ons("trains"))
  game.choose([ann, bob])
  expect game.host is none

  game.set_add_ons(bob, add_ons("boats"))
  game.choose([ann, bob])
  expect game.is_host(bob) and game.term == 2
}

test "a former host can't act, on its old connection or a new one, until it's chosen again" {
  var game = running_game()
  game.disconnect(ann)
  back = game.connect(add_ons("trains"))
  expect game.check_host(each(ann, back), each(1, 2)) fails :not_host

  game.choose([back])
  expect game.mark_ready(back, 1) fails :not_host
  expect game.check_host(back, 2) fails :not_ready
  game.mark_ready(back, 2)
  game.check_host(back, 2)
  expect game.check_host(back, 1) fails :not_host
}

test "a snapshot can't go back, claim inputs that weren't sent, or need what its host lacks" {
  var game = running_game()
  game.play([1, 2])
  expect game.save(ann, 1, snapshot(1, "")) fails :out_of_range
  _ = game.drain()
  game.save(ann, 1, snapshot(2, ""))
  expect game.save(ann, 1, snapshot(1, "")) fails :out_of_range
  expect game.save(ann, 1, snapshot(2, "planes")) fails :add_ons
}
