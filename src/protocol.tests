test "a body is any bytes, and its frame is partial until the last one" (body: List<u8>) {
  frame = concat(["INPUT 7 {body.size}\n", body, "\n"])
  expect parse_frame(frame + frame) == :whole(:input(7, body), frame.size)
  for size in 0..frame.size { expect parse_frame(frame[..size]) == :partial }
}

test "a bad frame is refused" {
  frame = each(
    "INPUT\n",
    "INPUT 1 -1\n",
    "INPUT 1 65537\n",
    "INPUT 1 1\nab\n",
    "INPUT 99999999999999999999 0\n\n",
    "SEND 1 big bob 0\n\n",
    "SEND 1 0\n\n",
    "SEND 1 big-bob 65537\n",
    "SNAPSHOT 1 0 -1\n",
    "SNAPSHOT 1 0 99999999999999999999x\n",
    "SNAPSHOT 1 0\n",
    "HAVE {"x".repeat(129)}\n",
    "HAVE é\n",
    "INPUT 1 2 0\n\n",
    "PART 0\n\n",
    "READY\n",
    "LEAVE now\n",
    "TAKE\n",
    "STUCK 1 ann\n",
    "HANDOVER 1\n",
    "HANDOVER 1 bob cat\n",
    "PREFER 1\n",
    "PREFER cat\n",
    "PREFER 1 bob cat\n",
    "CREATE ann\n",
  )
  expect parse_frame(frame) == :malformed
}

test "a line may be as long as the limit, and end in CR LF" {
  longest = "LEAVE\r".pad_start(max_line_size)
  expect parse_frame(longest) == :partial
  expect parse_frame("{longest}\n") == :whole(:leave, max_line_size + 1)
  expect parse_frame(" {longest}\n") == :malformed
}

test "a word that isn't UTF-8 is refused, except in place of a name" {
  start = each("HAVE ", "RANKS", "READY 1", "USING 1 ", "SNAPSHOT 1 0 1", "PREFER 1 bob ")
  expect parse_frame(concat([start, [0xff], "\n"])) == :malformed
}

// ## What's written is what's read

fn listed(add_ons: Set<AddOn>) -> Text { add_ons.map(add_on => " {add_on}").join("") }

// Writes a request as README.md's tables describe it.
fn written(request: Request) -> List<u8> {
  match request {
    :pong(id) => concat(["PONG {id}\n"])
    :leave => concat(["LEAVE\n"])
    :have(owned) => concat(["HAVE{listed(owned)}\n"])
    :ranks => concat(["RANKS\n"])
    :input(number, body) => concat(["INPUT {number} {body.size}\n", body, "\n"])
    :ready(term) => concat(["READY {term}\n"])
    :take_over(term) => concat(["TAKE {term}\n"])
    :stuck(term) => concat(["STUCK {term}\n"])
    :as_host(term, :send(name, body)) =>
      concat(["SEND {term} {name else "*"} {body.size}\n", body, "\n"])
    :as_host(term, :using(in_play)) => concat(["USING {term}{listed(in_play)}\n"])
    :as_host(term, :snapshot(through, size, needs)) =>
      concat(["SNAPSHOT {term} {through} {size}{listed(needs)}\n"])
    :as_host(term, :part(body)) => concat(["PART {term} {body.size}\n", body, "\n"])
    :as_host(term, :hand_over(heir)) => concat(["HANDOVER {term} {heir else "-"}\n"])
    :as_host(term, :prefer(player)) => concat(["PREFER {term} {player else "-"}\n"])
  }
}

fn numbered_add_ons(count: Size) -> Set<AddOn> {
  Set.of(List.filled_by(count, i => "Mod-{i}@1.{i}").filter_map(word => AddOn.of(word)))
}

test "each request is read as it was written" (
  term: Size,
  number: Size,
  size: Size,
  body: List<u8>,
  add_on_count: u8,
) {
  add_ons = numbered_add_ons(add_on_count)
  requests: List<Request> = [
    :pong(number),
    :leave,
    :have(add_ons),
    :ranks,
    :input(number, body),
    :ready(term),
    :take_over(term),
    :stuck(term),
    :as_host(term, :send(none, body)),
    :as_host(term, :send("Bob_2", body)),
    :as_host(term, :using(add_ons)),
    :as_host(term, :snapshot(number, size, add_ons)),
    :as_host(term, :part(body)),
    :as_host(term, :hand_over(none)),
    :as_host(term, :hand_over("Bob_2")),
    :as_host(term, :prefer(none)),
    :as_host(term, :prefer("Bob_2")),
  ]

  for request in requests {
    frame = written(request)
    expect parse_frame(frame) == :whole(request, frame.size)
  }
}

test "a first line keeps all of its add-ons, up to the limit" {
  count = each(0, 1, 3, 1024, 1025)
  add_ons = numbered_add_ons(count)
  (start, entry) = each(
    ("CREATE ann", Entry.create),
    ("JOIN code ann", Entry.join("code")),
    ("RESUME code ann token", Entry.resume("code", "token")),
  )

  expect parse_greeting("{start}{listed(add_ons)}")
    == if count <= 1024 { Greeting { entry, name: "ann", add_ons } } else { none }
}

test "a later list of add-ons has the same limit" {
  add_ons = numbered_add_ons(each(1024, 1025))
  request = each(
    Request.have(add_ons),
    Request.as_host(1, :using(add_ons)),
    Request.as_host(1, :snapshot(0, 0, add_ons)),
  )

  frame = written(request)
  expect parse_frame(frame)
    == if add_ons.size <= 1024 { :whole(request, frame.size) } else { :malformed }
}

test "a name may have 32 bytes, and an add-on 128" {
  (name_size, add_on_size, is_valid) = each((32, 128, true), (33, 128, false), (32, 129, false))
  greeting = parse_greeting("CREATE {"n".repeat(name_size)} {"a".repeat(add_on_size)}")
  expect (greeting is not none) == is_valid
}

test "a first line is refused for a word that couldn't be a name" {
  name = each("big-bob", "zoë", "*", "-")
  expect parse_greeting(each("CREATE {name}", "JOIN code {name}", "RESUME code {name} token"))
    is none
}
