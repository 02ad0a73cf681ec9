test "a body is any bytes, and its frame is partial until the last one" (body: List<u8>) {
  frame = concat(["INPUT 7 {body.size}\n", body, "\n"])
  expect parse_frame(frame + frame) == :whole(:input(7, body), frame.size)
  for size in 0..frame.size { expect parse_frame(frame[..size]) == :partial }
}

test "a bad frame is refused" {
  frame = each(
    "INPUT\n",
    "INPUT 1 -1\n",
    "INPUT 1 65537\n",
    "INPUT 1 1\nab\n",
    "INPUT 99999999999999999999 0\n\n",
    "SEND 1 a*n 0\n\n",
    "SNAPSHOT 1 0 67108865\n",
    "READY\n",
    "LEAVE now\n",
    "CREATE ann\n",
  )
  expect parse_frame(frame) == :malformed
}

test "a line may be as long as the limit, and end in CR LF" {
  longest = "LEAVE\r".pad_start(max_line_size)
  expect parse_frame(longest) == :partial
  expect parse_frame("{longest}\n") == :whole(:leave, max_line_size + 1)
  expect parse_frame(" {longest}\n") == :malformed
}
