import codec

// Reads the replies in some bytes, which arrive `size` at a time.
fn replies(hex: Str, size: Size) -> List<Reply> {
  bytes = codec.from_hex(hex.replace(" ", "")) else panic("it's hex")
  var input = List<u8>(), found = List<Reply>()
  for chunk in bytes.chunks(size) {
    input.extend(chunk)
    while take_reply(edit input) is some(reply) { found.push(reply) }
  }

  found
}

test "a row sets its style, and ends with a line feed" {
  expect row(Row { text: "egg".bytes, style: :tall, indent: 2 }) == "\u{1b}!\u{18}  egg\n"
}

test "a marker has four digits" {
  expect codec.hex(ask_to_confirm(7)) == "1d28480600303030303037"
}

test "replies are read however they're split up" {
  expect replies("372500 12 3722 30303237 00 72", each(1..=12))
    == [:cleared, :status(0x12), :printed(27), :status(0x72)]
}

test "unprompted status and unknown blocks are skipped" {
  expect replies("14 00 00 0f 37 23 12 00 12", each(1, 9)) == [:status(0x12)]
}

test "noise leaves at most an unfinished block" (noise: List<u8>) {
  var input = copy noise
  while take_reply(edit input) is not none {}
  expect input.is_empty() or (input[0] == 0x37 and not input.has(0))
}

test "each condition" {
  expect condition(0x12, 0x12) == :fine
  expect condition(0x1a, 0x12) == :fine  // Someone is pressing the feed button.
  expect condition(0x12, 0x1e) == :low_on_paper
  expect condition(0x32, 0x1e) == :stopped(:out_of_paper)
  expect condition(0x12, 0x7e) == :stopped(:out_of_paper)
  expect condition(0x16, 0x12) == :stopped(:cover_open)
  expect condition(0x52, 0x1e) == :stopped(:jammed)
}
