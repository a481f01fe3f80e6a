fn shown(rows: [Row]) -> Text {
  rows.map(row => "{" ".repeat(row.indent)}{Text.from_latin1(row.text)}|").join("")
}

test "the same blocks are wrapped again for narrower paper" {
  blocks: List<Block> = [
    [paragraph("1 x Double cheeseburger"), paragraph("sauce on the side", indent: 3)],
    [paragraph("1 x Fries")],
  ]

  expect shown(lay_out(blocks, 48)) == "1 x Double cheeseburger|   sauce on the side||1 x Fries||"
  expect shown(lay_out(blocks, 16))
    == "1 x Double|cheeseburger|   sauce on the|   side||1 x Fries||"
}

test "every row of a paragraph has its style" {
  rows = lay_out([[paragraph("peanuts, sesame and shellfish", :tall)]], 16)
  expect rows.map(row => row.style) == [:tall, :tall, :plain]
}
