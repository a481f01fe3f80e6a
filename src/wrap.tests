fn wrapped(text: Str, width: Size) -> Text {
  rows(text.bytes, width).map(row => Text.from_latin1(row)).join("|")
}

test "a row takes as many words as fit" {
  expect wrapped("no onion extra pickle", 21) == "no onion extra pickle"
  expect wrapped("no onion extra pickle", 14) == "no onion extra|pickle"
  expect wrapped("no onion extra pickle", 13) == "no onion|extra pickle"
}

test "a word that's wider than the paper goes on in the next row" {
  expect wrapped("a Worcestershire dip", 8) == "a|Worceste|rshire|dip"
}

test "blank text takes no rows" { expect rows(each("", "   ").bytes, 5).is_empty() }

type Length = Int where 1 <= it <= 12

test "words that fit come out whole and in order" (lengths: List<Length>, spare: u8) {
  words = lengths.map(length => "abcdefghijkl".first_bytes(length))
  filled = rows(words.join(" ").bytes, 12 + Int(spare) % 20)
  expect filled.map(row => Text.from_latin1(row)).join(" ") == words.join(" ")
}
