fn printed(text: Str) -> Text { Text.from_latin1(encode(text)) }

test "Western European letters take one column each, however they were typed" {
  expect printed("crème brûlée, jalapen\u{303}o") == "crème brûlée, jalapeño"
  expect encode("œuf €") == [0x9c, 'u', 'f', ' ', 0x80]
}

test "other letters lose their accents, and typographic marks become plain" {
  expect printed("phở đặc biệt") == "pho dac biet"
  expect printed("Đđ Łł ı") == "Dd Ll i"
  expect printed("chef’s “hot” – dip…") == "chef's \"hot\" - dip..."
}

test "a fraction doesn't run into the number before it" {
  expect printed("1⅓ lb") == "1 1/3 lb"
  expect printed("1½ lb") == "1½ lb"
}

test "a character that the printer lacks is spelled out, and not dropped" {
  expect printed("no 花生") == "no [U+82B1][U+751F]"
  expect printed("🥜") == "[U+1F95C]"
}

test "a sign isn't turned into its opposite" { expect printed("≠") == "[U+2260]" }

test "an order can't give the printer a command" {
  expect printed("a\u{1d}V\u{7f}\tb\nc") == "a[U+001D]V[U+007F] b c"
}

test "every character that can be seen leaves a mark, and no other does" {
  set_time_limit(120s)
  for number in 0..=0x10ffff {
    char = Char.of(u32(number)) else continue
    is_visible = not char.is_space() and not unicode.is_default_ignorable(char)
    expect encode("{char}").any(byte => byte != ' ') == is_visible
  }
}

// Bytes 0x80 to 0x9f of Windows-1252, with a space for each that's unused. The rest is Latin-1.
const beyond_latin1 = "€ ‚ƒ„…†‡ˆ‰Š‹Œ Ž  ‘’“”•–—˜™š›œ žŸ"

test "a character that the printer has prints as itself or in plain signs, and is never spelled" {
  byte = each(0x80..=0xff)
  char = if byte < 0xa0 { beyond_latin1.char_list()[byte - 0x80] } else { Char(u8(byte)) }
  bytes = encode("{char}")
  expect bytes == [u8(byte)] or (bytes.is_ascii() and not bytes.contains("[U+"))
  if unicode.is_letter(char) { expect bytes == [u8(byte)] }
}

test "a space still parts two words, whatever they are" (first: Text, second: Text) {
  expect encode("{first} {second}") == encode(first) + [' '] + encode(second)
}

test "a soft hyphen is invisible" { expect printed("Erd\u{ad}nuss") == "Erdnuss" }

test "a bullet and a German quote, which the printer can show, aren't spelled out" {
  expect encode("• „hot“") == [0x95, ' ', '"', 'h', 'o', 't', '"']
}

test "a letter that's only an accent doesn't turn into a space" {
  expect printed("\u{37a}") == "[U+037A]"
}
