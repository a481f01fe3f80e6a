// Turns text into Windows-1252, the code page that the printers are set to.
import unicode

// Returns one byte for each column. None is a control character, so the text of an order can't give
// the printer a command. A character that the printer lacks is replaced by its plain form, as ở is
// by o, or else spelled as its number, so that the cook sees that something was there.
pub fn encode(text: Str) -> List<u8> {
  claim every byte in result { byte >= ' ' and byte != 0x7f }

  unicode.nfc(text).char_list().flat_map(char => encode_char(char))
}

// As `encode`, but cut at each line break, which that turns into a space.
pub fn encode_lines(text: Str) -> List<List<u8>> {
  claim result.flat_map(line => line + [' ']) == encode(text) + [' ']
  claim result.size == 1 + unicode.nfc(text).char_list().count(char => is_line_break(char))

  chars = unicode.nfc(text).char_list()
  var lines = List<List<u8>>(), line = List<u8>()
  for at, char in chars {
    invariant lines.flat_map(each => each + [' ']) + line
      == chars[..at].flat_map(each => encode_char(each))

    if is_line_break(char) { lines.push(replace(edit line, [])) } else { line += encode_char(char) }
  }

  lines.push(line)
  lines
}

fn is_line_break(char: Char) -> Bool { char is '\n' | '\r' | '\u{2028}' | '\u{2029}' }

// Whether the printers have every letter of the text, and need to spell nothing as a number.
pub fn is_exact(text: Str) -> Bool {
  unicode.nfc(text).char_list().all(char => is_exact_char(char))
}

fn is_exact_char(char: Char) -> Bool {
  if byte_for(char) is not none or unicode.is_default_ignorable(char) { return true }
  not unicode.is_letter(char) and plain_form(char) is not none
}

fn encode_char(char: Char) -> List<u8> {
  claim every byte in result { byte >= ' ' and byte != 0x7f }
  claim if char.is_space() { result == [' '] }
  claim if char is '!'..='~' { result.size == 1 and Int(result[0]) == Int(char) }
  claim not result.is_empty() or unicode.is_default_ignorable(char)

  if byte_for(char) is some(byte) { return [byte] }
  if unicode.is_default_ignorable(char) { return [] }
  plain_form(char) else spelled(char)
}

// A letter only has a byte if the printers have that very letter.
fn byte_for(char: Char) -> u8? {
  if char.is_space() { return ' ' }
  match char {
    '\u{ad}' => none  // A soft hyphen is invisible, but a printer would show it.
    '!'..='~' | '¡'..='ÿ' => u8(Int(char))
    '‘' | '’' | '‚' => '\''
    '“' | '”' | '„' => '"'
    '‐'..='―' | '−' => '-'
    '\u{2044}' => '/'
    '€' => 0x80
    'ƒ' => 0x83
    '†' => 0x86
    '‡' => 0x87
    'ˆ' => 0x88
    '‰' => 0x89
    'Š' => 0x8a
    '‹' => 0x8b
    'Œ' => 0x8c
    'Ž' => 0x8e
    '•' => 0x95
    '˜' => 0x98
    'š' => 0x9a
    '›' => 0x9b
    'œ' => 0x9c
    'ž' => 0x9e
    'Ÿ' => 0x9f
    else => none
  }
}

// Returns a letter without its accents, or the parts of a sign such as ⅓, if the printer has them.
fn plain_form(char: Char) -> List<u8>? {
  var bytes = List<u8>()
  if unicode.category(char) is :other_number { bytes.push(' ') }  // 1⅓ mustn't read as 11/3.
  for part in unicode.nfkd("{char}").char_list() {
    is_accent = unicode.is_letter(char) and unicode.category(part) is :nonspacing_mark
    if not is_accent { bytes.push(try byte_for(base_letter(part))) }
  }

  if bytes.all(byte => byte == ' ') { none } else { bytes }
}

// Unicode doesn't take these apart into a letter and an accent.
fn base_letter(char: Char) -> Char {
  match char {
    'Đ' => 'D'
    'đ' => 'd'
    'Ł' => 'L'
    'ł' => 'l'
    'ı' => 'i'
    else => char
  }
}

fn spelled(char: Char) -> List<u8> { "[U+{Int(char).hex(4).upper_ascii()}]".into_bytes() }
