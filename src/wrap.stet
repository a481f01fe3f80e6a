// Breaks text into rows that fit the paper. Each byte is one column.

// What shows on the paper: every character but the spaces, in order.
pub spec fn ink(text: [u8]) -> [u8] { text.filter(byte => byte != ' ') }

// What a cook reads: the runs between spaces. One that's wider than `width` is cut to fit.
pub spec fn words(text: [u8], width: Int) -> [[u8]] {
  decreases text.size

  if text.is_empty() or width <= 0 { return [] }
  if text[0] == ' ' { return words(text[1..], width) }
  size = min(text.find_or_end(' '), width)
  [text[..size]] + words(text[size..], width)
}

pub proof fn spaces_count() { claim words("no nuts", 16) != words("nonuts", 16) }

// Text reads the same if it's broken at a space, or where a word has filled the whole row.
proof fn break_keeps_words(text: [u8], at: Int, width: Int) {
  require width > 0, 0 <= at <= text.size
  require at == text.size or text[at] == ' ' or (at == width and not text[..at].has(' '))
  decreases at
  claim words(text, width) == words(text[..at], width) + words(text[at..], width)

  if at > 0 {
    size = if text[0] == ' ' { 1 } else { min(text.find_or_end(' '), width) }
    if size < at { break_keeps_words(text[size..], at - size, width) }
  }
}

// Fills each row with as many words as fit. A word that's wider than a row goes on in the next.
pub fn rows(text: [u8], width: Size) -> List<List<u8>> {
  require width > 0

  // Nothing is dropped, added or reordered, and nothing runs off the paper.
  claim result.flat_map(row => ink(row)) == ink(text)
  claim every row in result { row.size <= width }

  // No two words run together, and none is split if it would fit in a row.
  claim result.flat_map(row => words(row, width)) == words(text, width)

  var filled = List<List<u8>>(), at = 0
  while at < text.size {
    invariant filled.flat_map(row => words(row, width)) + words(text[at..], width)
      == words(text, width)

    if text[at] == ' ' {
      at += 1
    } else {
      end = at + row_size(text[at..], width)
      proof break_keeps_words(text[at..], end - at, width)
      filled.push(copy text[at..end])
      at = end
    }
  }

  filled
}

// Returns how much of `text`, which starts with a word, goes in one row.
fn row_size(text: [u8], width: Size) -> Size {
  require width > 0, text.size > 0, text[0] != ' '
  claim 0 < result <= min(width, text.size)

  // A word is only split if it's wider than a whole row.
  claim result == text.size or text[result] == ' ' or every i in 0..=width { text[i] != ' ' }
  claim result == text.size or text[result] == ' ' or result == width

  if text.size <= width { return text.size }
  text[..width + 1].find_last(' ') else width
}
