// Breaks text into rows that fit the paper. Each byte is one column.

// What shows on the paper: every character but the spaces, in order.
pub spec fn ink(text: [u8]) -> [u8] { text.filter(byte => byte != ' ') }

// Fills each row with as many words as fit. A word that's wider than a row goes on in the next.
pub fn rows(text: [u8], width: Size) -> List<List<u8>> {
  require width > 0

  // Nothing is dropped, added or reordered, and nothing runs off the paper.
  claim result.flat_map(row => ink(row)) == ink(text)
  claim every row in result { row.size <= width }

  var filled = List<List<u8>>(), at = 0
  while at < text.size {
    if text[at] == ' ' {
      at += 1
    } else {
      end = at + row_size(text[at..], width)
      filled.push(copy text[at..end])
      at = end
    }
  }

  filled
}

// Returns how much of `text`, which starts with a word, goes in one row.
fn row_size(text: [u8], width: Size) -> Size {
  require width > 0, text.size > 0, text[0] != ' '
  claim 0 < result <= min(width, text.size)

  // A word is only split if it's wider than a whole row.
  claim result == text.size or text[result] == ' ' or every i in 0..=width { text[i] != ' ' }

  if text.size <= width { return text.size }
  text[..width + 1].find_last(' ') else width
}
