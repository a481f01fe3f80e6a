// Lays text out for a printer's paper.
import ./code_page
import ./wrap { ink, words }

// The characters in a row. Receipt printers have from about 30 to 64.
pub type Columns = Int where 16 <= it <= 96

// None of these changes a character's width.
pub type Style = plain | bold | tall

pub type Indent = Int where 0 <= it <= 8

// The text is in the printer's code page. It has any length in a paragraph, and fits in a row.
pub data Paragraph { text: List<u8>, style: Style, indent: Indent }
pub data Row { text: List<u8>, style: Style = :plain, indent: Indent = 0 }

// Paragraphs that belong together, such as a dish and its notes.
pub type Block = List<Paragraph>

pub fn paragraph(text: Str, style: Style = :plain, indent: Indent = 0) -> Paragraph {
  Paragraph { text: code_page.encode(text), style, indent }
}

pub spec fn ink_of_block(block: [Paragraph]) -> [u8] { block.flat_map(each => ink(each.text)) }
pub spec fn ink_of_rows(rows: [Row]) -> [u8] { rows.flat_map(row => ink(row.text)) }

pub spec fn words_of_block(block: [Paragraph], columns: Int) -> [[u8]] {
  block.flat_map(each => words(each.text, columns - each.indent))
}

pub spec fn words_of_rows(rows: [Row], columns: Int) -> [[u8]] {
  rows.flat_map(row => words(row.text, columns - row.indent))
}

// Wraps each paragraph, and leaves a blank row after each block.
pub fn lay_out(blocks: [Block], columns: Columns) -> List<Row> {
  // Whatever the width, the paper shows the same characters in the same order. So nothing is lost,
  // and nothing comes between the paragraphs of a block.
  claim ink_of_rows(result) == blocks.flat_map(block => ink_of_block(block))
  claim words_of_rows(result, columns) == blocks.flat_map(block => words_of_block(block, columns))
  claim result.size >= blocks.size
  claim every row in result { row.indent + row.text.size <= columns }

  var rows = List<Row>()
  for block in blocks {
    rows.append(lay_out_block(block, columns))
    rows.push(Row { text: [] })
  }

  rows
}

fn lay_out_block(block: [Paragraph], columns: Columns) -> List<Row> {
  claim ink_of_rows(result) == ink_of_block(block)
  claim words_of_rows(result, columns) == words_of_block(block, columns)
  claim every row in result { row.indent + row.text.size <= columns }

  var rows = List<Row>()
  for each in block { rows.append(each.rows(columns)) }

  rows
}

fn Paragraph.rows(self, columns: Columns) -> List<Row> {
  claim ink_of_rows(result) == ink(@text)
  claim words_of_rows(result, columns) == words(@text, columns - @indent)
  claim every row in result { row.indent + row.text.size <= columns }

  texts = wrap.rows(@text, columns - @indent)
  rows = texts.map(text => Row { text, style: @style, indent: @indent })

  // Without this step, the proof takes a long search.
  proof flat_map_same(rows, row => ink(row.text), texts, text => ink(text))
  rows
}
