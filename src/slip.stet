// What each piece of paper says.
import ./code_page
import ./items { Item }
import ./order { ChangeNumber, Name, Phrase }
import ./paper { Block, Paragraph, Style, paragraph }

pub type Slip =
  | ticket(Chit)
  | cancellation(Chit)
  | void(Chit)
  | add(Chit)
  | moved_here(station: Name, reason: Text)
  | moved_away(station: Name, printer: Name)
  | missing_orders(ids: List<Name>)
  | test_print(printer: Name)

// One station's part of an order. `sent_before` has the printers that may have printed this slip.
// A void or an add has its `change`, and a copy of a ticket has the latest that it takes in.
pub data Chit {
  order: Name,
  table: Phrase?,
  change: ChangeNumber? = none,
  time: Text,
  station: Name,
  dishes: List<Item>,
  sent_before: List<Name>,
}

const repeat_warning = "POSSIBLE REPEAT"
const inexact_warning = "!! NOT EXACT: ASK SERVER"

pub spec fn Slip.chit(self) -> Chit? {
  if self is :ticket(chit) | :cancellation(chit) | :void(chit) | :add(chit) { chit } else { none }
}

pub fn Slip.blocks(self) -> List<Block> {
  // The warning comes first, so that even a slip that's cut short has it.
  claim if @chit() is some(chit) and not chit.sent_before.is_empty() {
    result.size > 0 and result[0].size > 0 and says(result[0][0], repeat_warning)
  }

  // Then come the heading, a block for each dish, and a last line. Both ends of a cancellation or a
  // void say that it is one.
  claim if self is :ticket(chit) {
    shows_chit(result, chit, chit.station.upper_ascii(), "-- END --", "as of change")
  }

  claim if self is :cancellation(chit) {
    shows_chit(result, chit, "CANCEL {chit.station.upper_ascii()}", "-- DO NOT MAKE --", "change")
  }

  claim if self is :void(chit) {
    shows_chit(result, chit, "VOID {chit.station.upper_ascii()}", "-- TAKE THESE OFF --", "change")
  }

  claim if self is :add(chit) {
    shows_chit(result, chit, "ADD {chit.station.upper_ascii()}", "-- END --", "change")
  }

  match self {
    :ticket(chit) => chit.blocks(chit.station.upper_ascii(), "-- END --", "as of change")
    :cancellation(chit) => chit.blocks("CANCEL {chit.station.upper_ascii()}", "-- DO NOT MAKE --")
    :void(chit) => chit.blocks("VOID {chit.station.upper_ascii()}", "-- TAKE THESE OFF --")
    :add(chit) => chit.blocks("ADD {chit.station.upper_ascii()}", "-- END --")
    :moved_here(station, reason) => notice("{station.upper_ascii()} TICKETS NOW PRINT HERE", reason)
    :moved_away(station, printer) => notice(
      "{station.upper_ascii()} TICKETS HAVE LEFT",
      "They now print at the {printer} printer.",
    )
    :missing_orders(ids) => notice(
      "ORDERS MAY BE MISSING",
      "Ask the server about: {ids.join(", ")}. They may not have printed, or may have been "
        + "canceled.",
    )

    // A printer that was out of reach couldn't be cleared, so it may have printed a ticket late.
    // A fault or a restart makes the keeper forget a printer's notices, and this follows both.
    :test_print(printer) => notice(
      "TEST PRINT",
      "This is the {printer} printer. Check the last ticket above: it may be cut short, or have "
        + "printed elsewhere too. Notices printed here earlier no longer apply.",
    )
  }
}

spec fn says(line: Paragraph, text: Str) -> Bool { line.text == code_page.encode(text) }

spec fn says_after(line: Paragraph, label: Str, text: Str) -> Bool {
  line.text == code_page.encode(label) + code_page.encode(text)
}

spec fn shows_chit(
  blocks: [Block],
  chit: Chit,
  title: Str,
  last_line: Str,
  change_label: Str,
) -> Bool {
  heading = if chit.sent_before.is_empty() { 0 } else { 1 }
  blocks.size == heading + chit.dishes.size + 2
    and (blocks[heading] is [first, second, ..]
      and says(first, title)
      and names_order(second, chit, change_label))
    and (every at, dish in chit.dishes { shows_dish(blocks[heading + 1 + at], dish) })
    and (blocks[blocks.size - 1] is [last] and says(last, last_line))
}

spec fn names_order(line: Paragraph, chit: Chit, label: Str) -> Bool {
  match (chit.table, chit.change) {
    (none, none) => says(line, "Order {chit.order}")
    (some(table), none) => says(line, "Order {chit.order}, table {table}")
    (none, some(change)) => says(line, "Order {chit.order}, {label} {change}")
    (some(table), some(change)) => says(line, "Order {chit.order}, table {table}, {label} {change}")
  }
}

// The block has the quantity and the dish, then any allergy note, with a warning if it's inexact,
// then each note, and nothing else.
spec fn shows_dish(block: Block, item: Item) -> Bool {
  dish = item.recipe
  notes = dish.notes.flat_map(note => lines_of("- ", note))
  block.size > 0
    and if dish.allergy is some(allergy) {
      warning = if code_page.is_exact(allergy) { [] } else { [code_page.encode(inexact_warning)] }
      flagged = lines_of("!! ALLERGY: ", allergy) + warning
      says_after(block[0], "!! {item.quantity} x ", dish.name)
        and block.map(each => each.text) == [block[0].text] + flagged + notes
        and every at in 1..=flagged.size {
          block[at].style == block[1].style and block[at].indent == block[1].indent
        }
    } else {
      says_after(block[0], "{item.quantity} x ", dish.name)
        and block.map(each => each.text) == [block[0].text] + notes
    }
}

// Each line of a note that isn't blank, with the label before the first.
spec fn lines_of(label: Str, note: Str) -> [[u8]] {
  lines = code_page.encode_lines(note).filter(line => line.any(byte => byte != ' '))
  if lines.is_empty() { return [code_page.encode(label)] }
  [code_page.encode(label) + lines[0]] + lines[1..]
}

fn Chit.blocks(self, title: Str, last_line: Str, change_label: Str = "change") -> List<Block> {
  var blocks = List<Block>()
  if not @sent_before.is_empty() {
    blocks.push([
      paragraph(repeat_warning, :tall),
      paragraph("Check first. Sent before to: {@sent_before.join(", ")}"),
    ])
  }

  table = @table.map(name => ", table {name}") else ""
  change = @change.map(number => ", {change_label} {number}") else ""
  blocks.push([
    paragraph(title, :tall),
    paragraph("Order {@order}{table}{change}", :bold),
    paragraph(@time),
  ])
  blocks.append(@dishes.map(dish => dish_block(dish)))
  blocks.push([paragraph(last_line, :bold)])
  blocks
}

fn dish_block(item: Item) -> Block {
  claim shows_dish(result, item)

  dish = item.recipe

  // The dish is flagged too, in case the paper runs out between it and its allergy note.
  flag = if dish.allergy is none { "" } else { "!! " }
  name = code_page.encode("{flag}{item.quantity} x ") + code_page.encode(dish.name)
  var block: Block = [Paragraph { text: name, style: :tall, indent: 0 }]
  if dish.allergy is some(allergy) {
    block.append(note_paragraphs("!! ALLERGY: ", allergy, :tall))
  }

  if dish.has_inexact_allergy() { block.push(paragraph(inexact_warning, :tall, 3)) }
  block + other_notes(dish.notes)
}

fn other_notes(notes: [Phrase]) -> List<Paragraph> {
  claim result.map(each => each.text) == notes.flat_map(note => lines_of("- ", note))

  var paragraphs = List<Paragraph>()
  for note in notes { paragraphs.append(note_paragraphs("- ", note, :plain)) }
  paragraphs
}

// Each line is a paragraph, since two that shared a row could read as one thing.
fn note_paragraphs(label: Str, note: Str, style: Style) -> List<Paragraph> {
  claim result.map(each => each.text) == lines_of(label, note)
  claim every each in result { each.style == style and each.indent == 3 }

  lines = code_page.encode_lines(note).filter(line => line.any(byte => byte != ' '))

  // An older keeper may have saved a note that has only invisible characters.
  [first, ..] = lines else return [paragraph(label, style, 3)]
  texts = [code_page.encode(label) + first] + lines[1..]
  texts.map(text => Paragraph { text, style, indent: 3 })
}

fn notice(title: Str, detail: Str) -> List<Block> { [[paragraph(title, :tall), paragraph(detail)]] }
