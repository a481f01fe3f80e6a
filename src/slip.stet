// What each piece of paper says.
import ./code_page
import ./items { Item }
import ./order { ChangeNumber, Name, Phrase }
import ./paper { Block, Paragraph, Style, paragraph }

pub type Slip =
  | ticket(Chit)
  | cancellation(Chit)
  | void(Chit)
  | add(Chit)
  | moved_here(station: Name, reason: Text)
  | moved_away(station: Name, printer: Name)
  | missing_orders(ids: List<Name>)
  | test_print(printer: Name)

// One station's part of an order. `sent_before` has the printers that may have printed this slip.
// A void or an add has its `change`, and a copy of a ticket has the latest that it takes in.
pub data Chit {
  order: Name,
  table: Phrase?,
  change: ChangeNumber? = none,
  time: Text,
  station: Name,
  dishes: List<Item>,
  sent_before: List<Name>,
}

const repeat_warning = "POSSIBLE REPEAT"
const inexact_warning = "!! NOT EXACT: ASK SERVER"

pub spec fn Slip.chit(self) -> Chit? {
  if self is :ticket(chit) | :cancellation(chit) | :void(chit) | :add(chit) { chit } else { none }
}

pub fn Slip.blocks(self) -> List<Block> {
  // The warning comes first, so that even a slip that's cut short has it.
  claim if @chit() is some(chit) and not chit.sent_before.is_empty() {
    result.size > 0 and result[0].size > 0 and says(result[0][0], repeat_warning)
  }

  // Then come the heading, a block for each dish, and a last line. Both ends of a cancellation or a
  // void say that it is one.
  claim if self is :ticket(chit) {
    shows_chit(result, chit, chit.station.upper_ascii(), "-- END --", "as of change")
  }

  claim if self is :cancellation(chit) {
    shows_chit(result, chit, "CANCEL {chit.station.upper_ascii()}", "-- DO NOT MAKE --", "change")
  }

  claim if self is :void(chit) {
    shows_chit(result, chit, "VOID {chit.station.upper_ascii()}", "-- TAKE THESE OFF --", "change")
  }

  claim if self is :add(chit) {
    shows_chit(result, chit, "ADD {chit.station.upper_ascii()}", "-- END --", "change")
  }

  match self {
    :ticket(chit) => chit.blocks(chit.station.upper_ascii(), "-- END --", "as of change")
    :cancellation(chit) => chit.blocks("CANCEL {chit.station.upper_ascii()}", "-- DO NOT MAKE --")
    :void(chit) => chit.blocks("VOID {chit.station.upper_ascii()}", "-- TAKE THESE OFF --")
    :add(chit) => chit.blocks("ADD {chit.station.upper_ascii()}", "-- END --")
    :moved_here(station, reason) => notice("{station.upper_ascii()} TICKETS NOW PRINT HERE", reason)
    :moved_away(station, printer) => notice(
      "{station.upper_ascii()} TICKETS HAVE LEFT",
      "They now print at the {printer} printer.",
    )
    :missing_orders(ids) => notice(
      "ORDERS MAY BE MISSING",
      "Ask the server about: {ids.join(", ")}. They may not have printed, or may have been "
        + "canceled.",
    )

    // A printer that was out of reach couldn't be cleared, so it may have printed a ticket late.
    // A fault or a restart makes the keeper forget a printer's notices, and this follows both.
    :test_print(printer) => notice(
      "TEST PRINT",
      "This is the {printer} printer. Check the last ticket above: it may be cut short, or have "
        + "printed elsewhere too. Notices printed here earlier no longer apply.",
    )
  }
}

spec fn says(line: Paragraph, text: Str) -> Bool { line.text == code_page.encode(text) }

spec fn says_after(line: Paragraph, label: Str, text: Str) -> Bool {
  line.text == code_page.encode(label) + code_page.encode(text)
}

spec fn shows_chit(
  blocks: [Block],
  chit: Chit,
  title: Str,
  last_line: Str,
  change_label: Str,
) -> Bool {
  heading = if chit.sent_before.is_empty() { 0 } else { 1 }
  blocks.size == heading + chit.dishes.size + 2
    and (blocks[heading] is [first, second, ..]
      and says(first, title)
      and names_order(second, chit, change_label))
    and (every at, dish in chit.dishes { shows_dish(blocks[heading + 1 + at], dish) })
    and (blocks[blocks.size - 1] is [last] and says(last, last_line))
}

spec fn names_order(line: Paragraph, chit: Chit, label: Str) -> Bool {
  match (chit.table, chit.change) {
    (none, none) => says(line, "Order {chit.order}")
    (some(table), none) => says(line, "Order {chit.order}, table {table}")
    (none, some(change)) => says(line, "Order {chit.order}, {label} {change}")
    (some(table), some(change)) => says(line, "Order {chit.order}, table {table}, {label} {change}")
  }
}

// The block has the quantity and the dish, then any allergy note, with a warning if it's inexact,
// then each note, and nothing else.
spec fn shows_dish(block: Block, item: Item) -> Bool {
  dish = item.recipe
  is_inexact = dish.allergy is some(text) and not code_page.is_exact(text)
  first_note = if dish.allergy is none { 1 } else if is_inexact { 3 } else { 2 }
  block.size == first_note + dish.notes.size
    and (every at, note in dish.notes { says_after(block[first_note + at], "- ", note) })
    and if dish.allergy is some(allergy) {
      says_after(block[0], "!! {item.quantity} x ", dish.name)
        and says_after(block[1], "!! ALLERGY: ", allergy)
        and if is_inexact {
          says(block[2], inexact_warning)
            and block[2].style == block[1].style
            and block[2].indent == block[1].indent
        }
    } else {
      says_after(block[0], "{item.quantity} x ", dish.name)
    }
}

fn Chit.blocks(self, title: Str, last_line: Str, change_label: Str = "change") -> List<Block> {
  var blocks = List<Block>()
  if not @sent_before.is_empty() {
    blocks.push([
      paragraph(repeat_warning, :tall),
      paragraph("Check first. Sent before to: {@sent_before.join(", ")}"),
    ])
  }

  table = @table.map(name => ", table {name}") else ""
  change = @change.map(number => ", {change_label} {number}") else ""
  blocks.push([
    paragraph(title, :tall),
    paragraph("Order {@order}{table}{change}", :bold),
    paragraph(@time),
  ])
  blocks.append(@dishes.map(dish => dish_block(dish)))
  blocks.push([paragraph(last_line, :bold)])
  blocks
}

fn dish_block(item: Item) -> Block {
  claim shows_dish(result, item)

  dish = item.recipe

  // The dish is flagged too, in case the paper runs out between it and its allergy note.
  flag = if dish.allergy is none { "" } else { "!! " }
  var block: Block = [labeled("{flag}{item.quantity} x ", dish.name, :tall, 0)]
  if dish.allergy is some(allergy) { block.push(labeled("!! ALLERGY: ", allergy, :tall, 3)) }
  if dish.has_inexact_allergy() { block.push(paragraph(inexact_warning, :tall, 3)) }
  block + dish.notes.map(note => labeled("- ", note, :plain, 3))
}

fn labeled(label: Str, text: Str, style: Style, indent: paper.Indent) -> Paragraph {
  Paragraph { text: code_page.encode(label) + code_page.encode(text), style, indent }
}

fn notice(title: Str, detail: Str) -> List<Block> { [[paragraph(title, :tall), paragraph(detail)]] }
