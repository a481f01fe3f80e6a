// What each piece of paper says.
import ./code_page
import ./order { Dish, Name, Phrase }
import ./paper { Block, Paragraph, Style, paragraph }

pub type Slip =
  | ticket(Chit)
  | cancellation(Chit)
  | moved_here(station: Name, reason: Text)
  | moved_away(station: Name, printer: Name)
  | test_print(printer: Name)

// One station's part of an order. `sent_before` has the printers that may have printed this slip.
pub data Chit {
  order: Name,
  table: Phrase?,
  time: Text,
  station: Name,
  dishes: List<Dish>,
  sent_before: List<Name>,
}

const repeat_warning = "POSSIBLE REPEAT"

pub fn Slip.blocks(self) -> List<Block> {
  // The warning comes first, so that even a slip that's cut short has it.
  claim if self is :ticket(chit) | :cancellation(chit) and not chit.sent_before.is_empty() {
    result.size > 0 and result[0].size > 0 and says(result[0][0], repeat_warning)
  }

  claim if self is :ticket(chit) | :cancellation(chit) {
    every dish in chit.dishes {
      any block in result { shows_dish(block, dish) }
    }
  }

  match self {
    :ticket(chit) => chit.blocks(chit.station.upper_ascii(), "-- END --")
    :cancellation(chit) => chit.blocks("CANCEL {chit.station.upper_ascii()}", "-- DO NOT MAKE --")
    :moved_here(station, reason) => notice("{station.upper_ascii()} TICKETS NOW PRINT HERE", reason)
    :moved_away(station, printer) => notice(
      "{station.upper_ascii()} TICKETS HAVE LEFT",
      "They now print at the {printer} printer.",
    )

    // A printer that was out of reach couldn't be cleared, so it may have printed a ticket late.
    :test_print(printer) => notice(
      "TEST PRINT",
      "This is the {printer} printer. Check the last ticket above: it may be cut short, or have "
        + "printed elsewhere too.",
    )
  }
}

spec fn says(line: Paragraph, text: Str) -> Bool { line.text.ends_with(code_page.encode(text)) }

// The block opens with the dish, and any allergy note comes straight after it.
spec fn shows_dish(block: Block, dish: Dish) -> Bool {
  block.size > 0
    and says(block[0], dish.name)
    and if dish.allergy is some(allergy) { block.size > 1 and says(block[1], allergy) }
}

fn Chit.blocks(self, title: Str, last_line: Str) -> List<Block> {
  var blocks = List<Block>()
  if not @sent_before.is_empty() {
    blocks.push([
      paragraph(repeat_warning, :tall),
      paragraph("Check first. Sent before to: {@sent_before.join(", ")}"),
    ])
  }

  table = @table.map(name => ", table {name}") else ""
  blocks.push([
    paragraph(title, :tall),
    paragraph("Order {@order}{table}", :bold),
    paragraph(@time),
  ])
  blocks.append(@dishes.map(dish => dish_block(dish)))
  blocks.push([paragraph(last_line, :bold)])
  blocks
}

fn dish_block(dish: Dish) -> Block {
  claim shows_dish(result, dish)

  // The dish is flagged too, in case the paper runs out between it and its allergy note.
  flag = if dish.allergy is none { "" } else { "!! " }
  var block: Block = [labeled("{flag}{dish.quantity} x ", dish.name, :tall, 0)]
  if dish.allergy is some(allergy) { block.push(labeled("!! ALLERGY: ", allergy, :tall, 3)) }
  block + dish.notes.map(note => labeled("- ", note, :plain, 3))
}

fn labeled(label: Str, text: Str, style: Style, indent: paper.Indent) -> Paragraph {
  Paragraph { text: code_page.encode(label) + code_page.encode(text), style, indent }
}

fn notice(title: Str, detail: Str) -> List<Block> { [[paragraph(title, :tall), paragraph(detail)]] }
