import unicode
import ./order { Dish }

fn shown(slip: Slip, columns: paper.Columns) -> Text {
  rows = paper.lay_out(slip.blocks(), columns)
  rows.map(row => " ".repeat(row.indent) + Text.from_latin1(row.text)).join("\n").trim_end()
}

fn chit_of(ordered: List<Dish>) -> Chit {
  dishes = items.of_station(ordered, "grill")
  Chit { order: "41", table: "7", time: "18:05", station: "grill", dishes, sent_before: [] }
}

fn dinner() -> Chit {
  chit_of([
    Dish {
      name: "Chicken satay",
      station: "grill",
      allergy: "peanuts and sesame",
      notes: ["mild"],
    },
    Dish { name: "Burger", station: "grill", quantity: 2 },
  ])
}

test "a ticket" {
  expect shown(:ticket(dinner()), 42) == """
    GRILL
    Order 41, table 7
    18:05

    !! 1 x Chicken satay
       !! ALLERGY: peanuts and sesame
       - mild

    2 x Burger

    -- END --
    """
}

test "a possible repeat, on narrow paper" {
  expect shown(:ticket(Chit { ..dinner(), table: none, sent_before: ["grill", "fry"] }), 18) == """
    POSSIBLE REPEAT
    Check first. Sent
    before to: grill,
    fry

    GRILL
    Order 41
    18:05

    !! 1 x Chicken
    satay
       !! ALLERGY:
       peanuts and
       sesame
       - mild

    2 x Burger

    -- END --
    """
}

test "a cancellation says so at both ends" {
  text = shown(:cancellation(dinner()), 42)
  expect text.starts_with("CANCEL GRILL\nOrder 41")
    and text.ends_with("Burger\n\n-- DO NOT MAKE --")
}

test "a void and an add name their change, and are laid out as a ticket is" {
  chit = Chit { ..dinner(), change: 2 }
  dishes = "!! 1 x Chicken satay\n   !! ALLERGY: peanuts and sesame\n   - mild\n\n2 x Burger"
  expect shown(:void(chit), 42)
    == "VOID GRILL\nOrder 41, table 7, change 2\n18:05\n\n{dishes}\n\n-- TAKE THESE OFF --"
  expect shown(:add(Chit { ..chit, table: none }), 42)
    == "ADD GRILL\nOrder 41, change 2\n18:05\n\n{dishes}\n\n-- END --"

  again = Chit { ..chit, sent_before: ["fry"] }
  expect shown(each(Slip.void(again), :add(again)), 42)
    .starts_with("POSSIBLE REPEAT\nCheck first. Sent before to: fry\n")
}

test "the notices" {
  expect shown(:moved_here("grill", "The grill printer is jammed."), 42)
    == "GRILL TICKETS NOW PRINT HERE\nThe grill printer is jammed."
  expect shown(:moved_away("grill", "expo"), 42)
    == "GRILL TICKETS HAVE LEFT\nThey now print at the expo printer."
}

test "a test print warns about the ticket before it, and withdraws the notices" {
  expect shown(:test_print("grill"), 42) == """
    TEST PRINT
    This is the grill printer. Check the last
    ticket above: it may be cut short, or have
    printed elsewhere too. Notices printed
    here earlier no longer apply.
    """
}

table Word | text: Str {
  short    | "egg"
  accented | "jalapeño"
  long     | "mediterranean"
}

data Words { first: Word, rest: List<Word> }
data Sample { name: Words, allergy: Words?, notes: List<Words> }

fn Words.text(self) -> Text { ([@first] + @rest).map(word => word.text).join(" ") }

test "at any width, each dish has all of its words, with its allergy note next" (
  samples: List<Sample>,
  columns: paper.Columns,
) {
  var dishes = List<Dish>(), expected: List<Text> = ["GRILL Order 41, table 7 18:05"]
  for sample in samples {
    name = sample.name.text()
    allergy = sample.allergy.map(words => words.text())
    notes = sample.notes.map(words => words.text())
    dishes.push(Dish { name, station: "grill", allergy, notes: notes.map(note => Phrase(note)) })
    opening = allergy.map(note => "!! 1 x {name} !! ALLERGY: {note}") else "1 x {name}"
    expected.push(opening + notes.map(note => " - {note}").join(""))
  }

  blocks = shown(:ticket(chit_of(dishes)), columns).split_text("\n\n")
  expect blocks.map(block => block.words().list().join(" ")) == expected + ["-- END --"]
}

table Gap    | text: Str             | breaks_line: Bool {
  space      | " "                   | false
  tab        | "\t"                  | false
  other_kind | "\u{b}\u{c}\u{85}"    | false
  line_feed  | "\n"                  | true
  carriage   | "\r"                  | true
  both       | "\r\n"                | true
  line       | "\u{2028}"            | true
  paragraph  | "\u{2029}"            | true
  blank_line | " \n\u{a0}\u{200b}\n" | true
}

// Each word has a gap before it, and there's one at the end.
data Note { first: (Gap, Word), rest: List<(Gap, Word)>, end: Gap }

fn Note.text(self) -> Phrase {
  Phrase(([@first] + @rest).map(((gap, word)) => "{gap.text}{word.text}").join("") + @end.text)
}

fn Note.lines(self, label: Str, style: Style) -> List<(Text, Style)> {
  var lines: List<Text> = ["{label} {@first.1.text}"]
  for (gap, word) in @rest {
    if gap.breaks_line { lines.push(word.text) } else { lines[lines.size - 1].add(" {word.text}") }
  }

  lines.map(line => (line, style))
}

test "on any slip and at any width, each line of a note has rows of its own" (
  allergy: Note,
  notes: List<Note>,
  columns: paper.Columns,
) {
  chit = chit_of([
    Dish {
      name: "A",
      station: "grill",
      allergy: allergy.text(),
      notes: notes.map(note => note.text()),
    },
  ])

  lines = allergy.lines("!! ALLERGY:", :tall) + notes.flat_map(note => note.lines("-", :plain))
  for slip in [Slip.ticket(chit), :cancellation(chit), :void(chit), :add(chit)] {
    var rows = paper.lay_out(slip.blocks(), columns).filter(row => row.indent == 3).reversed()
    for (line, style) in lines {
      var words = List<Text>()
      while words.join(" ") != line {
        row = rows.pop() else panic("a line is missing")
        expect row.style == style and not row.text.trim().is_empty()
        words.extend(Text.from_latin1(row.text).words().map(word => Text(word)))
        expect line.starts_with(words.join(" "))
      }
    }

    expect rows.is_empty()
  }
}

test "a line break in a dish's name or in the table is a space" {
  chit = Chit { ..chit_of([Dish { name: "Egg\nplant", station: "grill" }]), table: "bar\u{2028}2" }
  expect shown(:ticket(chit), 42).contains("Order 41, table bar 2\n18:05\n\n1 x Egg plant\n")
}

// The letters of Windows-1252 are those of Latin-1, and these.
fn is_in_code_page(letter: Char) -> Bool { Int(letter) <= 0xff or "ƒˆŠŒŽšœžŸ".contains("{letter}") }

test "any character gets a warning just if it's a letter that the printers lack, or is spelled" {
  set_time_limit(120s)
  for number in 0..=0x10ffff {
    char = Char.of(u32(number)) else continue
    note = "a {char}"
    block = dish_block(items.of_dish(Dish { name: "A", station: "grill", allergy: Phrase(note) }))
    is_inexact = block[1].text.contains("[U+") or unicode.nfc(note).char_list().any(each => {
      unicode.is_letter(each)
        and not unicode.is_default_ignorable(each)
        and not is_in_code_page(each)
    })

    expect block.size == if is_inexact { 3 } else { 2 }
  }
}
