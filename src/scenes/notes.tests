// Allergy notes and other notes: those that won't print exactly, and those with several lines.
import server/scenarios { CommandResult, run_command, wait }
import ../fake_printers { Printers }
import ../main { with_kitchen }
import ./helpers { expect_failure, keeper, last_dishes, start_keeper }
import ./kitchens
import ./till { change, dish, place }

with scenarios, Printers = fake_printers.room()

test "the till and the cook are both warned of an allergy note that won't print exactly" {
  ordered = [
    dish(1, "Tart", allergy: "crème – ‘all’"),
    dish(1, "Salad", allergy: "sữa", notes: ["no ice"]),
    dish(1, "Phở"),
    dish(1, "Rice", allergy: "花生"),
  ]

  warnings = """
    tell the cook: the allergy note of dish 2 won't print exactly
    tell the cook: the allergy note of dish 4 won't print exactly

    """

  dishes = """
    !! 1 x Tart
       !! ALLERGY: crème - 'all'
    !! 1 x Salad
       !! ALLERGY: sua
       !! NOT EXACT: ASK SERVER
       - no ice
    1 x Pho
    !! 1 x Rice
       !! ALLERGY: [U+82B1][U+751F]
       !! NOT EXACT: ASK SERVER
    """

  with_kitchen(kitchens.narrow_expo, () => {
    _ = start_keeper()
    for answer in ["is accepted", "was already accepted"] {
      expect place("61", ordered, table: none)
        == CommandResult { stdout: "order 61 {answer}\n{warnings}" }
      wait(2s)
    }

    expect last_dishes(:grill) == "{dishes}\n-- END --"
    _ = keeper("cancel 61")
    wait(2s)
    expect last_dishes(:grill) == "{dishes}\n-- DO NOT MAKE --"
  })
}

test "a till isn't warned of an inexact allergy note in an order that wasn't accepted" {
  // This order is written out, so that its invisible characters arrive as JSON's escapes.
  order_json = `{"id": "61", "dishes": [{"name": "Salad", "station": "grill", "allergy": "NOTE"}]}`
  (note, exit_code, message) = each(("sữa 花生", 3, "answer"), (`\u200b\u00ad`, 2, "blank"))
  with_kitchen(kitchens.usual, () => {
    result = run_command("-k k order -", input: order_json.replace("NOTE", note))
    expect_failure(result, exit_code, message)
  })
}

const several_lines = dish(1, "Satay", allergy: "peanuts\r\nno fish\n\nsauce on the side", notes: [
  "sauce: no\nnuts: yes",
])

test "each line of a note starts a row, on the ticket and on its cancellation" {
  dishes = """
    !! 1 x Satay
       !! ALLERGY: peanuts
       no fish
       sauce on the side
       - sauce: no
       nuts: yes
    """

  with_kitchen(kitchens.one_neighbor, () => {
    _ = start_keeper()
    expect place("41", [several_lines]) == CommandResult { stdout: "order 41 is accepted\n" }
    wait(2s)
    expect last_dishes(:grill) == "{dishes}\n-- END --"
    _ = keeper("cancel 41")
    wait(2s)
    expect last_dishes(:grill) == "{dishes}\n-- DO NOT MAKE --"
  })
}

test "the warning about an inexact allergy note follows its last line" {
  with_kitchen(kitchens.one_neighbor, () => {
    _ = start_keeper()
    _ = place("41", [dish(1, "Satay", allergy: "sữa\negg")])
    wait(2s)
    expect last_dishes(:grill)
      == "!! 1 x Satay\n   !! ALLERGY: sua\n   egg\n   !! NOT EXACT: ASK SERVER\n-- END --"
  })
}

test "a note may have line breaks, but not only those" {
  with_kitchen(kitchens.usual, () => {
    expect_failure(place("41", [several_lines]), 3, "answer")
    expect_failure(place("41", [dish(1, "Satay", allergy: "\r\n \n")]), 2, "blank")
    blank_note = dish(1, "Satay", notes: ["mild", "\u{2028}\u{2029}"])
    expect_failure(change("41", 1, [blank_note]), 2, "blank")
  })
}
