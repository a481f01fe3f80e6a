// Orders that are changed after they're sent, and the voids and adds that follow.
import tasks
import server/scenarios { CommandResult, wait, write_file }
import ../fake_printers { Printer, Printers }
import ../main { with_kitchen }
import ./helpers {
  expect_failure, keeper, refill, run_out_of_paper, slips, start_keeper, texts, titles, unfinished,
}
import ./kitchens
import ./till { Message, change, dish, fries, place, plain_lunch }

with scenarios, Printers = fake_printers.room()

const late_allergy = Message {
  id: "41",
  change: 1,
  table: "7",
  dishes: [dish(1, "Satay", allergy: "peanuts"), dish(2, "Burger")],
}

test "a change is checked before the keeper is asked" {
  (command, sent, exit_code, message) = each(
    ("change", late_allergy, 3, "answer"),
    ("change", Message { ..late_allergy, change: 0 }, 2, "change"),
    ("change", Message { ..late_allergy, change: none }, 2, "change"),
    ("change", Message { ..late_allergy, dishes: [] }, 2, "dish"),
    ("order", late_allergy, 2, "order"),
  )

  with_kitchen(kitchens.usual, () => {
    expect_failure(till.send(command, sent), exit_code, message)
  })
}

test "a change is refused if its table would print as nothing" {
  with_kitchen(kitchens.grill_only, () => {
    write_file(
      "late.json",
      `{"id": "41", "change": 1, "table": "\u200b", `
        + `"dishes": [{"name": "Satay", "station": "grill"}]}`,
    )

    expect_failure(keeper("change late.json"), 2, "table")
  })
}

test "several tills can send the same change, and a rival one, at once" {
  with_kitchen(kitchens.usual, () => {
    _ = start_keeper()
    _ = place("41")
    wait(2s)
    results = simulate(only: [], () => tasks.map_index(4, at => {
      change("41", 1, [dish(1, "Satay {at % 2}", allergy: "peanuts"), dish(2, "Burger")])
    }))

    expect results.map(each => each.stdout + each.stderr).sorted() == [
      "change 1 to order 41 is accepted\n",
      "change 1 to order 41 was already accepted\n",
      "keeper: order 41 expects change 2\n",
      "keeper: order 41 expects change 2\n",
    ]

    wait(5s)
    expect titles(:grill) == "TEST PRINT, GRILL, VOID GRILL, ADD GRILL"
  })
}

test "a late allergy voids the plain dish and adds the safe one, once" {
  satay = dish(1, "Satay", allergy: "peanuts")
  dishes = [satay, dish(2, "Burger"), fries, dish(1, "Salad", "expo", "sữa")]
  warning = "tell the cook: the allergy note of dish 4 won't print exactly\n"
  with_kitchen(kitchens.one_neighbor, () => {
    process = start_keeper()
    _ = place("41", plain_lunch)
    wait(5m)
    expect change("41", 1, dishes)
      == CommandResult { stdout: "change 1 to order 41 is accepted\n{warning}" }
    wait(5s)
    expect titles(:fry) == "TEST PRINT, FRY"
    expect texts(:expo)[1..] == [
      "ADD EXPO Order 41, table 7, change 1 Mon 1 Mar 09:05 "
        + "!! 1 x Salad !! ALLERGY: sua !! NOT EXACT: ASK SERVER -- END --",
    ]

    expect slips(:grill)[2..] == [
      """
        VOID GRILL
        Order 41, table 7, change 1
        1 x Satay
        1 x Burger
        -- TAKE THESE OFF --
        """,
      """
        ADD GRILL
        Order 41, table 7, change 1
        !! 1 x Satay
           !! ALLERGY: peanuts
        -- END --
        """,
    ]

    expect keeper("status 41").stdout == """
      order 41, grill: printed at grill
      order 41, grill, void 1: printed at grill
      order 41, grill, add 1: printed at grill
      order 41, fry: printed at fry
      order 41, expo, add 1: printed at expo

      """

    process.signal(:kill)
    _ = start_keeper()
    printed = Printers.papers_so_far().size
    expect change("41", 1, dishes)
      == CommandResult { stdout: "change 1 to order 41 was already accepted\n{warning}" }
    expect place("41", plain_lunch) == CommandResult { stdout: "order 41 was already accepted\n" }
    refusal = CommandResult { exit_code: 1, stderr: "keeper: order 41 expects change 2\n" }
    expect change("41", 1, [satay]) == refusal and change("41", 3, dishes) == refusal
    expect change("41", 2, dishes, table: "8").exit_code == 1
    expect change("41", 2, dishes + [dish(1, "Gin", "bar")]).exit_code == 1
    wait(5s)
    expect Printers.papers_so_far().size == printed
  })
}

test "tickets that haven't been sent take a change in" {
  with_kitchen(kitchens.one_neighbor, () => {
    run_out_of_paper(Printer.all)
    process = start_keeper()
    _ = place("41", plain_lunch)
    expect change("41", 1, [dish(1, "Satay", allergy: "peanuts"), dish(3, "Burger")]).exit_code == 0
    expect unfinished() == ["order 41, grill: waiting to print"]
    process.signal(:kill)
    _ = start_keeper()
    for printer in [Printer.grill, :fry] { refill(printer) }
    expect slips(:grill)[1..]
      == ["GRILL\nOrder 41, table 7\n!! 1 x Satay\n   !! ALLERGY: peanuts\n3 x Burger\n-- END --"]
    expect titles(:fry) == "TEST PRINT"
    expect keeper("status 41").stdout
      == "order 41, grill: printed at grill\norder 41, fry: nothing to print\n"
  })
}

test "a change to a ticket that was cut short follows it, and its void waits for the grill" {
  with_kitchen(kitchens.one_neighbor, () => {
    run_out_of_paper([:fry])
    process = start_keeper()
    Printers.set_trouble(:grill, :runs_out(5))
    _ = place("41", plain_lunch)
    wait(5s)
    _ = change("41", 1, [dish(1, "Satay"), dish(2, "Burger"), dish(1, "Steak"), fries])
    process.signal(:kill)
    _ = start_keeper()
    refill(:fry)
    void = "VOID GRILL\nOrder 41, table 7, change 1\n1 x Burger\n-- TAKE THESE OFF --"
    expect titles(:fry).starts_with("TEST PRINT, GRILL TICKETS NOW PRINT HERE, ")
    expect slips(:fry)[2..] == [
      "POSSIBLE REPEAT\nCheck first. Sent before to:\ngrill\n"
        + "GRILL\nOrder 41, table 7\n1 x Satay\n3 x Burger\n-- END --",
      void,
      "FRY\nOrder 41, table 7\n1 x Fries\n-- END --",
      "ADD GRILL\nOrder 41, table 7, change 1\n1 x Steak\n-- END --",
    ]

    expect unfinished() == ["order 41, grill, void 1: printed at fry; waiting for grill"]
    refill(:grill)
    expect titles(:grill) == "TEST PRINT, GRILL, TEST PRINT, POSSIBLE REPEAT"
    expect slips(:grill)[3] == "POSSIBLE REPEAT\nCheck first. Sent before to: fry\n{void}"
    expect unfinished().is_empty()
  })
}

test "a cancellation lists the ticket and the adds that were sent, and drops the rest" {
  with_kitchen(kitchens.one_neighbor, () => {
    _ = start_keeper()
    _ = place("41", plain_lunch)
    wait(2s)
    printed = Printers.papers_so_far().size
    split = [fries, dish(1, "Burger"), dish(1, "Satay"), dish(2, "Burger")]
    expect change("41", 1, split).exit_code == 0
    wait(2s)
    expect Printers.papers_so_far().size == printed

    dishes = [dish(1, "Satay"), dish(4, "Burger"), fries]
    _ = change("41", 2, dishes)
    wait(2s)
    expect Printers.papers_so_far().size == printed + 1
    expect slips(:grill).last() == "ADD GRILL\nOrder 41, table 7, change 2\n1 x Burger\n-- END --"

    run_out_of_paper([:grill, :fry])
    _ = change("41", 3, dishes + [dish(1, "Steak")])
    expect unfinished() == ["order 41, grill, add 3: waiting to print"]
    expect keeper("cancel 41").exit_code == 0 and change("41", 4, dishes).exit_code == 1
    expect unfinished() == [
      "order 41, grill: printed at grill; cancellation waiting for grill",
      "order 41, grill, add 2: printed at grill; cancellation waiting for grill",
      "order 41, fry: printed at fry; cancellation waiting for fry",
    ]

    for printer in [Printer.grill, :fry] { refill(printer) }
    expect slips(:grill)[3..] is [_, cancellation]
      and cancellation
        == "CANCEL GRILL\nOrder 41, table 7\n1 x Satay\n3 x Burger\n1 x Burger\n-- DO NOT MAKE --"
    expect Printers.papers_so_far().all(each => not each.text().contains("Steak"))
    expect keeper("status 41").stdout == """
      order 41, grill: printed at grill; canceled
      order 41, grill, add 2: printed at grill; canceled
      order 41, grill, add 3: canceled
      order 41, fry: printed at fry; canceled

      """
  })
}
