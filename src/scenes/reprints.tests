// Tickets that a cook asks to have printed again.
import tasks
import server/scenarios { CommandResult, HostProcess, wait }
import ../fake_printers { Printers }
import ../main { with_kitchen }
import ./helpers {
  expect_failure, from_grill, keeper, papers_at, refill, run_out_of_paper, slips, start_keeper,
  texts, titles, unfinished,
}
import ./kitchens
import ./till { Dish, change, dish, fries, place, plain_lunch, steak }

with scenarios, Printers = fake_printers.room()

const safe_lunch: List<Dish> = [dish(1, "Satay", allergy: "peanuts"), dish(3, "Burger"), fries]

const safe_ticket =
  "GRILL\nOrder 41, table 7\n!! 1 x Satay\n   !! ALLERGY: peanuts\n3 x Burger\n-- END --"

const copy_with_allergy = """
  POSSIBLE REPEAT
  Check first. Sent before to: grill
  GRILL
  Order 41, table 7, as of change 1
  !! 1 x Satay
     !! ALLERGY: peanuts
  3 x Burger
  -- END --
  """

fn start_and_print_41(dishes: [Dish] = safe_lunch) -> HostProcess {
  process = start_keeper()
  _ = place("41", dishes)
  wait(2s)
  process
}

fn reprint_41() {
  expect keeper("reprint 41 grill")
    == CommandResult { stdout: "reprint of order 41 for grill is accepted\n" }
}

test "a reprint is checked before the keeper is asked" {
  cases: List<(List<Str>, Int, Str)> = [
    (["41", "grill"], 3, "answer"),
    (["41"], 2, "arguments"),
    (["41", "'hot grill'"], 2, "letters"),
    (["--", "-h41", "grill"], 3, "answer"),
  ]

  (operands, exit_code, message) = each(cases)
  with_kitchen(kitchens.usual, () => {
    expect_failure(keeper("reprint {operands.join(" ")}"), exit_code, message)
  })
}

test "a lost ticket prints again, marked and with its own time, as often as it's asked for" {
  with_kitchen(kitchens.one_neighbor, () => {
    _ = start_and_print_41()
    wait(10m)
    for _ in 0..2 {
      reprint_41()
      wait(2s)
    }

    expect keeper("status 41").stdout
      == "order 41, grill: printed at grill\norder 41, fry: printed at fry\n"
    expect keeper("reprint 41 bar")
      == CommandResult { exit_code: 1, stderr: "keeper: order 41 has no ticket for bar\n" }
    expect keeper("reprint 42 grill")
      == CommandResult { exit_code: 1, stderr: "keeper: there's no order 42\n" }
    wait(2s)
    expect slips(:grill)[2..] == List.filled(2, "{from_grill}\n{safe_ticket}")
    expect papers_at(:grill)[1..].all(each => each.rows.has("Mon 1 Mar 09:00"))
    expect titles(:fry) == "TEST PRINT, FRY" and titles(:expo) == "TEST PRINT"
  })
}

test "a cook who asks three times gets one copy, even after a kill and at a neighbor" {
  with_kitchen(kitchens.one_neighbor, () => {
    process = start_and_print_41()
    run_out_of_paper([:grill, :fry])
    for _ in 0..3 { reprint_41() }
    expect unfinished() == ["order 41, grill: printed at grill; waiting to print again"]
    process.signal(:kill)
    _ = start_keeper()
    printed = papers_at(:fry).size
    refill(:fry)
    expect slips(:fry)[printed..] is [test_print, notice, again]
      and test_print.starts_with("TEST PRINT")
      and notice.starts_with("GRILL TICKETS NOW PRINT HERE")
      and again == "POSSIBLE REPEAT\nCheck first. Sent before to:\ngrill\n{safe_ticket}"
    expect keeper("status 41").stdout.starts_with("order 41, grill: printed at grill, fry\n")

    refill(:grill)
    reprint_41()
    wait(2s)
    expect slips(:grill).last() == "{from_grill}, fry\n{safe_ticket}"
    expect keeper("status 41").stdout.starts_with("order 41, grill: printed at grill, fry\n")
  })
}

test "a ticket that's still waiting gets no copy" {
  with_kitchen(kitchens.one_neighbor, () => {
    run_out_of_paper([:grill, :fry])
    _ = start_and_print_41()
    reprint_41()
    expect unfinished() == ["order 41, grill: waiting to print", "order 41, fry: waiting to print"]
    refill(:grill)
    expect slips(:grill)[1..] == [safe_ticket]
  })
}

test "a copy waits its turn from when it was asked for, and a cancellation drops it" {
  with_kitchen(kitchens.one_neighbor, () => {
    _ = start_and_print_41()
    run_out_of_paper([:grill, :fry])
    expect place("42", [steak], table: none).exit_code == 0
    reprint_41()
    expect place("43", [steak], table: none).exit_code == 0
    refill(:grill)
    expect slips(:grill)[3..] == [
      "GRILL\nOrder 42\n1 x Steak\n-- END --",
      "{from_grill}\n{safe_ticket}",
      "GRILL\nOrder 43\n1 x Steak\n-- END --",
    ]

    run_out_of_paper([:grill])
    reprint_41()
    expect keeper("cancel 41").exit_code == 0
    expect keeper("reprint 41 grill")
      == CommandResult { exit_code: 1, stderr: "keeper: order 41 has been canceled\n" }
    refill(:grill)
    expect slips(:grill)[6..] is [test_print, cancellation]
      and test_print.starts_with("TEST PRINT")
      and cancellation == "CANCEL {safe_ticket.replace("END", "DO NOT MAKE")}"
    expect keeper("status 41").stdout.starts_with("order 41, grill: printed at grill; canceled\n")
  })
}

test "several cooks can ask for a copy at once, and get one" {
  with_kitchen(kitchens.one_neighbor, () => {
    _ = start_and_print_41()
    run_out_of_paper([:grill, :fry])
    simulate(only: [], () => tasks.each_index(4, _ => reprint_41()))
    refill(:grill)
    expect titles(:grill) == "TEST PRINT, GRILL, TEST PRINT, POSSIBLE REPEAT"
  })
}

test "a copy keeps the dishes that it was asked for with, and a later void follows it" {
  with_kitchen(kitchens.one_neighbor, () => {
    process = start_and_print_41(plain_lunch)
    run_out_of_paper([:grill, :fry])
    reprint_41()
    _ = change("41", 1, safe_lunch)
    reprint_41()
    process.signal(:kill)
    _ = start_keeper()

    // The paper runs out in the copy, which the fryer then prints.
    Printers.set_trouble(:grill, :runs_out(22))
    wait(5s)
    refill(:fry)
    mark = "POSSIBLE REPEAT\nCheck first. Sent before to:\ngrill"
    void = "VOID GRILL\nOrder 41, table 7, change 1\n1 x Satay\n-- TAKE THESE OFF --"
    expect slips(:grill)[3..] == [void, "{from_grill}\nGRILL\nOrder 41, table 7\n1 x Satay"]
    expect slips(:fry)[4..] == [
      "{mark}\nGRILL\nOrder 41, table 7\n1 x Satay\n3 x Burger\n-- END --",
      "{mark}\n{void}",
      "ADD GRILL\nOrder 41, table 7, change 1\n!! 1 x Satay\n   !! ALLERGY: peanuts\n-- END --",
    ]

    expect unfinished() == ["order 41, grill, void 1: printed at grill, fry; waiting for grill"]
    refill(:grill)
    expect slips(:grill)[6..] == ["{from_grill}, fry\n{void}"] and unfinished().is_empty()
  })
}

test "after a late allergy, a copy has the allergy and the order's time, and is the only slip" {
  with_kitchen(kitchens.one_neighbor, () => {
    _ = start_and_print_41(plain_lunch[..2])
    wait(5m)
    _ = change("41", 1, safe_lunch[..2])
    wait(2s)
    reprint_41()
    wait(5s)
    expect slips(:grill)[4..] == [copy_with_allergy] and titles(:fry) == "TEST PRINT"
    expect papers_at(:grill)[4].rows.has("Mon 1 Mar 09:00") and unfinished().is_empty()
  })
}

test "a copy waits for the void and the add before it, which print once" {
  with_kitchen(kitchens.one_neighbor, () => {
    process = start_and_print_41(plain_lunch[..2])
    run_out_of_paper([:grill, :fry])
    _ = change("41", 1, safe_lunch[..2])
    reprint_41()
    process.signal(:kill)
    _ = start_keeper()
    refill(:grill)
    expect titles(:grill) == "TEST PRINT, GRILL, TEST PRINT, VOID GRILL, ADD GRILL, POSSIBLE REPEAT"
    expect slips(:grill).last() == copy_with_allergy
  })
}

test "a copy has what several changes come to" {
  with_kitchen(kitchens.one_neighbor, () => {
    _ = start_and_print_41([dish(1, "Burger")])
    _ = change("41", 1, [dish(3, "Burger")])
    _ = change("41", 2, [dish(2, "Burger")])
    wait(2s)
    reprint_41()
    wait(5s)
    expect slips(:grill)[4..]
      == ["{from_grill}\nGRILL\nOrder 41, table 7, as of change 2\n2 x Burger\n-- END --"]
  })
}

test "a station that has only had an add can be reprinted, while it has dishes" {
  with_kitchen(kitchens.one_neighbor, () => {
    _ = start_and_print_41([dish(1, "Burger")])
    _ = change("41", 1, [dish(1, "Burger"), fries])
    wait(2s)
    run_out_of_paper([:fry])
    expect keeper("reprint 41 fry").exit_code == 0
    expect unfinished() == ["order 41, fry: waiting to print again"]
    refill(:fry)
    expect texts(:fry)[3..] == [
      "POSSIBLE REPEAT Check first. Sent before to: fry "
        + "FRY Order 41, table 7, as of change 1 Mon 1 Mar 09:00 1 x Fries -- END --",
    ]

    expect keeper("status 41").stdout
      .ends_with("order 41, fry: printed at fry\norder 41, fry, add 1: printed at fry\n")

    _ = change("41", 2, [dish(1, "Burger")])
    wait(2s)
    expect keeper("reprint 41 fry")
      == CommandResult { exit_code: 1, stderr: "keeper: order 41 has no ticket for fry\n" }
    wait(5s)
    expect titles(:fry) == "TEST PRINT, ADD FRY, TEST PRINT, POSSIBLE REPEAT, VOID FRY"
  })
}
