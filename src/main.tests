// These tests run the real main on a simulated machine, with the printers in fake_printers.tests.
import io
import tasks
import server/scenarios {
  CommandResult, HostProcess, main_host, read_file_bytes, remove_file, set_disk_fault,
  start_command, wait, write_file,
}
import ./fake_printers { Printer, Printers, Trouble }
import ./scenes/helpers {
  expect_failure, from_grill, keeper, papers_at, refill, run_out_of_paper, slips, start_keeper,
  texts, titles, unfinished,
}
import ./scenes/kitchens { Layout }
import ./scenes/till { Dish, Message, change, dish, fries, place, satay_and_burgers, steak }

with scenarios, Printers = fake_printers.room()

pub fn with_kitchen(layout: Layout, story: fn()) {
  scenarios.run(main, autostart: false, beside: fake_printers.serve, () => {
    layout.set_up()
    story()
  })
}

test "a second keeper refuses to start" {
  with_kitchen(kitchens.usual, () => {
    _ = start_keeper()
    expect keeper("run") == CommandResult {
      exit_code: 1,
      stderr: "keeper: another keeper is running in this kitchen\n",
    }
  })
}

const kitchen_json = """
  \{
    "printers": \{
      "grill": \{"address": "127.0.0.1:9101", "columns": 42},
      "fry": \{"address": "127.0.0.1:9102", "columns": 24},
      "expo": \{"address": "127.0.0.1:9103", "columns": 32}
    },
    "stations": \{
      "grill": \{"printer": "grill", "neighbors": ["fry", "expo"]},
      "fry": \{"printer": "fry", "neighbors": ["grill"]}
    }
  }
  """

table Mistake     | right: Str         | wrong: Str          | message: Str {
  unknown_printer | `"fry", "expo"`    | `"fry", "bar"`      | "isn't listed: bar"
  misspelled      | `"neighbors": ["g` | `"neighbours": ["g` | "neighbours"
  no_port         | ":9102"            | ""                  | "isn't HOST:PORT"
  same_address    | ":9102"            | ":9101"             | "the same address"
  too_narrow      | "24"               | "4"                 | "columns"
}

test "a mistake in kitchen.json is named" {
  mistake = each(Mistake.all)
  with_kitchen(kitchens.usual, () => {
    write_file("k/kitchen.json", kitchen_json.replace(mistake.right, mistake.wrong))
    expect_failure(keeper("run"), 2, mistake.message)
  })
}

test "several tills can send the same orders at once" {
  with_kitchen(kitchens.usual, () => {
    _ = start_keeper()
    results = simulate(only: [], () => tasks.map_index(4, at => place("{at % 2}")))
    expect results.all(each => each.exit_code == 0)
    expect results.count(each => each.stdout.contains("already")) == 2
    wait(5s)
    expect titles(:grill) == "TEST PRINT, GRILL, GRILL"
  })
}

test "each way that a request can fail has its exit code" {
  with_kitchen(kitchens.usual, () => {
    expect place("1").exit_code == 3
    _ = start_keeper()
    expect place("1", satay_and_burgers("bar"))
      == CommandResult { exit_code: 1, stderr: "keeper: the kitchen has no station named bar\n" }
    expect keeper("cancel 1")
      == CommandResult { exit_code: 1, stderr: "keeper: there's no order 1\n" }
    expect place("a/b").exit_code == 2 and keeper("cancel a/b").exit_code == 2
    expect keeper("order missing.json").exit_code == 2
  })
}

test "a keeper that can't save stops, and prints nothing that it has no record of" {
  with_kitchen(kitchens.usual, () => {
    process = start_keeper()
    set_disk_fault(:full)
    expect place("1").exit_code == 3 and process.wait_for_exit(5s) == 1
    expect process.stderr().contains("1.json") and titles(:grill) == "TEST PRINT"

    set_disk_fault(:ok)
    _ = start_keeper()
    expect place("1").exit_code == 0
    wait(2s)
    expect titles(:grill) == "TEST PRINT, TEST PRINT, GRILL"
  })
}

test "a ticket waits for a station that has been taken out of kitchen.json" {
  with_kitchen(kitchens.usual, () => {
    for printer in Printer.all { Printers.set_trouble(printer, :jams) }
    first_run = start_keeper()
    _ = place("1", satay_and_burgers("fry"))
    first_run.signal(:term)

    for printer in Printer.all { Printers.set_trouble(printer, none) }
    Layout {
      ..kitchens.usual,
      stations: [("grill", :grill, [:fry, :expo]), ("wok", :fry, [:grill])],
    }.set_up()

    expect start_keeper().stderr().contains("order 1 is for the fry station, which isn't in")
    expect keeper("status").stdout.ends_with("order 1, fry: waiting to print\n")
  })
}

fn saved_file(id: Str) -> Text { "k/saved/open/{id}.json" }

// Kills a keeper that has these orders waiting, and leaves every printer out of paper.
fn leave_waiting(ids: [Str]) {
  for printer in Printer.all { Printers.set_trouble(printer, :runs_out(0)) }
  process = start_keeper()
  for id in ids { expect place(id).exit_code == 0 }
  process.signal(:kill)
}

fn missing_orders(ids: Str) -> Text {
  "ORDERS MAY BE MISSING Ask the server about: {ids}. They may not have printed, or may have been "
    + "canceled."
}

test "the kitchen prints on past damaged orders, and is told of them" {
  with_kitchen(kitchens.narrow_expo, () => {
    leave_waiting(["51", "52", "53", "100"])
    whole = read_file_bytes(saved_file("52")) else panic("the order was saved")
    half = whole[..whole.size / 2]
    write_file(saved_file("52"), half)
    write_file(saved_file("100"), "")
    for printer in [Printer.grill, :fry] { Printers.set_trouble(printer, none) }
    process = start_keeper()
    wait(2s)
    expect process.exit_code() is none
    expect titles(:grill) == "TEST PRINT, ORDERS MAY BE MISSING, GRILL, GRILL"
    expect texts(:grill)[1] == missing_orders("100, 52")
    expect texts(:grill)[2].contains("Order 51,") and texts(:grill)[3].contains("Order 53,")
    expect texts(:fry)[1..] == [missing_orders("100, 52")]
    expect keeper("status").stdout.ends_with("\norder 100 is damaged\norder 52 is damaged\n")
    for id in ["52", "100"] {
      message = "the saved file of order {id} is damaged\n"
      refusal = CommandResult { exit_code: 1, stderr: "keeper: {message}" }
      expect process.stderr().count(message) == 1
      expect [place(id), keeper("cancel {id}"), keeper("status {id}")].all(each => each == refusal)
    }

    Printers.set_trouble(:expo, none)
    wait(5s)
    expect texts(:expo)[1..] == [missing_orders("100, 52")]
    expect read_file_bytes(saved_file("52")) is some(left) and left == half
    expect read_file_bytes(saved_file("100")) is some(left) and left.is_empty()

    remove_file(saved_file("52"))
    expect keeper("status").stdout.ends_with("prints at expo\norder 100 is damaged\n")
    expect place("52") == CommandResult { stdout: "order 52 is accepted\n" }
    wait(2s)
    expect texts(:grill)[4..] is [ticket]
      and ticket.starts_with(
        "POSSIBLE REPEAT Check first. Sent before to: grill, fry, expo GRILL Order 52,"
      )
    expect keeper("status").stdout.ends_with("prints at expo\norder 100 is damaged\n")
  })
}

test "a printer that fails as it names the damaged orders starts again, and names them only once" {
  with_kitchen(kitchens.usual, () => {
    leave_waiting(["51", "52"])
    write_file(saved_file("52"), "")
    Printers.set_trouble(:grill, none)
    _ = start_command("-k k run")
    while not titles(:grill).contains("MISSING") { _ = tasks.sleep(1ms) }
    for trouble in [each(Trouble.runs_out(0), :switched_off), :jams] {
      Printers.set_trouble(:grill, trouble)
      wait(10s)
      Printers.set_trouble(:grill, none)
      wait(10s)
    }

    // The fryer is still out of paper, so its notice follows each test print that the grill passes.
    expect titles(:grill)
      == "TEST PRINT, ORDERS MAY BE MISSING, "
        + "TEST PRINT, ORDERS MAY BE MISSING, FRY TICKETS NOW PRINT HERE, GRILL, "
        + "TEST PRINT, FRY TICKETS NOW PRINT HERE"
    expect not papers_at(:grill)[1].is_whole and texts(:grill)[3] == missing_orders("52")
  })
}

test "a damaged order doesn't hide a mistake in kitchen.json" {
  with_kitchen(kitchens.usual, () => {
    Layout { printers: [(:grill, 15)], stations: [("grill", :grill, [])] }.set_up()
    write_file(saved_file("52"), `{"number":1,`)
    expect_failure(keeper("run"), 2, "columns")
  })
}

fn clear_out_finished_orders() {
  main_host().run_function(() => io.remove_tree("k/saved/closed") catch e { panic("{e}") })
}

test "the finished orders can be cleared out while the keeper runs" {
  with_kitchen(kitchens.narrow_expo, () => {
    process = start_keeper()
    _ = place("70")
    wait(2s)
    clear_out_finished_orders()
    for id in ["71", "72"] {
      expect place(id).exit_code == 0
      wait(2s)
      expect process.exit_code() is none
    }

    expect titles(:grill) == "TEST PRINT, GRILL, GRILL, GRILL"
    expect keeper("status 71").stdout == "order 71, grill: printed at grill\n"
    expect keeper("status 70").exit_code == 1
  })
}

test "a keeper that can't make the folder for finished orders stops, and won't start" {
  with_kitchen(kitchens.usual, () => {
    for printer in Printer.all { Printers.set_trouble(printer, :jams) }
    process = start_keeper()
    _ = place("71")
    clear_out_finished_orders()
    write_file("k/saved/closed", "a file, where the folder should be\n")
    Printers.set_trouble(:grill, none)
    expect process.wait_for_exit(10s) == 1
    expect_failure(keeper("run"), 1, "closed")
  })
}

const late_allergy = Message {
  id: "41",
  change: 1,
  table: "7",
  dishes: [dish(1, "Satay", allergy: "peanuts"), dish(2, "Burger")],
}

test "a change is checked before the keeper is asked" {
  (command, sent, exit_code, message) = each(
    ("change", late_allergy, 3, "answer"),
    ("change", Message { ..late_allergy, change: 0 }, 2, "change"),
    ("change", Message { ..late_allergy, change: none }, 2, "change"),
    ("change", Message { ..late_allergy, dishes: [] }, 2, "dish"),
    ("order", late_allergy, 2, "order"),
  )

  with_kitchen(kitchens.usual, () => {
    expect_failure(till.send(command, sent), exit_code, message)
  })
}

test "several tills can send the same change, and a rival one, at once" {
  with_kitchen(kitchens.usual, () => {
    _ = start_keeper()
    _ = place("41")
    wait(2s)
    results = simulate(only: [], () => tasks.map_index(4, at => {
      change("41", 1, [dish(1, "Satay {at % 2}", allergy: "peanuts"), dish(2, "Burger")])
    }))

    expect results.map(each => each.stdout + each.stderr).sorted() == [
      "change 1 to order 41 is accepted\n",
      "change 1 to order 41 was already accepted\n",
      "keeper: order 41 expects change 2\n",
      "keeper: order 41 expects change 2\n",
    ]

    wait(5s)
    expect titles(:grill) == "TEST PRINT, GRILL, VOID GRILL, ADD GRILL"
  })
}

const first_dishes: List<Dish> = [dish(1, "Satay"), dish(3, "Burger"), fries]

test "a late allergy voids the plain dish and adds the safe one, once" {
  satay = dish(1, "Satay", allergy: "peanuts")
  dishes = [satay, dish(2, "Burger"), fries, dish(1, "Salad", "expo", "sữa")]
  warning = "tell the cook: the allergy note of dish 4 won't print exactly\n"
  with_kitchen(kitchens.one_neighbor, () => {
    process = start_keeper()
    _ = place("41", first_dishes)
    wait(5m)
    expect change("41", 1, dishes)
      == CommandResult { stdout: "change 1 to order 41 is accepted\n{warning}" }
    wait(5s)
    expect titles(:fry) == "TEST PRINT, FRY"
    expect texts(:expo)[1..] == [
      "ADD EXPO Order 41, table 7, change 1 Mon 1 Mar 09:05 "
        + "!! 1 x Salad !! ALLERGY: sua !! NOT EXACT: ASK SERVER -- END --",
    ]

    expect slips(:grill)[2..] == [
      """
        VOID GRILL
        Order 41, table 7, change 1
        1 x Satay
        1 x Burger
        -- TAKE THESE OFF --
        """,
      """
        ADD GRILL
        Order 41, table 7, change 1
        !! 1 x Satay
           !! ALLERGY: peanuts
        -- END --
        """,
    ]

    expect keeper("status 41").stdout == """
      order 41, grill: printed at grill
      order 41, grill, void 1: printed at grill
      order 41, grill, add 1: printed at grill
      order 41, fry: printed at fry
      order 41, expo, add 1: printed at expo

      """

    process.signal(:kill)
    _ = start_keeper()
    printed = Printers.papers_so_far().size
    expect change("41", 1, dishes)
      == CommandResult { stdout: "change 1 to order 41 was already accepted\n{warning}" }
    expect place("41", first_dishes) == CommandResult { stdout: "order 41 was already accepted\n" }
    refusal = CommandResult { exit_code: 1, stderr: "keeper: order 41 expects change 2\n" }
    expect change("41", 1, [satay]) == refusal and change("41", 3, dishes) == refusal
    expect change("41", 2, dishes, table: "8").exit_code == 1
    expect change("41", 2, dishes + [dish(1, "Gin", "bar")]).exit_code == 1
    wait(5s)
    expect Printers.papers_so_far().size == printed
  })
}

test "tickets that haven't been sent take a change in" {
  with_kitchen(kitchens.one_neighbor, () => {
    run_out_of_paper(Printer.all)
    process = start_keeper()
    _ = place("41", first_dishes)
    expect change("41", 1, [dish(1, "Satay", allergy: "peanuts"), dish(3, "Burger")]).exit_code == 0
    expect unfinished() == ["order 41, grill: waiting to print"]
    process.signal(:kill)
    _ = start_keeper()
    for printer in [Printer.grill, :fry] { refill(printer) }
    expect slips(:grill)[1..]
      == ["GRILL\nOrder 41, table 7\n!! 1 x Satay\n   !! ALLERGY: peanuts\n3 x Burger\n-- END --"]
    expect titles(:fry) == "TEST PRINT"
    expect keeper("status 41").stdout
      == "order 41, grill: printed at grill\norder 41, fry: nothing to print\n"
  })
}

test "a change to a ticket that was cut short follows it, and its void waits for the grill" {
  with_kitchen(kitchens.one_neighbor, () => {
    run_out_of_paper([:fry])
    process = start_keeper()
    Printers.set_trouble(:grill, :runs_out(5))
    _ = place("41", first_dishes)
    wait(5s)
    _ = change("41", 1, [dish(1, "Satay"), dish(2, "Burger"), dish(1, "Steak"), fries])
    process.signal(:kill)
    _ = start_keeper()
    refill(:fry)
    void = "VOID GRILL\nOrder 41, table 7, change 1\n1 x Burger\n-- TAKE THESE OFF --"
    expect titles(:fry).starts_with("TEST PRINT, GRILL TICKETS NOW PRINT HERE, ")
    expect slips(:fry)[2..] == [
      "POSSIBLE REPEAT\nCheck first. Sent before to:\ngrill\n"
        + "GRILL\nOrder 41, table 7\n1 x Satay\n3 x Burger\n-- END --",
      void,
      "FRY\nOrder 41, table 7\n1 x Fries\n-- END --",
      "ADD GRILL\nOrder 41, table 7, change 1\n1 x Steak\n-- END --",
    ]

    expect unfinished() == ["order 41, grill, void 1: printed at fry; waiting for grill"]
    refill(:grill)
    expect titles(:grill) == "TEST PRINT, GRILL, TEST PRINT, POSSIBLE REPEAT"
    expect slips(:grill)[3] == "POSSIBLE REPEAT\nCheck first. Sent before to: fry\n{void}"
    expect unfinished().is_empty()
  })
}

test "a cancellation lists the ticket and the adds that were sent, and drops the rest" {
  with_kitchen(kitchens.one_neighbor, () => {
    _ = start_keeper()
    _ = place("41", first_dishes)
    wait(2s)
    printed = Printers.papers_so_far().size
    split = [fries, dish(1, "Burger"), dish(1, "Satay"), dish(2, "Burger")]
    expect change("41", 1, split).exit_code == 0
    wait(2s)
    expect Printers.papers_so_far().size == printed

    dishes = [dish(1, "Satay"), dish(4, "Burger"), fries]
    _ = change("41", 2, dishes)
    wait(2s)
    expect Printers.papers_so_far().size == printed + 1
    expect slips(:grill).last() == "ADD GRILL\nOrder 41, table 7, change 2\n1 x Burger\n-- END --"

    run_out_of_paper([:grill, :fry])
    _ = change("41", 3, dishes + [dish(1, "Steak")])
    expect unfinished() == ["order 41, grill, add 3: waiting to print"]
    expect keeper("cancel 41").exit_code == 0 and change("41", 4, dishes).exit_code == 1
    expect unfinished() == [
      "order 41, grill: printed at grill; cancellation waiting for grill",
      "order 41, grill, add 2: printed at grill; cancellation waiting for grill",
      "order 41, fry: printed at fry; cancellation waiting for fry",
    ]

    for printer in [Printer.grill, :fry] { refill(printer) }
    expect slips(:grill)[3..] is [_, cancellation]
      and cancellation
        == "CANCEL GRILL\nOrder 41, table 7\n1 x Satay\n3 x Burger\n1 x Burger\n-- DO NOT MAKE --"
    expect Printers.papers_so_far().all(each => not each.text().contains("Steak"))
    expect keeper("status 41").stdout == """
      order 41, grill: printed at grill; canceled
      order 41, grill, add 2: printed at grill; canceled
      order 41, grill, add 3: canceled
      order 41, fry: printed at fry; canceled

      """
  })
}

test "a reprint is checked before the keeper is asked" {
  cases: List<(List<Str>, Int, Str)> = [
    (["41", "grill"], 3, "answer"),
    (["41"], 2, "arguments"),
    (["41", "'hot grill'"], 2, "letters"),
    (["--", "-h41", "grill"], 3, "answer"),
  ]

  (operands, exit_code, message) = each(cases)
  with_kitchen(kitchens.usual, () => {
    expect_failure(keeper("reprint {operands.join(" ")}"), exit_code, message)
  })
}

const safe_dishes: List<Dish> = [dish(1, "Satay", allergy: "peanuts"), dish(3, "Burger"), fries]

const safe_ticket =
  "GRILL\nOrder 41, table 7\n!! 1 x Satay\n   !! ALLERGY: peanuts\n3 x Burger\n-- END --"

fn start_and_print_41(dishes: [Dish] = safe_dishes) -> HostProcess {
  process = start_keeper()
  _ = place("41", dishes)
  wait(2s)
  process
}

fn reprint_41() {
  expect keeper("reprint 41 grill")
    == CommandResult { stdout: "reprint of order 41 for grill is accepted\n" }
}

test "a lost ticket prints again, marked and with its own time, as often as it's asked for" {
  with_kitchen(kitchens.one_neighbor, () => {
    _ = start_and_print_41()
    wait(10m)
    for _ in 0..2 {
      reprint_41()
      wait(2s)
    }

    expect keeper("status 41").stdout
      == "order 41, grill: printed at grill\norder 41, fry: printed at fry\n"
    expect keeper("reprint 41 bar")
      == CommandResult { exit_code: 1, stderr: "keeper: order 41 has no ticket for bar\n" }
    expect keeper("reprint 42 grill")
      == CommandResult { exit_code: 1, stderr: "keeper: there's no order 42\n" }
    wait(2s)
    expect slips(:grill)[2..] == List.filled(2, "{from_grill}\n{safe_ticket}")
    expect papers_at(:grill)[1..].all(each => each.rows.has("Mon 1 Mar 09:00"))
    expect titles(:fry) == "TEST PRINT, FRY" and titles(:expo) == "TEST PRINT"
  })
}

test "a cook who asks three times gets one copy, even after a kill and at a neighbor" {
  with_kitchen(kitchens.one_neighbor, () => {
    process = start_and_print_41()
    run_out_of_paper([:grill, :fry])
    for _ in 0..3 { reprint_41() }
    expect unfinished() == ["order 41, grill: printed at grill; waiting to print again"]
    process.signal(:kill)
    _ = start_keeper()
    printed = papers_at(:fry).size
    refill(:fry)
    expect slips(:fry)[printed..] is [test_print, notice, again]
      and test_print.starts_with("TEST PRINT")
      and notice.starts_with("GRILL TICKETS NOW PRINT HERE")
      and again == "POSSIBLE REPEAT\nCheck first. Sent before to:\ngrill\n{safe_ticket}"
    expect keeper("status 41").stdout.starts_with("order 41, grill: printed at grill, fry\n")

    refill(:grill)
    reprint_41()
    wait(2s)
    expect slips(:grill).last() == "{from_grill}, fry\n{safe_ticket}"
    expect keeper("status 41").stdout.starts_with("order 41, grill: printed at grill, fry\n")
  })
}

test "a ticket that's still waiting gets no copy" {
  with_kitchen(kitchens.one_neighbor, () => {
    run_out_of_paper([:grill, :fry])
    _ = start_and_print_41()
    reprint_41()
    expect unfinished() == ["order 41, grill: waiting to print", "order 41, fry: waiting to print"]
    refill(:grill)
    expect slips(:grill)[1..] == [safe_ticket]
  })
}

test "a copy waits its turn from when it was asked for, and a cancellation drops it" {
  with_kitchen(kitchens.one_neighbor, () => {
    _ = start_and_print_41()
    run_out_of_paper([:grill, :fry])
    expect place("42", [steak], table: none).exit_code == 0
    reprint_41()
    expect place("43", [steak], table: none).exit_code == 0
    refill(:grill)
    expect slips(:grill)[3..] == [
      "GRILL\nOrder 42\n1 x Steak\n-- END --",
      "{from_grill}\n{safe_ticket}",
      "GRILL\nOrder 43\n1 x Steak\n-- END --",
    ]

    run_out_of_paper([:grill])
    reprint_41()
    expect keeper("cancel 41").exit_code == 0
    expect keeper("reprint 41 grill")
      == CommandResult { exit_code: 1, stderr: "keeper: order 41 has been canceled\n" }
    refill(:grill)
    expect slips(:grill)[6..] is [test_print, cancellation]
      and test_print.starts_with("TEST PRINT")
      and cancellation == "CANCEL {safe_ticket.replace("END", "DO NOT MAKE")}"
    expect keeper("status 41").stdout.starts_with("order 41, grill: printed at grill; canceled\n")
  })
}

test "several cooks can ask for a copy at once, and get one" {
  with_kitchen(kitchens.one_neighbor, () => {
    _ = start_and_print_41()
    run_out_of_paper([:grill, :fry])
    simulate(only: [], () => tasks.each_index(4, _ => reprint_41()))
    refill(:grill)
    expect titles(:grill) == "TEST PRINT, GRILL, TEST PRINT, POSSIBLE REPEAT"
  })
}

test "a copy keeps the dishes that it was asked for with, and a later void follows it" {
  with_kitchen(kitchens.one_neighbor, () => {
    process = start_and_print_41(first_dishes)
    run_out_of_paper([:grill, :fry])
    reprint_41()
    _ = change("41", 1, safe_dishes)
    reprint_41()
    process.signal(:kill)
    _ = start_keeper()

    // The paper runs out in the copy, which the fryer then prints.
    Printers.set_trouble(:grill, :runs_out(22))
    wait(5s)
    refill(:fry)
    mark = "POSSIBLE REPEAT\nCheck first. Sent before to:\ngrill"
    void = "VOID GRILL\nOrder 41, table 7, change 1\n1 x Satay\n-- TAKE THESE OFF --"
    expect slips(:grill)[3..] == [void, "{from_grill}\nGRILL\nOrder 41, table 7\n1 x Satay"]
    expect slips(:fry)[4..] == [
      "{mark}\nGRILL\nOrder 41, table 7\n1 x Satay\n3 x Burger\n-- END --",
      "{mark}\n{void}",
      "ADD GRILL\nOrder 41, table 7, change 1\n!! 1 x Satay\n   !! ALLERGY: peanuts\n-- END --",
    ]

    expect unfinished() == ["order 41, grill, void 1: printed at grill, fry; waiting for grill"]
    refill(:grill)
    expect slips(:grill)[6..] == ["{from_grill}, fry\n{void}"] and unfinished().is_empty()
  })
}

const plain_dishes: List<Dish> = [dish(1, "Satay"), dish(3, "Burger")]

const copy_with_allergy = """
  POSSIBLE REPEAT
  Check first. Sent before to: grill
  GRILL
  Order 41, table 7, as of change 1
  !! 1 x Satay
     !! ALLERGY: peanuts
  3 x Burger
  -- END --
  """

test "after a late allergy, a copy has the allergy and the order's time, and is the only slip" {
  with_kitchen(kitchens.one_neighbor, () => {
    _ = start_and_print_41(plain_dishes)
    wait(5m)
    _ = change("41", 1, safe_dishes[..2])
    wait(2s)
    reprint_41()
    wait(5s)
    expect slips(:grill)[4..] == [copy_with_allergy] and titles(:fry) == "TEST PRINT"
    expect papers_at(:grill)[4].rows.has("Mon 1 Mar 09:00") and unfinished().is_empty()
  })
}

test "a copy waits for the void and the add before it, which print once" {
  with_kitchen(kitchens.one_neighbor, () => {
    process = start_and_print_41(plain_dishes)
    run_out_of_paper([:grill, :fry])
    _ = change("41", 1, safe_dishes[..2])
    reprint_41()
    process.signal(:kill)
    _ = start_keeper()
    refill(:grill)
    expect titles(:grill) == "TEST PRINT, GRILL, TEST PRINT, VOID GRILL, ADD GRILL, POSSIBLE REPEAT"
    expect slips(:grill).last() == copy_with_allergy
  })
}

test "a copy has what several changes come to" {
  with_kitchen(kitchens.one_neighbor, () => {
    _ = start_and_print_41([dish(1, "Burger")])
    _ = change("41", 1, [dish(3, "Burger")])
    _ = change("41", 2, [dish(2, "Burger")])
    wait(2s)
    reprint_41()
    wait(5s)
    expect slips(:grill)[4..]
      == ["{from_grill}\nGRILL\nOrder 41, table 7, as of change 2\n2 x Burger\n-- END --"]
  })
}

test "a station that has only had an add can be reprinted, while it has dishes" {
  with_kitchen(kitchens.one_neighbor, () => {
    _ = start_and_print_41([dish(1, "Burger")])
    _ = change("41", 1, [dish(1, "Burger"), fries])
    wait(2s)
    run_out_of_paper([:fry])
    expect keeper("reprint 41 fry").exit_code == 0
    expect unfinished() == ["order 41, fry: waiting to print again"]
    refill(:fry)
    expect texts(:fry)[3..] == [
      "POSSIBLE REPEAT Check first. Sent before to: fry "
        + "FRY Order 41, table 7, as of change 1 Mon 1 Mar 09:00 1 x Fries -- END --",
    ]

    expect keeper("status 41").stdout
      .ends_with("order 41, fry: printed at fry\norder 41, fry, add 1: printed at fry\n")

    _ = change("41", 2, [dish(1, "Burger")])
    wait(2s)
    expect keeper("reprint 41 fry")
      == CommandResult { exit_code: 1, stderr: "keeper: order 41 has no ticket for fry\n" }
    wait(5s)
    expect titles(:fry) == "TEST PRINT, ADD FRY, TEST PRINT, POSSIBLE REPEAT, VOID FRY"
  })
}

// Only order 52's Steak prints. Then its file is found damaged, and is removed.
fn lose_52() -> HostProcess {
  run_out_of_paper([:fry])
  var process = start_keeper()
  _ = place("52", [steak, fries])
  wait(2s)
  process.signal(:kill)
  whole = read_file_bytes(saved_file("52")) else panic("the order was saved")
  write_file(saved_file("52"), whole[..50])
  process = start_keeper()
  remove_file(saved_file("52"))
  process.signal(:kill)
  start_keeper()
}

test "a damaged order that's sent again is marked at every station" {
  with_kitchen(kitchens.one_neighbor, () => {
    _ = lose_52()
    expect place("52", [steak, fries]) == CommandResult { stdout: "order 52 is accepted\n" }
    wait(2s)
    expect slips(:grill).last()
      == "{from_grill}, fry\nGRILL\nOrder 52, table 7\n1 x Steak\n-- END --"
    refill(:fry)
    expect texts(:fry)[1..] == [
      "POSSIBLE REPEAT Check first. Sent before to: fry "
        + "FRY Order 52, table 7 Mon 1 Mar 09:00 1 x Fries -- END --",
    ]
  })
}

test "a damaged order can be canceled once it's sent again, wherever it may have printed" {
  with_kitchen(kitchens.one_neighbor, () => {
    _ = lose_52()
    expect keeper("cancel 52") == CommandResult {
      exit_code: 1,
      stderr: "keeper: order 52 was damaged: send it again, then cancel it\n",
    }

    run_out_of_paper([:grill])
    printed = Printers.papers_so_far().size
    expect place("52", [steak, fries]).exit_code == 0
      and keeper("cancel 52").stdout == "order 52 is canceled\n"
    for printer in [Printer.grill, :fry] { refill(printer) }
    cancellation = "CANCEL GRILL\nOrder 52, table 7\n1 x Steak\n-- DO NOT MAKE --"
    expect slips(:grill).last() == cancellation
    expect slips(:fry)[1..] == [
      "POSSIBLE REPEAT\nCheck first. Sent before to:\ngrill\n{cancellation}",
      "CANCEL FRY\nOrder 52, table 7\n1 x Fries\n-- DO NOT MAKE --",
    ]

    expect Printers.papers_so_far()[printed..].all(each => not each.text().contains("-- END --"))
    expect unfinished().is_empty()
  })
}

test "a damaged order that's sent again is marked through a kill, a power cut or a failing disk" {
  set_time_limit(120s)
  with_kitchen(kitchens.one_neighbor, () => {
    process = lose_52()
    is_accepted = simulate(() => place("52", [steak, fries]).exit_code == 0)
    if process.exit_code() is not none { _ = start_keeper() }
    if not is_accepted { expect place("52", [steak, fries]).exit_code == 0 }
    wait(30s)
    steaks = texts(:grill).filter(text => text.contains("Steak"))
    expect steaks.size > 1 and steaks[1..].all(text => text.starts_with("POSSIBLE REPEAT"))
  })
}

test "a damaged order is only refused by a running keeper" {
  with_kitchen(kitchens.usual, () => {
    write_file(saved_file("52"), `{"order": {"id": "52"`)
    expect_failure(keeper("cancel 52"), 3, "answer")
  })
}
