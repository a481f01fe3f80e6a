// These tests run the real main on a simulated machine, with the printers in fake_printers.tests.
import io
import tasks
import server/scenarios {
  CommandResult, HostProcess, main_host, read_file_bytes, remove_file, set_disk_fault,
  start_command, wait, write_file,
}
import ./fake_printers { Printer, Printers, Trouble }
import ./scenes/helpers {
  expect_failure, from_grill, keeper, papers_at, refill, run_out_of_paper, slips, start_keeper,
  texts, titles, unfinished,
}
import ./scenes/kitchens { Layout }
import ./scenes/till { fries, place, satay_and_burgers, steak }

with scenarios, Printers = fake_printers.room()

pub fn with_kitchen(layout: Layout, story: fn()) {
  scenarios.run(main, autostart: false, beside: fake_printers.serve, () => {
    layout.set_up()
    story()
  })
}

test "a second keeper refuses to start" {
  with_kitchen(kitchens.usual, () => {
    _ = start_keeper()
    expect keeper("run") == CommandResult {
      exit_code: 1,
      stderr: "keeper: another keeper is running in this kitchen\n",
    }
  })
}

const kitchen_json = """
  \{
    "printers": \{
      "grill": \{"address": "127.0.0.1:9101", "columns": 42},
      "fry": \{"address": "127.0.0.1:9102", "columns": 24},
      "expo": \{"address": "127.0.0.1:9103", "columns": 32}
    },
    "stations": \{
      "grill": \{"printer": "grill", "neighbors": ["fry", "expo"]},
      "fry": \{"printer": "fry", "neighbors": ["grill"]}
    }
  }
  """

table Mistake     | right: Str         | wrong: Str          | message: Str {
  unknown_printer | `"fry", "expo"`    | `"fry", "bar"`      | "isn't listed: bar"
  misspelled      | `"neighbors": ["g` | `"neighbours": ["g` | "neighbours"
  no_port         | ":9102"            | ""                  | "isn't HOST:PORT"
  same_address    | ":9102"            | ":9101"             | "the same address"
  too_narrow      | "24"               | "4"                 | "columns"
}

test "a mistake in kitchen.json is named" {
  mistake = each(Mistake.all)
  with_kitchen(kitchens.usual, () => {
    write_file("k/kitchen.json", kitchen_json.replace(mistake.right, mistake.wrong))
    expect_failure(keeper("run"), 2, mistake.message)
  })
}

test "several tills can send the same orders at once" {
  with_kitchen(kitchens.usual, () => {
    _ = start_keeper()
    results = simulate(only: [], () => tasks.map_index(4, at => place("{at % 2}")))
    expect results.all(each => each.exit_code == 0)
    expect results.count(each => each.stdout.contains("already")) == 2
    wait(5s)
    expect titles(:grill) == "TEST PRINT, GRILL, GRILL"
  })
}

test "each way that a request can fail has its exit code" {
  with_kitchen(kitchens.usual, () => {
    expect place("1").exit_code == 3
    _ = start_keeper()
    expect place("1", satay_and_burgers("bar"))
      == CommandResult { exit_code: 1, stderr: "keeper: the kitchen has no station named bar\n" }
    expect keeper("cancel 1")
      == CommandResult { exit_code: 1, stderr: "keeper: there's no order 1\n" }
    expect place("a/b").exit_code == 2 and keeper("cancel a/b").exit_code == 2
    expect keeper("order missing.json").exit_code == 2
  })
}

test "a keeper that can't save stops, and prints nothing that it has no record of" {
  with_kitchen(kitchens.usual, () => {
    process = start_keeper()
    set_disk_fault(:full)
    expect place("1").exit_code == 3 and process.wait_for_exit(5s) == 1
    expect process.stderr().contains("1.json") and titles(:grill) == "TEST PRINT"

    set_disk_fault(:ok)
    _ = start_keeper()
    expect place("1").exit_code == 0
    wait(2s)
    expect titles(:grill) == "TEST PRINT, TEST PRINT, GRILL"
  })
}

test "a ticket waits for a station that has been taken out of kitchen.json" {
  with_kitchen(kitchens.usual, () => {
    for printer in Printer.all { Printers.set_trouble(printer, :jams) }
    first_run = start_keeper()
    _ = place("1", satay_and_burgers("fry"))
    first_run.signal(:term)

    for printer in Printer.all { Printers.set_trouble(printer, none) }
    Layout {
      ..kitchens.usual,
      stations: [("grill", :grill, [:fry, :expo]), ("wok", :fry, [:grill])],
    }.set_up()

    expect start_keeper().stderr().contains("order 1 is for the fry station, which isn't in")
    expect keeper("status").stdout.ends_with("order 1, fry: waiting to print\n")
  })
}

fn saved_file(id: Str) -> Text { "k/saved/open/{id}.json" }

// Kills a keeper that has these orders waiting, and leaves every printer out of paper.
fn leave_waiting(ids: [Str]) {
  for printer in Printer.all { Printers.set_trouble(printer, :runs_out(0)) }
  process = start_keeper()
  for id in ids { expect place(id).exit_code == 0 }
  process.signal(:kill)
}

fn missing_orders(ids: Str) -> Text {
  "ORDERS MAY BE MISSING Ask the server about: {ids}. They may not have printed, or may have been "
    + "canceled."
}

test "the kitchen prints on past damaged orders, and is told of them" {
  with_kitchen(kitchens.narrow_expo, () => {
    leave_waiting(["51", "52", "53", "100"])
    whole = read_file_bytes(saved_file("52")) else panic("the order was saved")
    half = whole[..whole.size / 2]
    write_file(saved_file("52"), half)
    write_file(saved_file("100"), "")
    for printer in [Printer.grill, :fry] { Printers.set_trouble(printer, none) }
    process = start_keeper()
    wait(2s)
    expect process.exit_code() is none
    expect titles(:grill) == "TEST PRINT, ORDERS MAY BE MISSING, GRILL, GRILL"
    expect texts(:grill)[1] == missing_orders("100, 52")
    expect texts(:grill)[2].contains("Order 51,") and texts(:grill)[3].contains("Order 53,")
    expect texts(:fry)[1..] == [missing_orders("100, 52")]
    expect keeper("status").stdout.ends_with("\norder 100 is damaged\norder 52 is damaged\n")
    for id in ["52", "100"] {
      message = "the saved file of order {id} is damaged\n"
      refusal = CommandResult { exit_code: 1, stderr: "keeper: {message}" }
      expect process.stderr().count(message) == 1
      expect [place(id), keeper("cancel {id}"), keeper("status {id}")].all(each => each == refusal)
    }

    Printers.set_trouble(:expo, none)
    wait(5s)
    expect texts(:expo)[1..] == [missing_orders("100, 52")]
    expect read_file_bytes(saved_file("52")) is some(left) and left == half
    expect read_file_bytes(saved_file("100")) is some(left) and left.is_empty()

    remove_file(saved_file("52"))
    expect keeper("status").stdout.ends_with("prints at expo\norder 100 is damaged\n")
    expect place("52") == CommandResult { stdout: "order 52 is accepted\n" }
    wait(2s)
    expect texts(:grill)[4..] is [ticket]
      and ticket.starts_with(
        "POSSIBLE REPEAT Check first. Sent before to: grill, fry, expo GRILL Order 52,"
      )
    expect keeper("status").stdout.ends_with("prints at expo\norder 100 is damaged\n")
  })
}

test "a printer that fails as it names the damaged orders starts again, and names them only once" {
  with_kitchen(kitchens.usual, () => {
    leave_waiting(["51", "52"])
    write_file(saved_file("52"), "")
    Printers.set_trouble(:grill, none)
    _ = start_command("-k k run")
    while not titles(:grill).contains("MISSING") { _ = tasks.sleep(1ms) }
    for trouble in [each(Trouble.runs_out(0), :switched_off), :jams] {
      Printers.set_trouble(:grill, trouble)
      wait(10s)
      Printers.set_trouble(:grill, none)
      wait(10s)
    }

    // The fryer is still out of paper, so its notice follows each test print that the grill passes.
    expect titles(:grill)
      == "TEST PRINT, ORDERS MAY BE MISSING, "
        + "TEST PRINT, ORDERS MAY BE MISSING, FRY TICKETS NOW PRINT HERE, GRILL, "
        + "TEST PRINT, FRY TICKETS NOW PRINT HERE"
    expect not papers_at(:grill)[1].is_whole and texts(:grill)[3] == missing_orders("52")
  })
}

test "a damaged order doesn't hide a mistake in kitchen.json" {
  with_kitchen(kitchens.usual, () => {
    Layout { printers: [(:grill, 15)], stations: [("grill", :grill, [])] }.set_up()
    write_file(saved_file("52"), `{"number":1,`)
    expect_failure(keeper("run"), 2, "columns")
  })
}

fn clear_out_finished_orders() {
  main_host().run_function(() => io.remove_tree("k/saved/closed") catch e { panic("{e}") })
}

test "the finished orders can be cleared out while the keeper runs" {
  with_kitchen(kitchens.narrow_expo, () => {
    process = start_keeper()
    _ = place("70")
    wait(2s)
    clear_out_finished_orders()
    for id in ["71", "72"] {
      expect place(id).exit_code == 0
      wait(2s)
      expect process.exit_code() is none
    }

    expect titles(:grill) == "TEST PRINT, GRILL, GRILL, GRILL"
    expect keeper("status 71").stdout == "order 71, grill: printed at grill\n"
    expect keeper("status 70").exit_code == 1
  })
}

test "a keeper that can't make the folder for finished orders stops, and won't start" {
  with_kitchen(kitchens.usual, () => {
    for printer in Printer.all { Printers.set_trouble(printer, :jams) }
    process = start_keeper()
    _ = place("71")
    clear_out_finished_orders()
    write_file("k/saved/closed", "a file, where the folder should be\n")
    Printers.set_trouble(:grill, none)
    expect process.wait_for_exit(10s) == 1
    expect_failure(keeper("run"), 1, "closed")
  })
}

// Only order 52's Steak prints. Then its file is found damaged, and is removed.
fn lose_52() -> HostProcess {
  run_out_of_paper([:fry])
  var process = start_keeper()
  _ = place("52", [steak, fries])
  wait(2s)
  process.signal(:kill)
  whole = read_file_bytes(saved_file("52")) else panic("the order was saved")
  write_file(saved_file("52"), whole[..50])
  process = start_keeper()
  remove_file(saved_file("52"))
  process.signal(:kill)
  start_keeper()
}

test "a damaged order that's sent again is marked at every station" {
  with_kitchen(kitchens.one_neighbor, () => {
    _ = lose_52()
    expect place("52", [steak, fries]) == CommandResult { stdout: "order 52 is accepted\n" }
    wait(2s)
    expect slips(:grill).last()
      == "{from_grill}, fry\nGRILL\nOrder 52, table 7\n1 x Steak\n-- END --"
    refill(:fry)
    expect texts(:fry)[1..] == [
      "POSSIBLE REPEAT Check first. Sent before to: fry "
        + "FRY Order 52, table 7 Mon 1 Mar 09:00 1 x Fries -- END --",
    ]
  })
}

test "a damaged order can be canceled once it's sent again, wherever it may have printed" {
  with_kitchen(kitchens.one_neighbor, () => {
    _ = lose_52()
    expect keeper("cancel 52") == CommandResult {
      exit_code: 1,
      stderr: "keeper: order 52 was damaged: send it again, then cancel it\n",
    }

    run_out_of_paper([:grill])
    printed = Printers.papers_so_far().size
    expect place("52", [steak, fries]).exit_code == 0
      and keeper("cancel 52").stdout == "order 52 is canceled\n"
    for printer in [Printer.grill, :fry] { refill(printer) }
    cancellation = "CANCEL GRILL\nOrder 52, table 7\n1 x Steak\n-- DO NOT MAKE --"
    expect slips(:grill).last() == cancellation
    expect slips(:fry)[1..] == [
      "POSSIBLE REPEAT\nCheck first. Sent before to:\ngrill\n{cancellation}",
      "CANCEL FRY\nOrder 52, table 7\n1 x Fries\n-- DO NOT MAKE --",
    ]

    expect Printers.papers_so_far()[printed..].all(each => not each.text().contains("-- END --"))
    expect unfinished().is_empty()
  })
}

test "a damaged order that's sent again is marked through a kill, a power cut or a failing disk" {
  set_time_limit(120s)
  with_kitchen(kitchens.one_neighbor, () => {
    process = lose_52()
    is_accepted = simulate(() => place("52", [steak, fries]).exit_code == 0)
    if process.exit_code() is not none { _ = start_keeper() }
    if not is_accepted { expect place("52", [steak, fries]).exit_code == 0 }
    wait(30s)
    steaks = texts(:grill).filter(text => text.contains("Steak"))
    expect steaks.size > 1 and steaks[1..].all(text => text.starts_with("POSSIBLE REPEAT"))
  })
}

test "a damaged order is only refused by a running keeper" {
  with_kitchen(kitchens.usual, () => {
    write_file(saved_file("52"), `{"order": {"id": "52"`)
    expect_failure(keeper("cancel 52"), 3, "answer")
  })
}
