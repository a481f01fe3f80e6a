// Orders whose saved files are damaged, and what happens when they're sent again.
import tasks
import server/scenarios {
  CommandResult, HostProcess, read_file_bytes, remove_file, start_command, wait, write_file,
}
import ../fake_printers { Printer, Printers, Trouble }
import ../main { with_kitchen }
import ./helpers {
  expect_failure, from_grill, keeper, papers_at, refill, run_out_of_paper, slips, start_keeper,
  texts, titles, unfinished,
}
import ./kitchens { Layout }
import ./till { change, fries, place, steak }

with scenarios, Printers = fake_printers.room()

fn saved_file(id: Str) -> Text { "k/saved/open/{id}.json" }

// Kills a keeper that has these orders waiting, and leaves every printer out of paper.
fn leave_waiting(ids: [Str]) {
  for printer in Printer.all { Printers.set_trouble(printer, :runs_out(0)) }
  process = start_keeper()
  for id in ids { expect place(id).exit_code == 0 }
  process.signal(:kill)
}

fn missing_orders(ids: Str) -> Text {
  "ORDERS MAY BE MISSING Ask the server about: {ids}. They may not have printed, or may have been "
    + "canceled."
}

test "the kitchen prints on past damaged orders, and is told of them" {
  with_kitchen(kitchens.narrow_expo, () => {
    leave_waiting(["51", "52", "53", "100"])
    whole = read_file_bytes(saved_file("52")) else panic("the order was saved")
    half = whole[..whole.size / 2]
    write_file(saved_file("52"), half)
    write_file(saved_file("100"), "")
    for printer in [Printer.grill, :fry] { Printers.set_trouble(printer, none) }
    process = start_keeper()
    wait(2s)
    expect process.exit_code() is none
    expect titles(:grill) == "TEST PRINT, ORDERS MAY BE MISSING, GRILL, GRILL"
    expect texts(:grill)[1] == missing_orders("100, 52")
    expect texts(:grill)[2].contains("Order 51,") and texts(:grill)[3].contains("Order 53,")
    expect texts(:fry)[1..] == [missing_orders("100, 52")]
    expect keeper("status").stdout.ends_with("\norder 100 is damaged\norder 52 is damaged\n")
    for id in ["52", "100"] {
      message = "the saved file of order {id} is damaged\n"
      refusal = CommandResult { exit_code: 1, stderr: "keeper: {message}" }
      expect process.stderr().count(message) == 1
      expect [place(id), keeper("cancel {id}"), keeper("status {id}")].all(each => each == refusal)
    }

    Printers.set_trouble(:expo, none)
    wait(5s)
    expect texts(:expo)[1..] == [missing_orders("100, 52")]
    expect read_file_bytes(saved_file("52")) is some(left) and left == half
    expect read_file_bytes(saved_file("100")) is some(left) and left.is_empty()

    remove_file(saved_file("52"))
    expect keeper("status").stdout.ends_with("prints at expo\norder 100 is damaged\n")
    expect place("52") == CommandResult { stdout: "order 52 is accepted\n" }
    wait(2s)
    expect texts(:grill)[4..] is [ticket]
      and ticket.starts_with(
        "POSSIBLE REPEAT Check first. Sent before to: grill, fry, expo GRILL Order 52,"
      )
    expect keeper("status").stdout.ends_with("prints at expo\norder 100 is damaged\n")
  })
}

test "a printer that fails as it names the damaged orders starts again, and names them only once" {
  with_kitchen(kitchens.usual, () => {
    leave_waiting(["51", "52"])
    write_file(saved_file("52"), "")
    Printers.set_trouble(:grill, none)
    _ = start_command("-k k run")
    while not titles(:grill).contains("MISSING") { _ = tasks.sleep(1ms) }
    for trouble in [each(Trouble.runs_out(0), :switched_off), :jams] {
      Printers.set_trouble(:grill, trouble)
      wait(10s)
      Printers.set_trouble(:grill, none)
      wait(10s)
    }

    // The fryer is still out of paper, so its notice follows each test print that the grill passes.
    expect titles(:grill)
      == "TEST PRINT, ORDERS MAY BE MISSING, "
        + "TEST PRINT, ORDERS MAY BE MISSING, FRY TICKETS NOW PRINT HERE, GRILL, "
        + "TEST PRINT, FRY TICKETS NOW PRINT HERE"
    expect not papers_at(:grill)[1].is_whole and texts(:grill)[3] == missing_orders("52")
  })
}

test "a damaged order doesn't hide a mistake in kitchen.json" {
  with_kitchen(kitchens.usual, () => {
    Layout { ..kitchens.grill_only, printers: [(:grill, 15)] }.set_up()
    write_file(saved_file("52"), `{"number":1,`)
    expect_failure(keeper("run"), 2, "columns")
  })
}

test "a keeper that can't put damage on record won't start" {
  with_kitchen(kitchens.grill_only, () => {
    write_file(saved_file("52"), `{"number":1,`)
    write_file("k/saved/damaged", "a file, where the folder should be\n")
    expect_failure(keeper("run"), 1, "damaged")
  })
}

test "a damaged order is only refused by a running keeper" {
  with_kitchen(kitchens.usual, () => {
    write_file(saved_file("52"), `{"order": {"id": "52"`)
    expect_failure(keeper("cancel 52"), 3, "answer")
  })
}

// Only the order's Steak prints. Then its file is found damaged, and is removed.
fn lose(id: Str) -> HostProcess {
  run_out_of_paper([:fry])
  var process = start_keeper()
  _ = place(id, [steak, fries])
  wait(2s)
  process.signal(:kill)
  whole = read_file_bytes(saved_file(id)) else panic("the order was saved")
  write_file(saved_file(id), whole[..50])
  process = start_keeper()
  remove_file(saved_file(id))
  process
}

fn lose_and_restart(id: Str) -> HostProcess {
  lose(id).signal(:kill)
  start_keeper()
}

test "once a damaged file is removed, there's no such order until it's sent again" {
  with_kitchen(kitchens.two_printers, () => {
    _ = lose("41")
    for result in [change("41", 1, [steak]), keeper("reprint 41 grill"), keeper("status 41")] {
      expect result == CommandResult { exit_code: 1, stderr: "keeper: there's no order 41\n" }
    }

    expect unfinished().is_empty() and place("41", [steak, fries]).exit_code == 0
    wait(2s)
    expect keeper("status 41").stdout == """
      order 41, grill: printed at grill; may have printed at fry
      order 41, fry: may have printed at fry; waiting to print

      """
  })
}

test "a damaged order that's sent again is marked at every station" {
  with_kitchen(kitchens.one_neighbor, () => {
    _ = lose_and_restart("52")
    expect place("52", [steak, fries]) == CommandResult { stdout: "order 52 is accepted\n" }
    wait(2s)
    expect slips(:grill).last()
      == "{from_grill}, fry\nGRILL\nOrder 52, table 7\n1 x Steak\n-- END --"
    refill(:fry)
    expect texts(:fry)[1..] == [
      "POSSIBLE REPEAT Check first. Sent before to: fry "
        + "FRY Order 52, table 7 Mon 1 Mar 09:00 1 x Fries -- END --",
    ]
  })
}

test "a damaged order can be canceled once it's sent again, wherever it may have printed" {
  with_kitchen(kitchens.one_neighbor, () => {
    _ = lose_and_restart("52")
    expect keeper("cancel 52") == CommandResult {
      exit_code: 1,
      stderr: "keeper: order 52 was damaged: send it again, then cancel it\n",
    }

    run_out_of_paper([:grill])
    printed = Printers.papers_so_far().size
    expect place("52", [steak, fries]).exit_code == 0
      and keeper("cancel 52").stdout == "order 52 is canceled\n"
    for printer in [Printer.grill, :fry] { refill(printer) }
    cancellation = "CANCEL GRILL\nOrder 52, table 7\n1 x Steak\n-- DO NOT MAKE --"
    expect slips(:grill).last() == cancellation
    expect slips(:fry)[1..] == [
      "POSSIBLE REPEAT\nCheck first. Sent before to:\ngrill\n{cancellation}",
      "CANCEL FRY\nOrder 52, table 7\n1 x Fries\n-- DO NOT MAKE --",
    ]

    expect Printers.papers_so_far()[printed..].all(each => not each.text().contains("-- END --"))
    expect unfinished().is_empty()
  })
}

test "a damaged order that's sent again is marked through a kill, a power cut or a failing disk" {
  set_time_limit(120s)
  with_kitchen(kitchens.one_neighbor, () => {
    process = lose_and_restart("52")
    is_accepted = simulate(() => place("52", [steak, fries]).exit_code == 0)
    if process.exit_code() is not none { _ = start_keeper() }
    if not is_accepted { expect place("52", [steak, fries]).exit_code == 0 }
    wait(30s)
    steaks = texts(:grill).filter(text => text.contains("Steak"))
    expect steaks.size > 1 and steaks[1..].all(text => text.starts_with("POSSIBLE REPEAT"))
  })
}
