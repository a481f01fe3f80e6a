// Scenes run the real main on a simulated machine, with the printers in fake_printers.tests. These
// are about the command line, kitchen.json and the disk. The others are in scenes/, by subject.
import io
import tasks
import server/scenarios { CommandResult, main_host, run_command, set_disk_fault, wait, write_file }
import ./fake_printers { Printer, Printers }
import ./scenes/helpers { expect_failure, from_grill, keeper, slips, start_keeper, titles }
import ./scenes/kitchens { Layout }
import ./scenes/till { place, satay_and_burgers, steak }

with scenarios, Printers = fake_printers.room()

pub fn with_kitchen(layout: Layout, story: fn()) {
  scenarios.run(main, autostart: false, beside: fake_printers.serve, () => {
    layout.set_up()
    story()
  })
}

const help = """
  usage: keeper [options] COMMAND
  Keeps order tickets reaching cooks when kitchen printers fail.
    -k, --kitchen FOLDER  the folder that has kitchen.json (required)
    run                   look after the printers until stopped
    order FILE            print an order, from a JSON file or - for standard input
    change FILE           change an order, from a file that has it as it should now be
    cancel ID             cancel an order
    reprint ID STATION    print a station's ticket for an order again
    status [ID]           show the printers and what's waiting, or what became of one order
    -h, --help

  """

test "the help lists every command" {
  with_kitchen(kitchens.usual, () => {
    expect run_command("--help") == CommandResult { stdout: help }
  })
}

test "each way that a request can fail has its exit code" {
  with_kitchen(kitchens.usual, () => {
    expect place("1").exit_code == 3
    _ = start_keeper()
    expect place("1", satay_and_burgers("bar"))
      == CommandResult { exit_code: 1, stderr: "keeper: the kitchen has no station named bar\n" }
    expect keeper("cancel 1")
      == CommandResult { exit_code: 1, stderr: "keeper: there's no order 1\n" }
    expect place("a/b").exit_code == 2 and keeper("cancel a/b").exit_code == 2
    expect keeper("order missing.json").exit_code == 2
  })
}

test "several tills can send the same orders at once" {
  with_kitchen(kitchens.usual, () => {
    _ = start_keeper()
    results = simulate(only: [], () => tasks.map_index(4, at => place("{at % 2}")))
    expect results.all(each => each.exit_code == 0)
    expect results.count(each => each.stdout.contains("already")) == 2
    wait(5s)
    expect titles(:grill) == "TEST PRINT, GRILL, GRILL"
  })
}

test "a second keeper refuses to start" {
  with_kitchen(kitchens.usual, () => {
    _ = start_keeper()
    expect keeper("run") == CommandResult {
      exit_code: 1,
      stderr: "keeper: another keeper is running in this kitchen\n",
    }
  })
}

const kitchen_json = """
  \{
    "printers": \{
      "grill": \{"address": "127.0.0.1:9101", "columns": 42},
      "fry": \{"address": "127.0.0.1:9102", "columns": 24},
      "expo": \{"address": "127.0.0.1:9103", "columns": 32}
    },
    "stations": \{
      "grill": \{"printer": "grill", "neighbors": ["fry", "expo"]},
      "fry": \{"printer": "fry", "neighbors": ["grill"]}
    }
  }
  """

table Mistake     | right: Str         | wrong: Str          | message: Str {
  unknown_printer | `"fry", "expo"`    | `"fry", "bar"`      | "isn't listed: bar"
  misspelled      | `"neighbors": ["g` | `"neighbours": ["g` | "neighbours"
  no_port         | ":9102"            | ""                  | "isn't HOST:PORT"
  same_address    | ":9102"            | ":9101"             | "the same address"
  too_narrow      | "24"               | "4"                 | "columns"
}

test "a mistake in kitchen.json is named" {
  mistake = each(Mistake.all)
  with_kitchen(kitchens.usual, () => {
    write_file("k/kitchen.json", kitchen_json.replace(mistake.right, mistake.wrong))
    expect_failure(keeper("run"), 2, mistake.message)
  })
}

test "a kitchen needs a station, and paper of at most 96 columns" {
  (layout, message) = each(
    (Layout { ..kitchens.grill_only, stations: [] }, "stations"),
    (Layout { ..kitchens.grill_only, printers: [(:grill, 97)] }, "columns"),
  )

  with_kitchen(layout, () => expect_failure(keeper("run"), 2, message))
}

test "a ticket waits for a station that has been taken out of kitchen.json" {
  with_kitchen(kitchens.usual, () => {
    for printer in Printer.all { Printers.set_trouble(printer, :jams) }
    first_run = start_keeper()
    _ = place("1", satay_and_burgers("fry"))
    first_run.signal(:term)

    for printer in Printer.all { Printers.set_trouble(printer, none) }
    Layout {
      ..kitchens.usual,
      stations: [("grill", :grill, [:fry, :expo]), ("wok", :fry, [:grill])],
    }.set_up()

    expect start_keeper().stderr().contains("order 1 is for the fry station, which isn't in")
    expect keeper("status").stdout.ends_with("order 1, fry: waiting to print\n")
  })
}

test "a cancellation waits for a station that has been renamed, and prints again when it's back" {
  cancellation = "CANCEL GRILL\nOrder 41, table 7\n1 x Steak\n-- DO NOT MAKE --"
  with_kitchen(kitchens.two_printers, () => {
    var process = start_keeper()
    _ = place("41", [steak])
    wait(2s)
    process.signal(:kill)

    renamed = Layout {
      ..kitchens.two_printers,
      stations: [("wok", :grill, [:fry]), ("fry", :fry, [])],
    }

    renamed.set_up()
    process = start_keeper()
    expect keeper("cancel 41") == CommandResult { stdout: "order 41 is canceled\n" }
    wait(2s)
    expect slips(:grill)[3..] == [cancellation]
    expect keeper("status 41").stdout
      == "order 41, grill: printed at grill; cancellation waiting for the station's printer\n"
    process.signal(:kill)

    kitchens.two_printers.set_up()
    _ = start_keeper()
    expect titles(:grill).ends_with("CANCEL GRILL, TEST PRINT, POSSIBLE REPEAT")
    expect slips(:grill)[5..] == ["{from_grill}\n{cancellation}"]
    expect keeper("status 41").stdout == "order 41, grill: printed at grill; canceled\n"
  })
}

test "a keeper that can't save stops, and prints nothing that it has no record of" {
  with_kitchen(kitchens.usual, () => {
    process = start_keeper()
    set_disk_fault(:full)
    expect place("1").exit_code == 3 and process.wait_for_exit(5s) == 1
    expect process.stderr().contains("1.json") and titles(:grill) == "TEST PRINT"

    set_disk_fault(:ok)
    _ = start_keeper()
    expect place("1").exit_code == 0
    wait(2s)
    expect titles(:grill) == "TEST PRINT, TEST PRINT, GRILL"
  })
}

fn clear_out_finished_orders() {
  main_host().run_function(() => io.remove_tree("k/saved/closed") catch e { panic("{e}") })
}

test "the finished orders can be cleared out while the keeper runs" {
  with_kitchen(kitchens.narrow_expo, () => {
    process = start_keeper()
    _ = place("70")
    wait(2s)
    clear_out_finished_orders()
    for id in ["71", "72"] {
      expect place(id).exit_code == 0
      wait(2s)
      expect process.exit_code() is none
    }

    expect titles(:grill) == "TEST PRINT, GRILL, GRILL, GRILL"
    expect keeper("status 71").stdout == "order 71, grill: printed at grill\n"
    expect keeper("status 70").exit_code == 1
  })
}

test "a keeper that can't make the folder for finished orders stops, and won't start" {
  with_kitchen(kitchens.usual, () => {
    for printer in Printer.all { Printers.set_trouble(printer, :jams) }
    process = start_keeper()
    _ = place("71")
    clear_out_finished_orders()
    write_file("k/saved/closed", "a file, where the folder should be\n")
    Printers.set_trouble(:grill, none)
    expect process.wait_for_exit(10s) == 1
    expect_failure(keeper("run"), 1, "closed")
  })
}
