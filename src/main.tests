// These tests run the real main on a simulated machine, with the printers in fake_printers.tests.
import server/scenarios { CommandResult, HostProcess, run_command, start_command, wait, write_file }
import ./fake_printers { Printer, Printers }

with scenarios, Printers = fake_printers.room()

const kitchen_json = """
  \{
    "printers": \{
      "grill": \{"address": "127.0.0.1:9101", "columns": 42},
      "fry": \{"address": "127.0.0.1:9102", "columns": 24},
      "expo": \{"address": "127.0.0.1:9103", "columns": 32}
    },
    "stations": \{
      "grill": \{"printer": "grill", "neighbors": ["fry", "expo"]},
      "fry": \{"printer": "fry", "neighbors": ["grill"]}
    }
  }
  """

fn with_kitchen(story: fn()) {
  files: [(Str, [u8])] = [("k/kitchen.json", kitchen_json)]
  scenarios.run(main, autostart: false, files: files, beside: fake_printers.serve, story)
}

fn start_keeper() -> HostProcess {
  process = start_command("-k k run")
  wait(2s)
  process
}

fn keeper(arguments: Str) -> CommandResult { run_command("-k k {arguments}") }

// The first row of each paper that a printer has printed.
fn titles(printer: Printer) -> Text {
  papers = Printers.papers_so_far().filter(each => each.printer == printer)
  papers.map(each => each.rows[0]).join(", ")
}

test "each printer is tested once, and keeps its connection" {
  with_kitchen(() => {
    _ = start_keeper()
    wait(1m)
    for printer in Printer.all {
      expect titles(printer) == "TEST PRINT" and Printers.connections(printer) == 1
    }
  })
}

test "a printer that fails while it's idle is noticed, and tested when it's mended" {
  with_kitchen(() => {
    _ = start_keeper()
    Printers.set_trouble(:fry, each(:runs_out(0), :jams, :cover_opens, :unplugged, :switched_off))
    wait(10s)
    expect titles(:grill) == "TEST PRINT, FRY TICKETS NOW PRINT HERE"

    Printers.set_trouble(:fry, none)
    wait(10s)
    expect titles(:fry) == "TEST PRINT, TEST PRINT"
    expect titles(:grill) == "TEST PRINT, FRY TICKETS NOW PRINT HERE, FRY TICKETS HAVE LEFT"
  })
}

test "a printer that says it's fine but fails its tests isn't used, and wastes little paper" {
  with_kitchen(() => {
    Printers.set_trouble(:fry, :never_confirms)
    process = start_keeper()
    wait(5m)
    expect titles(:grill) == "TEST PRINT, FRY TICKETS NOW PRINT HERE"
    expect titles(:fry).count("TEST PRINT") <= 9
    expect process.stderr().count("the fry printer didn't confirm a print") == 1
  })
}

test "low paper is logged once, and the printer stays in use" {
  with_kitchen(() => {
    process = start_keeper()
    Printers.set_trouble(:fry, :runs_out(200))
    wait(10s)
    expect process.stderr().count("the fry printer is low on paper") == 1
    expect titles(:grill) == "TEST PRINT"
  })
}

test "a second keeper refuses to start" {
  with_kitchen(() => {
    _ = start_keeper()
    expect keeper("run") == CommandResult {
      exit_code: 1,
      stderr: "keeper: another keeper is running in this kitchen\n",
    }
  })
}

table Mistake     | right: Str         | wrong: Str          | message: Str {
  unknown_printer | `"fry", "expo"`    | `"fry", "bar"`      | "isn't listed: bar"
  misspelled      | `"neighbors": ["g` | `"neighbours": ["g` | "neighbours"
  no_port         | ":9102"            | ""                  | "isn't HOST:PORT"
  same_address    | ":9102"            | ":9101"             | "the same address"
  too_narrow      | "24"               | "4"                 | "columns"
}

test "a mistake in kitchen.json is named" {
  mistake = each(Mistake.all)
  with_kitchen(() => {
    write_file("k/kitchen.json", kitchen_json.replace(mistake.right, mistake.wrong))
    result = keeper("run")
    expect result.exit_code == 2 and result.stderr.contains(mistake.message)
  })
}
