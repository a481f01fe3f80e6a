// Printers that fail and come back, and where their stations' tickets go meanwhile.
import tasks
import server/scenarios { CommandResult, wait }
import ../fake_printers { Printer, Printers }
import ../main { with_kitchen }
import ./helpers { keeper, refill, start_keeper, texts, titles, withdrawal }
import ./kitchens
import ./till { place, satay_and_burgers, steak }

with scenarios, Printers = fake_printers.room()

test "each printer is tested once, and keeps its connection" {
  with_kitchen(kitchens.usual, () => {
    _ = start_keeper()
    wait(1m)
    for printer in Printer.all {
      expect titles(printer) == "TEST PRINT" and Printers.connections(printer) == 1
    }
  })
}

test "a printer that fails while it's idle is noticed, and tested when it's mended" {
  with_kitchen(kitchens.usual, () => {
    _ = start_keeper()
    Printers.set_trouble(:fry, each(:runs_out(0), :jams, :cover_opens, :unplugged, :switched_off))
    wait(10s)
    expect titles(:grill) == "TEST PRINT, FRY TICKETS NOW PRINT HERE"

    Printers.set_trouble(:fry, none)
    wait(10s)
    expect titles(:fry) == "TEST PRINT, TEST PRINT"
    expect titles(:grill) == "TEST PRINT, FRY TICKETS NOW PRINT HERE, FRY TICKETS HAVE LEFT"
  })
}

test "a printer that says it's fine but fails its tests isn't used, and wastes little paper" {
  with_kitchen(kitchens.usual, () => {
    Printers.set_trouble(:fry, :never_confirms)
    process = start_keeper()
    wait(5m)
    expect titles(:grill) == "TEST PRINT, FRY TICKETS NOW PRINT HERE"
    expect titles(:fry).count("TEST PRINT") <= 9
    expect process.stderr().count("the fry printer didn't confirm a print") == 1
  })
}

test "a station waits for its printer's first test, and moves when that isn't confirmed" {
  with_kitchen(kitchens.two_printers, () => {
    Printers.set_trouble(:grill, :never_confirms)
    _ = start_keeper()
    expect place("41", [steak]).exit_code == 0
    wait(3s)
    expect keeper("status").stdout == """
      printer grill is being tested
      printer fry is working
      station grill has no printer
      station fry prints at fry
      order 41, grill: waiting to print

      """

    wait(15s)
    expect texts(:fry)[1..] == [
      "GRILL TICKETS NOW PRINT HERE The grill printer didn't confirm a print.",
      "GRILL Order 41, table 7 Mon 1 Mar 09:00 1 x Steak -- END --",
    ]
  })
}

test "low paper is logged once, and the printer stays in use" {
  with_kitchen(kitchens.usual, () => {
    process = start_keeper()
    Printers.set_trouble(:fry, :runs_out(200))
    wait(10s)
    expect process.stderr().count("the fry printer is low on paper") == 1
    expect titles(:grill) == "TEST PRINT"
  })
}

test "a silent printer doesn't hold up the others" {
  with_kitchen(kitchens.usual, () => {
    _ = start_keeper()
    Printers.set_trouble(:grill, :unplugged)
    _ = place("1")
    _ = place("2", satay_and_burgers("fry"))
    wait(1s)
    expect titles(:fry) == "TEST PRINT, FRY"
  })
}

test "a keeper that's held up in the middle of a poll doesn't blame the printer" {
  with_kitchen(kitchens.usual, () => {
    process = start_keeper()
    polls = Printers.polls(:fry)
    while Printers.polls(:fry) == polls { _ = tasks.sleep(1ms) }
    process.signal(:stop)
    wait(10s)
    process.signal(:cont)
    wait(5s)
    expect titles(:fry) == "TEST PRINT"
  })
}

test "the grill runs out of paper halfway through an order" {
  with_kitchen(kitchens.usual, () => {
    _ = start_keeper()
    Printers.set_trouble(:grill, :runs_out(5))
    expect place("41") == CommandResult { stdout: "order 41 is accepted\n" }
    wait(5s)
    expect Printers.papers_so_far()[3..].map(each => Text(each.rows.join("\n").trim_end())) == [
      """
        GRILL
        Order 41, table 7
        Mon 1 Mar 09:00

        !! 1 x Chicken satay
        """,
      """
        GRILL TICKETS NOW PRINT
        HERE
        The grill printer is out
        of paper.
        """,
      """
        POSSIBLE REPEAT
        Check first. Sent before
        to: grill

        GRILL
        Order 41, table 7
        Mon 1 Mar 09:00

        !! 1 x Chicken satay
           !! ALLERGY: peanuts
           and sesame

        2 x Burger
           - no onion

        -- END --
        """,
    ]

    expect keeper("cancel 41") == CommandResult { stdout: "order 41 is canceled\n" }
    wait(5s)
    expect Printers.papers_so_far().last() is some(told)
      and told.printer == :fry
      and told.text().starts_with("CANCEL GRILL Order 41")

    Printers.set_trouble(:grill, none)
    wait(5s)
    _ = place("42")
    wait(5s)
    expect titles(:grill) == "TEST PRINT, GRILL, TEST PRINT, POSSIBLE REPEAT, GRILL"
    expect Printers.papers_so_far()
      .any(each => each.printer == :grill and each.text().contains("CANCEL GRILL Order 41"))
    expect titles(:fry).ends_with("GRILL TICKETS HAVE LEFT") and titles(:expo) == "TEST PRINT"
  })
}

test "tickets wait while no printer will do, and aren't marked as repeats" {
  with_kitchen(kitchens.usual, () => {
    _ = start_keeper()
    for printer in [Printer.grill, :fry] { Printers.set_trouble(printer, :cover_opens) }
    _ = place("1", satay_and_burgers("fry"))
    wait(1m)
    Printers.set_trouble(:fry, none)
    wait(5s)
    expect titles(:fry) == "TEST PRINT, TEST PRINT, FRY"
  })
}

test "status follows an order through a failure and a cancellation" {
  with_kitchen(kitchens.usual, () => {
    _ = start_keeper()
    Printers.set_trouble(:grill, :runs_out(3))
    Printers.set_trouble(:fry, :jams)
    _ = place("1")
    _ = place("2", satay_and_burgers("fry"))
    wait(5s)
    expect keeper("status 1").stdout
      == "order 1, grill: printed at expo; may have printed at grill\n"

    _ = keeper("cancel 1")
    wait(5s)
    expect keeper("status").stdout == """
      printer grill is out of paper
      printer fry is jammed or has an error
      printer expo is working
      station grill prints at expo
      station fry has no printer
      order 2, fry: waiting to print
      order 1, grill: printed at expo; may have printed at grill; cancellation waiting for grill

      """

    Printers.set_trouble(:grill, none)
    wait(5s)
    expect keeper("status 1").stdout.ends_with("; canceled\n")
    expect keeper("status 2").stdout == "order 2, fry: printed at grill\n"
    expect keeper("status 3").exit_code == 1
  })
}

test "after a restart, an old notice doesn't send the cook to the wrong printer" {
  with_kitchen(kitchens.narrow_expo, () => {
    for printer in [Printer.grill, :fry] { Printers.set_trouble(printer, :runs_out(0)) }
    process = start_keeper()
    expect texts(:expo).last() is some(notice)
      and notice.starts_with("GRILL TICKETS NOW PRINT HERE")
    process.signal(:kill)
    Printers.set_trouble(:fry, none)
    _ = start_keeper()
    wait(5s)
    expect texts(:expo).last() is some(last)
      and last.starts_with("TEST PRINT")
      and last.ends_with(withdrawal)
    expect titles(:fry) == "TEST PRINT, GRILL TICKETS NOW PRINT HERE"
  })
}

test "when two neighbors come back together, the first that's sent the notice keeps the work" {
  with_kitchen(kitchens.wide_expo, () => {
    Printers.set_trouble(:grill, :runs_out(0))
    for printer in [Printer.fry, :expo] { Printers.set_trouble(printer, :switched_off) }
    _ = start_keeper()
    for id in ["1", "2", "3"] { expect place(id, [steak], table: none).exit_code == 0 }
    wait(10s)

    // Expo's test print is shorter, on its wider paper, so the fryer passes during expo's notice.
    for printer in [Printer.fry, :expo] { Printers.set_trouble(printer, none) }
    wait(10s)
    printed = "TEST PRINT, GRILL TICKETS NOW PRINT HERE, GRILL, GRILL, GRILL"
    expect titles(:expo) == printed and titles(:fry) == "TEST PRINT"
    refill(:grill)
    expect titles(:expo) == "{printed}, GRILL TICKETS HAVE LEFT" and titles(:fry) == "TEST PRINT"
  })
}
