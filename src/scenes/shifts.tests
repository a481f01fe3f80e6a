// Whole shifts of orders and faults, each of which paper_rules.tests then checks.
import tasks
import server/scenarios { main_host, wait }
import ../fake_printers { Printer, Printers, Trouble }
import ../main { with_kitchen }
import ./helpers { keeper, start_keeper, titles }
import ./paper_rules {
  Meal, Post, Sale, check_rules, mend_and_catch_up, positions, standing_notice, three_stations,
}
import ./till { change, place }

with scenarios, Printers = fake_printers.room()

type Event =
  | sell(Meal)
  | change(which: u8, Meal)
  | cancel(which: u8)
  | reprint(which: u8, Post)
  | trouble(Printer, Trouble)
  | run_out_soon(Printer, rows: u8)
  | run_out_in_later_piece(Printer, rows: u8)
  | mend(Printer)
  | kill_keeper
  | cut_power

// A slip takes about a third of a second, so the short pauses land in the middle of one.
table Pause | time: Duration {
  instant   | 0ms
  brief     | 150ms
  short     | 700ms
  long      | 5s
}

type Shift = List<(Event, Pause)> where it.size <= 24

fn work_shift(shift: Shift) {
  var process = start_keeper(), sales = List<Sale>()
  for (event, pause) in shift {
    match event {
      :sell(meal) => {
        sales.push(Sale { id: "{sales.size}", meal })
        expect sales[sales.size - 1].place().exit_code == 0
      }
      :change(which, meal) => if not sales.is_empty() {
        edit sale = sales[sales.size - 1 - Int(which) % sales.size]
        changed = Sale { ..sale, meal, changes: sale.changes + 1 }
        expect changed.place().exit_code == if sale.is_canceled { 1 } else { 0 }
        if not sale.is_canceled { sale = changed }
      }
      :cancel(which) => if not sales.is_empty() {
        edit sale = sales[sales.size - 1 - Int(which) % sales.size]
        expect keeper("cancel {sale.id}").exit_code == 0
        sale.is_canceled = true
      }
      :reprint(which, post) => if not sales.is_empty() {
        sales[sales.size - 1 - Int(which) % sales.size].reprint(post)
      }
      :trouble(printer, trouble) => Printers.set_trouble(printer, trouble)
      :run_out_soon(printer, rows) => Printers.set_trouble(printer, :runs_out(rows % 16))
      :run_out_in_later_piece(printer, rows) => {
        Printers.set_trouble(printer, :runs_out(24 + rows % 32))
      }
      :mend(printer) => Printers.set_trouble(printer, none)
      :kill_keeper => {
        process.signal(:kill)
        process = start_keeper()
      }
      :cut_power => {
        main_host().power_loss()
        main_host().start()
        process = start_keeper()
      }
    }

    wait(pause.time)
  }

  check_rules(sales)

  // A printer that lost a notice's confirmation takes this long to fail, and then needs a test.
  wait(15s)
  mend_and_catch_up()

  // Whatever has happened, each printer has its own stations back.
  printed_before = Printers.papers_so_far().size
  expect Sale { id: "last", meal: :mixed }.place().exit_code == 0
  wait(2s)
  papers = Printers.papers_so_far()[printed_before..]
  for post in Post.all {
    expect papers.any(each => each.printer == post.printer and each.rows[0] == post.title)

    // And no notice still sends a cook anywhere else.
    for printer in Printer.all {
      expect standing_notice(post, printer, Printers.papers_so_far()) is none
    }
  }
}

test "the rules hold through any shift" (shift: Shift) {
  set_time_limit(120s)
  with_kitchen(three_stations, () => work_shift(shift))
}

test "the rules hold wherever the paper runs out, on a printer and then on its neighbor" {
  set_time_limit(120s)
  first = each(0..14)
  second = each(u8(2), 7, 12)
  with_kitchen(three_stations, () => work_shift([
    (:trouble(:grill, :runs_out(u8(first))), :instant),
    (:trouble(:fry, :runs_out(second)), :instant),
    (:sell(:grill), :instant),
    (:sell(:grill), :long),
    (:cancel(1), :short),
  ]))
}

test "the rules hold wherever the paper runs out in a later piece of a ticket" {
  set_time_limit(120s)
  first = each(23..=51)  // The grill's ticket has 51 rows.
  endings: List<Shift> = [[], [(:cancel(0), :short)]]
  ending = each(endings)
  with_kitchen(three_stations, () => {
    beginning: Shift = [
      (:trouble(:grill, :runs_out(u8(first))), :instant),
      (:trouble(:fry, :runs_out(30)), :instant),
      (:sell(:banquet), :long),
    ]

    work_shift(beginning + ending)

    expect Printers.papers_so_far().first_where(each => each.rows[0] == "GRILL") is some(cut_short)
      and cut_short.rows.size == first
      and not cut_short.is_whole
  })
}

// A short pause after a banquet is sold, both of its printers are in their second piece.
const mishaps: List<Event> = [
  :trouble(:grill, :jams),
  :trouble(:grill, :unplugged),
  :trouble(:grill, :jams_while_unplugged),
  :trouble(:fry, :switched_off),
  :trouble(:fry, :never_confirms),
  :cancel(0),
  :kill_keeper,
  :cut_power,
]

test "the rules hold when two other things go wrong in a later piece" {
  set_time_limit(120s)
  (first, second) = (each(mishaps), each(mishaps))
  with_kitchen(three_stations, () => {
    work_shift([(:sell(:banquet), :short), (first, :instant), (second, :long)])
  })
}

test "the rules hold when two things go wrong in the middle of a void or an add" {
  set_time_limit(120s)
  (first, second) = (each(mishaps), each(mishaps))
  with_kitchen(three_stations, () => work_shift([
    (:sell(:mixed), :long),
    (:change(0, :banquet), :short),
    (first, :long),
    (:change(0, :fry), :short),
    (second, :instant),
    (:change(0, :grill), :long),
  ]))
}

test "the rules hold wherever the paper runs out in a void or the add after it" {
  set_time_limit(120s)
  rows = each(0..22)
  with_kitchen(three_stations, () => work_shift([
    (:sell(:grill), :long),
    (:trouble(:grill, :runs_out(u8(rows))), :instant),
    (:change(0, :fry), :instant),
    (:change(0, :mixed), :long),
    (:change(0, :grill), :long),
  ]))
}

test "the rules hold when two things go wrong in the middle of a copy or the void after it" {
  set_time_limit(120s)
  (first, second) = (each(mishaps), each(mishaps))
  with_kitchen(three_stations, () => work_shift([
    (:sell(:banquet), :long),
    (:change(0, :mixed), :long),
    (:reprint(0, :salad), :instant),
    (:reprint(0, :grill), :instant),
    (:change(0, :grill), :short),
    (first, :short),
    (second, :instant),
    (:reprint(0, :grill), :long),
  ]))
}

test "the rules hold wherever the paper runs out in a copy or the void after it" {
  set_time_limit(120s)
  rows = each(0..34)
  with_kitchen(three_stations, () => work_shift([
    (:sell(:grill), :long),
    (:change(0, :mixed), :long),
    (:trouble(:grill, :runs_out(u8(rows))), :instant),
    (:reprint(0, :grill), :brief),
    (:change(0, :fry), :long),
  ]))
}

test "the rules hold when a shift ends with a notice still printing" {
  with_kitchen(three_stations, () => work_shift([
    (:trouble(:grill, :never_confirms), :instant),
    (:cut_power, :short),
    (:sell(:fry), :short),
    (:trouble(:grill, :runs_out(1)), :short),
    (:trouble(:grill, :runs_out(1)), :short),
    (:sell(:grill), :short),
    (:mend(:expo), :short),
  ]))
}

test "a printer gets its stations back after it loses a notice's confirmation" {
  with_kitchen(three_stations, () => work_shift([
    (:trouble(:grill, :never_confirms), :instant),
    (:run_out_soon(:fry, 0), :instant),
    (:run_out_soon(:expo, 0), :short),
  ]))
}

// The grill stops just after it's sent a ticket, and is mended once the fryer has printed a copy.
fn stop_grill_before_it_prints(trouble: Trouble) {
  _ = start_keeper()
  _ = tasks.all(
    () => place("1"),
    () => {
      while not Printers.has_slip_waiting(:grill) { _ = tasks.sleep(1ms) }
      Printers.set_trouble(:grill, trouble)
    },
  )

  wait(10s)
  expect titles(:fry) == "TEST PRINT, GRILL TICKETS NOW PRINT, POSSIBLE REPEAT"
  check_rules([Sale { id: "1", meal: :grill }])
}

test "an original doesn't print late at a printer that could be reached" {
  with_kitchen(three_stations, () => {
    stop_grill_before_it_prints(each(:runs_out(0), :jams, :cover_opens))
    expect titles(:grill) == "TEST PRINT, TEST PRINT"
  })
}

test "an original that was stranded prints late, and a test print warns of it" {
  with_kitchen(three_stations, () => {
    stop_grill_before_it_prints(:jams_while_unplugged)
    expect titles(:grill) == "TEST PRINT, GRILL, TEST PRINT"
  })
}

// Stet tries a fault at each step of two orders, and of the first one's cancellation.
fn sell_through_faults(meals: [Meal; 2], rows_left: u8) {
  process = start_keeper()
  Printers.set_trouble(:grill, :runs_out(rows_left))
  sales = [Sale { id: "1", meal: meals[0], is_canceled: true }, Sale { id: "2", meal: meals[1] }]
  (placed, canceled) = simulate(() => {
    results = sales.map(sale => sale.place().exit_code == 0)
    wait(2s)
    was_canceled = keeper("cancel 1").exit_code == 0
    wait(1s)
    (results, was_canceled)
  })

  // The till only tries again if it got no answer.
  if process.exit_code() is not none { _ = start_keeper() }
  for at, sale in sales {
    if not placed[at] and not (at == 0 and canceled) { _ = sale.place() }
  }

  if not canceled { expect keeper("cancel 1").exit_code == 0 }
  check_rules(sales)
}

test "the rules hold whenever the keeper is killed, loses power or can't save" {
  set_time_limit(120s)
  with_kitchen(three_stations, () => sell_through_faults([:grill, :grill], 6))
}

test "the rules hold through kills and disk faults for long orders with several stations" {
  set_time_limit(300s)
  with_kitchen(three_stations, () => sell_through_faults([:mixed, :banquet], 45))
}

test "the rules hold through kills and disk faults as a finished order is changed twice" {
  set_time_limit(300s)
  with_kitchen(three_stations, () => {
    process = start_keeper()
    _ = Sale { id: "1", meal: :grill }.place()
    wait(2s)
    Printers.set_trouble(:grill, :runs_out(6))
    sales = [Sale { id: "1", meal: :fry, changes: 1 }, Sale { id: "1", meal: :mixed, changes: 2 }]
    accepted = simulate(() => {
      var count = 0
      while count < sales.size and sales[count].place().exit_code == 0 { count += 1 }
      wait(3s)
      count
    })

    // The till only tries again if it got no answer.
    if process.exit_code() is not none { _ = start_keeper() }
    for sale in sales[accepted..] { expect sale.place().exit_code == 0 }
    check_rules(sales[1..])
  })
}

test "the rules hold through kills and disk faults as a finished order with a void is reprinted" {
  set_time_limit(300s)
  with_kitchen(three_stations, () => {
    process = start_keeper()
    changed = Sale { id: "1", meal: :grill, changes: 1 }
    for sale in [Sale { id: "1", meal: :mixed }, changed] {
      _ = sale.place()
      wait(2s)
    }

    printed = Printers.papers_so_far().size
    Printers.set_trouble(:grill, :runs_out(6))
    is_accepted = simulate(() => {
      result = keeper("reprint 1 grill")
      wait(3s)
      result.exit_code == 0
    })

    // The cook only asks again if there was no answer.
    if process.exit_code() is not none { _ = start_keeper() }
    if not is_accepted { expect keeper("reprint 1 grill").exit_code == 0 }
    check_rules([Sale { ..changed, reprints: [(:grill, printed, 1)] }])
    expect positions(Printers.papers_so_far()[printed..], "FRY Order").is_empty()
  })
}
