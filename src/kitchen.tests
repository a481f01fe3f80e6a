import ./order { Dish, Order, Phrase }
import ./routes { Station }

fn working() -> Kitchen {
  var kitchen = Kitchen.new(
    Routes.new(Map.of_pairs([
      ("grill", Station { printer: "grill", neighbors: ["fry", "expo"] }),
      ("fry", Station { printer: "fry" }),
    ])),
    missing_orders: [],
  )

  for printer in ["grill", "fry", "expo"] { kitchen.pass_test(printer) }
  kitchen
}

fn Kitchen.next_turn(self) -> Size { @orders.map((_, each) => each.last_turn() + 1).max() else 0 }

fn Kitchen.place(edit self, id: Name, station: Name = "grill") {
  @add(Tracked.new(Order { id, dishes: [Dish { name: "Burger", station }] }, @next_turn(), "12:30"))
}

fn Kitchen.change_to(edit self, id: Name, name: Phrase) {
  change = Change {
    id,
    change: @orders[id].next_change(),
    dishes: [Dish { name, station: "grill" }],
  }

  @change(change, @next_turn(), "12:40")
}

fn summary(slip: Slip) -> Text {
  match slip {
    :ticket(chit) => if chit.sent_before.is_empty() { chit.order } else { "{chit.order} again" }
    :cancellation(chit) => "cancel {chit.order}"
    :void(chit) => "void {chit.order}.{chit.change else 0}"
    :add(chit) => "add {chit.order}.{chit.change else 0}"
    :moved_here(station, _) => "{station} here"
    :moved_away(station, printer) => "{station} to {printer}"
    :missing_orders(_) => "missing"
    :test_print(_) => "test"
  }
}

// Prints all that's due at a printer.
fn Kitchen.drain(edit self, printer: Name) -> Text {
  var printed = List<Text>()
  while @start_job(printer) is some((_, slip)) {
    printed.push(summary(slip))
    if @finish_job(printer) is some(id) { _ = @close_if_settled(id) }
  }

  printed.join(", ")
}

test "tickets print once, oldest first, at their own stations" {
  var kitchen = working()
  kitchen.place("9")
  kitchen.place("5", "fry")
  kitchen.place("1")
  expect kitchen.drain("grill") == "9, 1" and kitchen.drain("fry") == "5"
  expect kitchen.drain("expo") == "" and kitchen.orders.is_empty()
}

test "only the ticket that was interrupted is a possible repeat" {
  var kitchen = working()
  for id in ["1", "2"] { kitchen.place(id) }
  _ = kitchen.start_job("grill")
  kitchen.report_fault("grill", :out_of_paper)
  expect kitchen.drain("grill") == "" and kitchen.drain("fry") == "grill here, 1 again, 2"
}

test "a ticket that a neighbor is printing isn't sent to the printer that comes back" {
  var kitchen = working()
  kitchen.report_fault("grill", :jammed)
  expect kitchen.drain("fry") == "grill here"
  for id in ["1", "2"] { kitchen.place(id) }
  _ = kitchen.start_job("fry")
  kitchen.pass_test("grill")
  expect kitchen.drain("grill") == "2"
  expect kitchen.finish_job("fry") == "1" and kitchen.drain("fry") == "grill to grill"
}

test "a cancellation goes first, and waits for a printer that's down" {
  var kitchen = working()
  for id in ["1", "2"] { kitchen.place(id) }
  _ = kitchen.start_job("grill")
  kitchen.cancel("1")
  kitchen.report_fault("grill", :disconnected)
  expect kitchen.drain("fry") == "grill here, cancel 1, 2" and kitchen.orders.has("1")
  kitchen.pass_test("grill")
  expect kitchen.drain("grill") == "cancel 1" and kitchen.orders.is_empty()
}

// Order 1 is put away while the fryer is still printing its copy of the cancellation.
fn settled_while_fry_prints() -> Kitchen {
  var kitchen = working()
  kitchen.place("1")
  _ = kitchen.start_job("grill")
  kitchen.report_fault("grill", :jammed)
  kitchen.cancel("1")
  _ = kitchen.start_job("fry")
  _ = kitchen.finish_job("fry")
  expect kitchen.start_job("fry") is some((_, :cancellation(_)))
  kitchen.pass_test("grill")
  expect kitchen.drain("grill") == "cancel 1" and kitchen.orders.is_empty()
  kitchen
}

test "an order can be settled while a neighbor is still printing its cancellation" {
  var kitchen = settled_while_fry_prints()
  expect kitchen.finish_job("fry") is none
}

test "a cancellation that outlasts its order isn't put down to a new order with the same id" {
  var kitchen = settled_while_fry_prints()
  kitchen.place("1", each("grill", "fry"))
  new_order = kitchen.orders["1"]
  expect kitchen.finish_job("fry") is none and kitchen.orders["1"] == new_order

  kitchen.report_fault("grill", :jammed)
  expect kitchen.start_job("fry") is some((_, :ticket(_)))
  kitchen.cancel("1")
  _ = kitchen.finish_job("fry")
  expect kitchen.drain("fry") == "cancel 1"
}

fn Kitchen.print_one(edit self, printer: Name) {
  _ = @start_job(printer)
  _ = @finish_job(printer)
}

test "a void goes first, an add waits from its change, and an unsent ticket keeps its turn" {
  var kitchen = working()
  for id in ["1", "2", "3"] { kitchen.place(id) }
  kitchen.print_one("grill")
  kitchen.change_to("1", "Steak")
  kitchen.place("4")
  kitchen.change_to("2", "Steak")
  kitchen.change_to("1", "Wings")
  expect kitchen.drain("grill") == "void 1.1, 2, 3, add 1.1, void 1.2, 4, add 1.2"
}

test "a void waits for the ticket that a neighbor is printing, and then goes there too" {
  var kitchen = working()
  kitchen.report_fault("grill", :jammed)
  expect kitchen.drain("fry") == "grill here"
  kitchen.place("1")
  _ = kitchen.start_job("fry")
  kitchen.pass_test("grill")
  kitchen.change_to("1", "Steak")
  expect kitchen.drain("grill") == "" and kitchen.finish_job("fry") == "1"
  expect kitchen.drain("grill") == "void 1.1, add 1.1"
  expect kitchen.drain("fry") == "grill to grill, void 1.1" and kitchen.orders.is_empty()
}

test "an add that a neighbor is printing isn't sent to the printer that comes back" {
  var kitchen = working()
  kitchen.place("1")
  kitchen.print_one("grill")
  kitchen.change_to("1", "Steak")
  kitchen.print_one("grill")
  kitchen.report_fault("grill", :jammed)
  kitchen.print_one("fry")
  expect kitchen.start_job("fry") is some((_, :add(_)))
  kitchen.pass_test("grill")
  expect kitchen.drain("grill") == "" and kitchen.finish_job("fry") == "1"
  expect kitchen.drain("grill") == "" and kitchen.close_if_settled("1")
}

test "a copy that a neighbor is printing isn't sent to the printer that comes back" {
  var kitchen = working()
  kitchen.place("1")
  kitchen.print_one("grill")
  kitchen.reprint("1", "grill", kitchen.next_turn())
  kitchen.report_fault("grill", :jammed)
  kitchen.print_one("fry")
  expect kitchen.start_job("fry") is some((_, slip)) and summary(slip) == "1 again"
  kitchen.pass_test("grill")
  kitchen.reprint("1", "grill", kitchen.next_turn())
  expect kitchen.drain("grill") == "" and kitchen.finish_job("fry") == "1"
  expect kitchen.drain("grill") == "" and kitchen.close_if_settled("1")
}
