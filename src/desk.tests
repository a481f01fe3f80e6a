import io
import system { Disks, FakeDisk, FakeLog }
import ./order { Dish }
import ./routes { Station }

with Fs, Disk, Disks, FileInfo, FileControl = FakeDisk.new(), Log = FakeLog.new()

// Each call is a new run of the keeper, on the same disk.
fn start() -> Desk {
  stations = Map<Name, Station>.of_pairs([("grill", Station { printer: "grill" })])
  var desk = open(store.open("saved"), Routes.new(stations))
  desk.pass_test("grill")
  desk
}

fn one(name: Str, station: Name = "grill") -> Order {
  Order { id: "1", dishes: [Dish { name, station }] }
}

fn Desk.print_next(edit self) -> Slip? {
  slip = try @next_slip("grill")
  @confirm("grill")
  slip
}

test "an order that's sent twice prints once, even after a restart" {
  var desk = start()
  expect desk.place(one("Burger"), "12:30") == :done("order 1 is accepted")
  expect desk.place(one("Burger"), "12:31") == :done("order 1 was already accepted")
  expect desk.print_next() is some(:ticket(_))

  desk = start()
  expect desk.place(one("Burger"), "12:32") == :done("order 1 was already accepted")
  expect desk.print_next() is none
}

test "orders and cancellations that make no sense are refused" {
  var desk = start()
  expect desk.cancel("1") == :refused("there's no order 1")
  expect desk.place(one("Tart", "pastry"), "12:30")
    == :refused("the kitchen has no station named pastry")

  _ = desk.place(one("Burger"), "12:30")
  expect desk.place(one("Steak"), "12:30") == :refused("a different order already has the id 1")
  _ = desk.cancel("1")
  expect desk.place(one("Burger"), "12:30") == :refused("order 1 has been canceled")
  expect desk.print_next() is none
}

test "a ticket that was printing when the power failed is a possible repeat" {
  var desk = start()
  _ = desk.place(one("Burger"), "12:30")
  expect desk.next_slip("grill") is some(:ticket(first)) and first.sent_before.is_empty()
  Disk.restart(each(0..4))

  desk = start()
  expect desk.print_next() is some(:ticket(second)) and second.sent_before == ["grill"]
}

test "a closed order is reopened to cancel it, once" {
  var desk = start()
  _ = desk.place(one("Burger"), "12:30")
  _ = desk.print_next()
  expect desk.cancel("1") == :done("order 1 is canceled")

  desk = start()
  expect desk.print_next() is some(:cancellation(_))
  expect desk.cancel("1") == :done("order 1 was already canceled") and desk.print_next() is none
}

test "a damaged record only holds up its own order" {
  var desk = start()
  io.save("saved/closed/1.json", "")
  expect desk.place(one("Burger"), "12:30") is :refused(_) and desk.cancel("1") is :refused(_)
  expect desk.place(Order { ..one("Burger"), id: "2" }, "12:30") is :done(_)
}

test "an order isn't saved over one whose id differs only in case" {
  Fs.ignores_case = true
  var desk = start()
  expect desk.place(Order { ..one("Burger"), id: "a1" }, "12:30") is :done(_)
  _ = desk.place(Order { ..one("Steak"), id: "A1" }, "12:31")

  desk = start()
  expect desk.print_next() is some(:ticket(chit)) and chit.dishes[0].name == "Burger"
}
