import system { Disks, FakeDisk }
import ./order { Change, Dish, Order }

with Fs, Disk, Disks, FileInfo, FileControl = FakeDisk.new()

fn burger(id: Name, turn: Size) -> Tracked {
  Tracked.new(Order { id, dishes: [Dish { name: "Burger", station: "grill" }] }, turn, "12:30")
}

test "open orders come back in the order that they arrived" {
  orders = [burger("9", 0), burger("10", 1), burger("2", 2)]
  for tracked in orders { open("saved").save(tracked) }
  expect open("saved").open_orders() == OpenOrders { whole: orders, damaged: [] }
}

test "a closed order can be found, and reopened" {
  store = open("saved")
  var tracked = burger("1", 0)
  store.save(tracked)
  store.close("1")
  expect store.open_orders() == OpenOrders { whole: [], damaged: [] }
  expect store.find_or_leave_tombstone("1") == tracked
    and store.find_or_leave_tombstone("2") is none

  tracked.cancel()
  store.save(tracked)
  store.close("1")
  expect store.find_or_leave_tombstone("1") == tracked
}

test "a damaged order isn't taken for a missing one" {
  store = open("saved")
  for part in ["closed", "open"] {
    io.save("saved/{part}/1.json", `{"number":`)
    expect store.find_or_leave_tombstone("1") fails Damaged { id: "1" }
  }

  expect store.open_orders() == OpenOrders { whole: [], damaged: ["1"] }
}

test "the companion file that a Mac leaves beside an order isn't taken for a damaged one" {
  store = open("saved")
  store.save(burger("1", 0))
  io.save("saved/open/._1.json", [0, 5, 0x16, 7])
  expect store.open_orders() == OpenOrders { whole: [burger("1", 0)], damaged: [] }
}

table Affix | text: Str {
  nothing   | ""
  dot       | "."
  companion | "._"
  spaced    | " copy"
  tilde     | "~"
  hash      | "#"
  json      | ".json"
}

test "only a file that the keeper could have named is read as an order" (
  before: Affix,
  middle: Affix,
  after: Affix,
) {
  store = open("saved")
  io.save("saved/open/{before.text}1{middle.text}.json{after.text}", "stray")
  store.save(burger("1", 0))
  expect store.open_orders() == OpenOrders { whole: [burger("1", 0)], damaged: [] }
}

test "a file that's cut or garbled anywhere is damaged, unless the keeper could have written it" {
  store = open("saved")
  dish = Dish { name: "Satay", station: "grill", allergy: "peanuts", notes: ["mild"] }
  var tracked = Tracked.new(Order { id: "1", table: "7", dishes: [dish] }, 0, "12:30")
  _ = tracked.send("grill", :original, "grill")
  whole = json.encode(tracked).into_bytes()
  for at in 0..whole.size {
    for ending in [List<u8>(), concat(["x", whole[at + 1..]]), [u8(0xff)] + whole[at + 1..]] {
      contents = whole[..at] + ending
      io.save("saved/open/1.json", contents)
      found = store.find_or_leave_tombstone("1") catch Damaged(_) { continue }
      expect found is some(record) and json.encode(record).bytes == contents
    }
  }
}

test "an order is put away even if the folder goes again as soon as it's made" {
  store = open("saved")
  store.save(burger("1", 0))
  for _ in 0..3 { Fs.rename.answer_next(:failed(:missing)) }
  store.close("1")
  expect store.open_ids().is_empty() and store.find_or_leave_tombstone("1") == burger("1", 0)
  expect store.close("1") fails io.Error { reason: :missing, .. }
}

// These records are as the releases of the time wrote them.
const record_from_before_changes = `{"number":1,"time":"Thu 7 Jan 14:45","order":{"id":"42",`
  + `"dishes":[{"name":"Steak","station":"grill","quantity":1,"notes":[]}]},"tickets":{"grill":`
  + `{"sent_to":["grill"],"printed_at":"grill","is_canceled":false,"cancellation_sent_to":[],`
  + `"cancellation_printed_at":[],"cook_was_told":false}}}`

test "an order that was saved before there were changes reads as it did" {
  placed = Order { id: "42", dishes: [Dish { name: "Steak", station: "grill" }] }
  var tracked = Tracked.new(placed, 1, "Thu 7 Jan 14:45")
  _ = tracked.send("grill", :original, "grill")
  tracked.confirm("grill", :original, "grill", true)
  is_canceled = each(false, true)
  if is_canceled { tracked.cancel() }

  store = open("saved")
  io.save(
    "saved/closed/42.json",
    record_from_before_changes.replace(`canceled":false`, "canceled\":{is_canceled}"),
  )

  expect store.find_or_leave_tombstone("42") == tracked
}

const record_from_before_reprints = `{"number":1,"time":"Thu 7 Jan 15:45","order":{"id":"42",`
  + `"dishes":[{"name":"Steak","station":"grill","quantity":2,"notes":[]}]},"tickets":{"grill":`
  + `{"original":"as_ordered","sent_to":["grill"],"printed_at":"grill","amendments":[{"effect":`
  + `"void","stamp":{"change":1,"turn":1,"time":"Thu 7 Jan 15:45"},"items":[{"recipe":{"name":`
  + `"Steak","station":"grill","notes":[]},"quantity":"1"}],"sent_to":["grill"],"printed_at":`
  + `["grill"],"cook_was_told":true}],"is_canceled":false,"cancellation_sent_to":[],`
  + `"cancellation_printed_at":[],"cook_was_told":false}},"last_change":{"id":"42","change":1,`
  + `"dishes":[{"name":"Steak","station":"grill","quantity":1,"notes":[]}]}}`

test "an order that was saved before there were reprints reads as it did" {
  steak = Dish { name: "Steak", station: "grill" }
  placed = Order { id: "42", dishes: [Dish { ..steak, quantity: 2 }] }
  var tracked = Tracked.new(placed, 0, "Thu 7 Jan 15:45")
  _ = tracked.send("grill", :original, "grill")
  tracked.confirm("grill", :original, "grill", true)
  tracked.change(Change { id: "42", change: 1, dishes: [steak] }, 1, "Thu 7 Jan 15:45")
  _ = tracked.send("grill", :amendment(0), "grill")
  tracked.confirm("grill", :amendment(0), "grill", true)

  store = open("saved")
  io.save("saved/closed/42.json", record_from_before_reprints)
  expect store.find_or_leave_tombstone("42") == tracked and tracked.is_settled()
}

test "a copy that an older keeper left waiting lists the order as it stands" {
  store = open("saved")
  io.save(
    "saved/open/42.json",
    record_from_before_reprints.replace(`"amendments"`, `"copy_turn":2,"amendments"`),
  )

  var tracked = store.find_or_leave_tombstone("42") else panic("the order was saved")
  expect tracked.send("grill", :reprint, "grill") is :ticket(chit)
    and chit.change == 1
    and chit.dishes.map(dish => dish.quantity) == [1]
  tracked.confirm("grill", :reprint, "grill", true)
  expect tracked.is_settled()
}

const record_with_waiting_copy = `{"number":2,"time":"Thu 7 Jan 19:45","order":{"id":"42",`
  + `"dishes":[{"name":"Steak","station":"grill","quantity":1,"notes":[]}]},`
  + `"tickets":{"grill":{"original":"as_ordered","sent_to":["grill"],"printed_at":"grill",`
  + `"copy_turn":2,"copy_snapshot":{"change":1,"items":[{"recipe":{"name":"Steak",`
  + `"station":"grill","notes":[]},"quantity":"1"}],"place":0},"copies_sent_to":{"fry":0},`
  + `"copies_printed_at":[],"amendments":[],"is_canceled":false,"cancellation_sent_to":[],`
  + `"cancellation_printed_at":[],"cook_was_told":false}},"last_change":{"id":"42","change":2,`
  + `"dishes":[{"name":"Steak","station":"grill","quantity":1,"notes":[]}]}}`

test "an order with a waiting copy is saved and read in the form that it always had" {
  dishes: List<Dish> = [Dish { name: "Steak", station: "grill" }]
  var tracked = Tracked.new(Order { id: "42", dishes }, 0, "Thu 7 Jan 19:45")
  _ = tracked.send("grill", :original, "grill")
  tracked.confirm("grill", :original, "grill", true)
  tracked.change(Change { id: "42", change: 1, dishes }, 1, "Thu 7 Jan 19:45")
  tracked.reprint("grill", 2)
  _ = tracked.send("grill", :reprint, "fry")
  tracked.change(Change { id: "42", change: 2, dishes }, 3, "Thu 7 Jan 19:45")

  store = open("saved")
  store.save(tracked)
  expect io.read_text("saved/open/42.json") == record_with_waiting_copy
  expect store.find_or_leave_tombstone("42") == tracked
}

test "damage is on record through a power cut as soon as it's reported, and isn't reported before" {
  part = each("open", "closed")
  store = open("saved")
  io.save("saved/{part}/1.json", "")
  io.save("saved/damaged", "a file, where the folder should be")
  expect store.find_or_leave_tombstone("1") fails io.Error { .. }
  if part == "open" { expect store.open_orders() fails io.Error { .. } }

  io.remove("saved/damaged")
  if part == "open" {
    expect store.open_orders().damaged == ["1"]
  } else {
    expect store.find_or_leave_tombstone("1") fails Damaged { id: "1" }
  }

  Disk.restart(each(0..9))
  expect store.has_tombstone("1") and not store.has_tombstone("2")
}
