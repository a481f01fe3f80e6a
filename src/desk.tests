import io
import system { Disks, FakeDisk, FakeLog }
import ./desk_helpers { Layout, change_to, order_of, start }
import ./order { Dish, Phrase }
import ./paper
import ./routes { Station }

with Fs, Disk, Disks, FileInfo, FileControl = FakeDisk.new(), Log = FakeLog.new()

fn Desk.print_next(edit self) -> Slip? {
  slip = try @next_slip("grill")
  @confirm("grill")
  slip
}

test "an order that's sent twice prints once, even after a restart" {
  var desk = start()
  expect desk.place(order_of("Burger"), "12:30") == :done("order 1 is accepted")
  expect desk.place(order_of("Burger"), "12:31") == :done("order 1 was already accepted")
  expect desk.print_next() is some(:ticket(_))

  desk = start()
  expect desk.place(order_of("Burger"), "12:32") == :done("order 1 was already accepted")
  expect desk.print_next() is none
}

test "orders and cancellations that make no sense are refused" {
  var desk = start()
  expect desk.cancel("1") == :refused("there's no order 1")
  expect desk.place(order_of("Tart", "pastry"), "12:30")
    == :refused("the kitchen has no station named pastry")

  _ = desk.place(order_of("Burger"), "12:30")
  expect desk.place(order_of("Steak"), "12:30")
    == :refused("a different order already has the id 1")
  _ = desk.cancel("1")
  expect desk.place(order_of("Burger"), "12:30") == :refused("order 1 has been canceled")
  expect desk.print_next() is none
}

test "a ticket that was printing when the power failed is a possible repeat" {
  var desk = start()
  _ = desk.place(order_of("Burger"), "12:30")
  expect desk.next_slip("grill") is some(:ticket(first)) and first.sent_before.is_empty()
  Disk.restart(each(0..4))

  desk = start()
  expect desk.print_next() is some(:ticket(second)) and second.sent_before == ["grill"]
}

test "a closed order is reopened to cancel it, once" {
  var desk = start()
  _ = desk.place(order_of("Burger"), "12:30")
  _ = desk.print_next()
  expect desk.cancel("1") == :done("order 1 is canceled")

  desk = start()
  expect desk.print_next() is some(:cancellation(_))
  expect desk.cancel("1") == :done("order 1 was already canceled") and desk.print_next() is none
}

test "a change that makes no sense is refused, and changes nothing" {
  var desk = start()
  expect desk.change(change_to(1, "Steak"), "12:40") == :refused("there's no order 1")
  _ = desk.place(order_of("Burger"), "12:30")
  _ = desk.change(change_to(1, "Steak"), "12:40")
  expect desk.change(change_to(2, "Wings"), "12:40") == :done("change 2 to order 1 is accepted")
  if each(true, false) { _ = desk.print_next() }

  (files, kitchen) = (copy Fs.files, copy desk.kitchen)
  for (change, reason) in [
    (change_to(1, "Steak"), "order 1 expects change 3"),
    (change_to(2, "Steak"), "order 1 expects change 3"),
    (Change { ..change_to(2, "Wings"), table: "8" }, "order 1 expects change 3"),
    (change_to(4, "Wings"), "order 1 expects change 3"),
    (change_to(Int.max_value(), "Wings"), "order 1 expects change 3"),
    (Change { ..change_to(3, "Wings"), table: "8" }, "a change can't alter order 1's table"),
    (change_to(3, "Tart", "pastry"), "the kitchen has no station named pastry"),
  ] {
    expect desk.change(change, "12:50") == :refused(reason)
    expect Fs.files == files and desk.kitchen.orders == kitchen.orders
  }

  _ = desk.cancel("1")
  expect desk.change(change_to(each(2, 3), "Wings"), "12:50")
    == :refused("order 1 has been canceled")
}

test "an order is still compared with the one that was first sent" {
  var desk = start()
  _ = desk.place(order_of("Burger"), "12:30")
  _ = desk.change(change_to(1, "Steak"), "12:40")
  expect desk.place(order_of("Burger"), "12:50") == :done("order 1 was already accepted")
  expect desk.place(order_of("Steak"), "12:50")
    == :refused("a different order already has the id 1")
}

type Extra = add | reprint

fn Desk.ask_for(edit self, extra: Extra, id: Name) {
  match extra {
    :add => {
      dishes = order_of("Burger").dishes + order_of("Steak").dishes
      expect @change(Change { id, change: 1, dishes }, "12:40") is :done(_)
    }
    :reprint => {
      expect @reprint(id, "grill") == :done("reprint of order {id} for grill is accepted")
    }
  }
}

test "an add or a copy keeps its turn through restarts, though the turns start again" {
  extra = each(Extra.all)
  var desk = start()
  for id in ["5", "6", "7", "1"] {
    _ = desk.place(Order { ..order_of("Burger"), id }, "12:30")
    _ = desk.print_next()
  }

  desk = start()
  _ = desk.place(Order { ..order_of("Burger"), id: "2" }, "12:30")
  for id in ["1", "5"] {
    desk.ask_for(extra, id)
    if each(true, false) { desk = start() }
    _ = desk.place(Order { ..order_of("Burger"), id: "after-{id}" }, "12:50")
  }

  if each(true, false) { desk.ask_for(extra, "1") }
  desk = start()
  var ids = List<Name>()
  while desk.print_next() is some(slip) {
    :ticket(chit) | :add(chit) = slip else panic("nothing else is due")
    expect (slip is :add(_)) == (extra is :add and chit.order is "1" | "5")
    ids.push(chit.order)
  }

  expect ids == ["2", "1", "after-1", "5", "after-5"]
}

test "a reprint that makes no sense is refused, and changes nothing" {
  var desk = start()
  expect desk.reprint("1", "grill") == :refused("there's no order 1")
  _ = desk.place(order_of("Burger"), "12:30")
  if each(true, false) { _ = desk.print_next() }
  is_canceled = each(true, false)
  if is_canceled { _ = desk.cancel("1") }

  (files, kitchen) = (copy Fs.files, copy desk.kitchen)
  if is_canceled {
    expect desk.reprint("1", each("grill", "bar")) == :refused("order 1 has been canceled")
  } else {
    expect desk.reprint("1", "bar") == :refused("order 1 has no ticket for bar")
  }

  expect Fs.files == files and desk.kitchen.orders == kitchen.orders
}

test "a damaged record only holds up its own order" {
  var desk = start()
  io.save("saved/closed/1.json", "")
  expect desk.place(order_of("Burger"), "12:30") is :refused(_) and desk.cancel("1") is :refused(_)
  expect desk.change(change_to(1, "Steak"), "12:40") is :refused(_)
  expect desk.reprint("1", "grill") == :refused("the saved file of order 1 is damaged")
  expect desk.place(Order { ..order_of("Burger"), id: "2" }, "12:30") is :done(_)
}

test "an order isn't saved over one whose id differs only in case" {
  Fs.ignores_case = true
  var desk = start()
  expect desk.place(Order { ..order_of("Burger"), id: "a1" }, "12:30") is :done(_)
  expect desk.place(Order { ..order_of("Steak"), id: "A1" }, "12:31")
    == :refused("this disk can't tell the id A1 from that of order a1")

  desk = start()
  expect desk.print_next() is some(:ticket(chit)) and chit.dishes[0].recipe.name == "Burger"
}

// Ids that a disk, or a slip in naming their files, could confuse.
const similar_ids: List<Name> = ["ab-1", "Ab-1", "AB-1", "ab_1", "ab-01", "ab-10"]

type Step = place(which: u8) | cancel(which: u8) | print | restart

test "on any disk, an accepted order keeps its own record, and prints unless it's canceled" (
  steps: List<Step>,
  ignores_case: Bool,
) {
  Fs.ignores_case = ignores_case
  var desk = start(), accepted = Set<Name>(), canceled = Set<Name>(), slips = List<Slip>()
  for step in steps {
    match step {
      :place(which) => {
        id = similar_ids[Int(which) % similar_ids.size]
        is_taken =
          ignores_case and accepted.any(other => other != id and other.equals_no_case_ascii(id))
        is_done = desk.place(Order { ..order_of("Burger"), id }, "12:30") is :done(_)
        expect is_done == not (is_taken or canceled.has(id))
        if is_done { accepted.add(id) }
      }
      :cancel(which) => {
        id = similar_ids[Int(which) % similar_ids.size]
        expect (desk.cancel(id) is :done(_)) == accepted.has(id)
        if accepted.has(id) { canceled.add(id) }
      }
      :print => if desk.print_next() is some(slip) { slips.push(slip) }
      :restart => desk = start()
    }
  }

  desk = start()
  while desk.print_next() is some(slip) { slips.push(slip) }
  for id in accepted {
    expect desk.find(id) is some(known) and known.is_canceled() == canceled.has(id)
    tickets = slips.count(slip => slip is :ticket(chit) and chit.order == id)
    cancellations = slips.count(slip => slip is :cancellation(chit) and chit.order == id)
    expect if canceled.has(id) { cancellations == tickets } else { tickets == 1 }
  }
}

table Allergen  | text: Str             | is_exact: Bool {
  plain         | "egg"                 | true
  western       | "crème, œuf"          | true
  typed_apart   | "cre\u{300}me"        | true
  typographic   | "‘all’ – “no”…"       | true
  spaced        | "a\u{a0}b\u{3000}c\n" | true
  fraction      | "1⅓ ½"                | true
  invisible     | "nu\u{ad}\u{3164}t"   | true
  like_a_number | "[U+82B1]"            | true
  accented      | "sữa"                 | false
  lacking_apart | "z\u{307}urek"        | false
  stroked       | "masło"               | false
  stray_accent  | "q\u{301}"            | false
  chinese       | "花生"                | false
  picture       | "🥜"                  | false
}

// `allergy` has the words of its note, if any. `other` goes in the texts that get no warning.
data Course { allergy: List<Allergen>, other: Allergen, is_fried: Bool }

fn Course.dish(self) -> Dish {
  words = @allergy.map(word => word.text)
  Dish {
    name: Phrase(@other.text),
    station: if @is_fried { "fry" } else { "grill" },
    allergy: if words.is_empty() { none } else { Phrase(words.join(" ")) },
    notes: [Phrase(@other.text)],
  }
}

fn Course.is_exact(self) -> Bool { @allergy.all(word => word.is_exact) }

const shared_printer = Layout {
  printers: ["grill"],
  stations: [("grill", Station { printer: "grill" }), ("fry", Station { printer: "grill" })],
}

test "the till and every slip warn of just the allergy notes that are inexact" (
  first: Course,
  rest: List<Course>,
) {
  courses = [first] + rest
  var desk = start(shared_printer), warnings = ""
  for at, course in courses {
    if course.is_exact() { continue }
    warnings.add("\ntell the cook: the allergy note of dish {at + 1} won't print exactly")
  }

  placed = Order { id: "1", table: "Phở", dishes: courses.map(course => course.dish()) }
  expect desk.place(placed, "12:30") == :done("order 1 is accepted{warnings}")
  expect desk.place(placed, "12:30") == :done("order 1 was already accepted{warnings}")

  // A ticket is cut short by a restart, and then comes its repeat, and the cancellations.
  var slips: List<Slip> = [desk.next_slip("grill") else panic("a ticket is waiting")]
  desk = start(shared_printer)
  while desk.print_next() is some(slip) { slips.push(slip) }
  _ = desk.cancel("1")
  while desk.print_next() is some(slip) { slips.push(slip) }
  expect slips.size == 1 + 2 * placed.stations().size

  warning = paper.paragraph("!! NOT EXACT: ASK SERVER", :tall, 3)
  for slip in slips {
    :ticket(chit) | :cancellation(chit) = slip else panic("nothing else is due")
    lines = slip.blocks().flat_map(block => block)
    inexact = courses.filter(each => each.dish().station == chit.station and not each.is_exact())
    expect List
        .filled_by(lines.size, at => at)
        .filter(at => lines[at] == warning)
        .map(at => lines[at - 1])
      == inexact.map(each => {
        note = "!! ALLERGY: {each.dish().allergy else ""}"
        paper.paragraph(note.lines().last() else panic("it has a label"), :tall, 3)
      })
  }
}

type Chore = place | cancel | send | confirm | restart | clear_out

test "the finished orders can be cleared out at any point, and that only frees their ids" (
  chores: List<Chore>,
) {
  var desk = start(), is_known = false, is_canceled = false
  for chore in chores {
    match chore {
      :place => {
        expect desk.place(order_of("Burger"), "12:30")
          == if is_canceled {
            :refused("order 1 has been canceled")
          } else if is_known {
            :done("order 1 was already accepted")
          } else {
            :done("order 1 is accepted")
          }

        is_known = true
      }
      :cancel => {
        expect (desk.cancel("1") is :done(_)) == is_known
        is_canceled = is_known
      }
      :send => _ = desk.next_slip("grill")
      :confirm => if desk.kitchen.printing.has("grill") { desk.confirm("grill") }
      :restart => desk = start()
      :clear_out => {
        io.remove_tree("saved/closed")
        if not desk.kitchen.orders.has("1") { (is_known, is_canceled) = (false, false) }
      }
    }

    expect (desk.status_of("1") is :done(_)) == is_known
  }
}
