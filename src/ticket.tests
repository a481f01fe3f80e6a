import ./order

fn sent_to(printers: [Name]) -> Ticket {
  var ticket = Ticket.new()
  for printer in printers { _ = ticket.send(:original, printer) }
  ticket
}

fn Ticket.print_cancellation(edit self, printer: Name, has_station: Bool) {
  _ = @send(:cancellation, printer)
  @confirm(:cancellation, printer, has_station)
}

test "a ticket is due where its station is, until it's confirmed" {
  var ticket = sent_to(["grill"])
  expect ticket.due_at("fry", true) == :original and ticket.due_at("grill", false) is none
  ticket.confirm(:original, "grill", true)
  expect ticket.is_settled() and ticket.due_at("grill", true) is none
}

test "only the first send isn't a repeat, even at the same printer" {
  var ticket = Ticket.new()
  expect ticket.send(:original, "grill").is_empty()
  expect ticket.send(:original, "grill") == ["grill"]
  expect ticket.send(:original, "fry") == ["grill"]
  expect ticket.send(:original, "grill") == ["grill", "fry"]
}

test "a ticket that's canceled before it's sent prints nothing" {
  var ticket = Ticket.new()
  ticket.cancel()
  expect ticket.is_settled() and ticket.due_at("grill", true) is none
}

test "a cancellation is owed to each printer that was sent the ticket, and to no other" {
  var ticket = sent_to(["grill", "fry"])
  ticket.cancel()
  expect ticket.due_at("expo", false) is none
  ticket.print_cancellation("fry", true)
  expect not ticket.is_settled() and ticket.due_at("grill", false) == :cancellation
  ticket.print_cancellation("grill", false)
  expect ticket.is_settled()
}

test "a cancellation also follows the cook to the station's new printer" {
  var ticket = sent_to(["grill"])
  ticket.cancel()
  ticket.print_cancellation("grill", false)
  expect not ticket.is_settled() and ticket.due_at("fry", true) == :cancellation
  ticket.print_cancellation("fry", true)
  expect ticket.is_settled()
}

fn burgers(quantity: items.Total, name: order.Phrase = "Burger") -> List<Item> {
  [Item { recipe: Recipe { name, station: "grill" }, quantity }]
}

// A ticket only keeps a change's number, turn and time, so every change here has the same.
fn Ticket.change_from(edit self, before: [Item], after: [Item]) {
  standing = Snapshot { change: none, items: before, place: @amendments.size }
  @change(standing, after, Stamp { change: 1, turn: 0, time: "12:40" })
}

fn Ticket.print(edit self, printer: Name, has_station: Bool = true) -> Kind? {
  kind = try @due_at(printer, has_station)
  _ = @send(kind, printer)
  @confirm(kind, printer, has_station)
  kind
}

test "a ticket that has never been sent takes each change in, even once it's empty" {
  var ticket = Ticket.new()
  ticket.change_from(burgers(3), [])
  expect ticket.is_settled() and ticket.due_at("grill", true) is none
  ticket.change_from([], burgers(2))
  expect ticket.original == :rewritten(burgers(2)) and ticket.amendments.is_empty()
  expect ticket.print("grill") == :original and ticket.is_settled()
}

test "an add that has never been sent still prints, and is then voided" {
  var ticket = Ticket.absent()
  ticket.change_from([], burgers(1))
  ticket.change_from(burgers(1), [])
  expect ticket.amendments.map(each => each.effect) == [:add, :void]
  expect ticket.print("grill") == :amendment(0) and ticket.print("grill") == :amendment(1)
  expect ticket.is_settled()
}

test "each slip waits for the one before, but not for a void's copy at a printer without the work" {
  var ticket = sent_to(["grill"])
  ticket.change_from(burgers(1), burgers(1, "Steak"))
  expect ticket.due_at("grill", false) is none and ticket.print("fry") == :original
  expect ticket.print("fry") == :amendment(0) and ticket.print("fry") == :amendment(1)
  expect not ticket.is_settled() and ticket.print("grill", false) == :amendment(0)
  expect ticket.is_settled()
}

test "a void follows the cook, and the add waits for that" {
  var ticket = Ticket.new()
  _ = ticket.print("grill")
  ticket.change_from(burgers(1), burgers(1, "Steak"))
  expect ticket.print("grill", false) == :amendment(0) and ticket.due_at("grill", false) is none
  expect ticket.print("fry") == :amendment(0) and ticket.print("fry") == :amendment(1)
}

test "a void is owed for an earlier add, and not for a later one" {
  var ticket = Ticket.new()
  _ = ticket.print("grill")
  ticket.change_from(burgers(1), burgers(1, "Steak"))
  _ = ticket.print("grill")
  expect ticket.print("fry") == :amendment(1) and ticket.is_settled()
  ticket.change_from(burgers(1, "Steak"), [])
  expect ticket.print("grill") == :amendment(2) and not ticket.is_settled()
  expect ticket.due_at("expo", false) is none and ticket.print("fry", false) == :amendment(2)
  expect ticket.is_settled()
}

test "a cancellation drops what's still to print, and is owed wherever an add was sent" {
  var ticket = Ticket.absent()
  ticket.change_from([], burgers(1))
  was_sent = each(true, false)
  if was_sent { _ = ticket.send(:amendment(0), "fry") }
  ticket.change_from(burgers(1), burgers(1, "Steak"))
  ticket.cancel()
  if was_sent {
    expect ticket.print("grill") == :cancellation and not ticket.is_settled()
    expect ticket.print("fry", false) == :cancellation
  }

  expect ticket.is_settled() and ticket.due_at("grill", true) is none
}

fn printed() -> Ticket {
  var ticket = Ticket.new()
  _ = ticket.print("grill")
  ticket
}

test "a copy is due where its station is, and names each printer that had the ticket or a copy" {
  var ticket = printed()
  ticket.reprint(1)
  expect not ticket.is_settled() and ticket.due_at("grill", false) is none
  expect ticket.send(:reprint, "fry") == ["grill"]
  expect ticket.print("expo") == :reprint and ticket.is_settled()
  ticket.reprint(2)
  expect ticket.send(:reprint, "grill") == ["grill", "fry", "expo"]
}

test "no copy is added while the ticket or a copy is still to be confirmed" {
  var ticket = each(Ticket.new(), sent_to(["grill"]))
  ticket.reprint(1)
  expect ticket.print("grill") == :original and ticket.is_settled()
  for turn in 2..5 { ticket.reprint(turn) }
  expect ticket.copy_turn == 2 and ticket.print("grill") == :reprint and ticket.is_settled()
}

test "a station that has only had an add gets a copy after it, which names the add's printer" {
  var ticket = Ticket.absent()
  ticket.change_from([], burgers(1))
  ticket.reprint(1)
  expect ticket.print("fry") == :amendment(0) and ticket.due_at("grill", true) == :reprint
  expect ticket.send(:reprint, "grill") == ["fry"]
}

test "a copy and an add go in the order that they were asked for" {
  var ticket = printed()
  ticket.change_from(burgers(1), burgers(2))
  ticket.reprint(2)
  ticket.change_from(burgers(2), burgers(3))
  for kind in [Kind.amendment(0), :reprint, :amendment(1)] { expect ticket.print("grill") == kind }
  expect ticket.is_settled()
}

test "a cancellation drops a copy, and is owed wherever that was sent" {
  var ticket = printed()
  ticket.reprint(1)
  was_sent = each(true, false)
  if was_sent { _ = ticket.send(:reprint, "fry") }
  ticket.cancel()
  expect ticket.print("grill") == :cancellation
  if was_sent {
    expect not ticket.is_settled() and ticket.print("fry", false) == :cancellation
  }

  expect ticket.is_settled() and ticket.due_at("grill", true) is none
}

test "a copy brings back no void that it takes in, even at a printer that never had it" {
  var ticket = printed()
  ticket.change_from(burgers(1), burgers(1, "Steak"))
  while ticket.print("grill") is not none {}
  ticket.reprint(1)
  expect ticket.print(each("grill", "fry")) == :reprint and ticket.is_settled()
}

// The grill has printed the ticket, and a void that came after the copy that's waiting.
fn lost_and_changed() -> Ticket {
  var ticket = printed()
  ticket.reprint(1)
  ticket.change_from(burgers(2), burgers(1))
  expect ticket.print("grill") == :amendment(0)
  ticket
}

test "a later void follows a copy, even where it has printed before" {
  var ticket = lost_and_changed()
  printer = each("grill", "fry")
  expect ticket.print(printer) == :reprint and not ticket.is_settled()
  expect ticket.print(printer) == :amendment(0) and ticket.is_settled()
}

test "a void follows a copy that was cut short, wherever the work has gone" {
  var ticket = lost_and_changed()
  _ = ticket.send(:reprint, "grill")
  expect ticket.print("fry") == :reprint and ticket.print("fry") == :amendment(0)
  expect not ticket.is_settled() and ticket.print("grill", false) == :amendment(0)
  expect ticket.is_settled()
}

test "a void follows the cook, if the copy's printer fails before it" {
  var ticket = lost_and_changed()
  expect ticket.print("fry") == :reprint and ticket.print("grill") == :amendment(0)
  expect not ticket.is_settled() and ticket.print("fry", false) == :amendment(0)
  expect ticket.is_settled()
}

test "a void doesn't wait for a copy" {
  var ticket = printed()
  ticket.reprint(1)
  ticket.change_from(burgers(1), burgers(1, "Steak"))
  for kind in [Kind.amendment(0), :reprint, :amendment(0), :amendment(1)] {
    expect ticket.print("grill") == kind
  }

  expect ticket.is_settled()
}
