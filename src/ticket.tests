fn sent_to(printers: [Name]) -> Ticket {
  var ticket = Ticket.new()
  for printer in printers { _ = ticket.send(:original, printer) }
  ticket
}

fn Ticket.print_cancellation(edit self, printer: Name, has_station: Bool) {
  _ = @send(:cancellation, printer)
  @confirm(:cancellation, printer, has_station)
}

test "a ticket is due where its station is, until it's confirmed" {
  var ticket = sent_to(["grill"])
  expect ticket.due_at("fry", true) == :original and ticket.due_at("grill", false) is none
  ticket.confirm(:original, "grill", true)
  expect ticket.is_settled() and ticket.due_at("grill", true) is none
}

test "only the first send isn't a repeat, even at the same printer" {
  var ticket = Ticket.new()
  expect ticket.send(:original, "grill").is_empty()
  expect ticket.send(:original, "grill") == ["grill"]
  expect ticket.send(:original, "fry") == ["grill"]
  expect ticket.send(:original, "grill") == ["grill", "fry"]
}

test "a ticket that's canceled before it's sent prints nothing" {
  var ticket = Ticket.new()
  ticket.cancel()
  expect ticket.is_settled() and ticket.due_at("grill", true) is none
}

test "a cancellation is owed to each printer that was sent the ticket, and to no other" {
  var ticket = sent_to(["grill", "fry"])
  ticket.cancel()
  expect ticket.due_at("expo", false) is none
  ticket.print_cancellation("fry", true)
  expect not ticket.is_settled() and ticket.due_at("grill", false) == :cancellation
  ticket.print_cancellation("grill", false)
  expect ticket.is_settled()
}

test "a cancellation also follows the cook to the station's new printer" {
  var ticket = sent_to(["grill"])
  ticket.cancel()
  ticket.print_cancellation("grill", false)
  expect not ticket.is_settled() and ticket.due_at("fry", true) == :cancellation
  ticket.print_cancellation("fry", true)
  expect ticket.is_settled()
}
