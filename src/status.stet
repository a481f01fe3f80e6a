// What `keeper status` prints.
import ./kitchen { Kitchen }
import ./order { Name }
import ./routes { Routes }
import ./ticket { Ticket }
import ./tracked { Tracked }

// Each printer, each station, each slip that has something left to print, and each damaged order.
pub fn of_kitchen(kitchen: Kitchen, damaged: [Name]) -> Text {
  var printers = Set<Name>()
  for _, station in kitchen.routes.stations {
    printers.extend([station.printer] + station.neighbors)
  }

  var lines = printers.keys().map(printer => printer_line(kitchen.routes, printer))
  for station, _ in kitchen.routes.stations { lines.push(station_line(kitchen.routes, station)) }
  for id, open_order in kitchen.orders {
    for station, each in open_order.tickets {
      for line in slip_lines(id, station, each) {
        if not line.is_finished { lines.push(line.text) }
      }
    }
  }

  for id in damaged { lines.push("order {id} is damaged") }
  lines.join("\n")
}

pub fn of_order(known: Tracked) -> Text {
  lines = known.tickets.map((station, each) => slip_lines(known.order.id, station, each))
  lines.flat_map(of_station => of_station.map(line => line.text)).join("\n")
}

fn printer_line(current: Routes, printer: Name) -> Text {
  match current.health(printer) {
    :unchecked => "printer {printer} is being tested"
    :working => "printer {printer} is working"
    :failed(fault) => "printer {printer} {fault.words}"
  }
}

fn station_line(current: Routes, station: Name) -> Text {
  printer = current.printer_for(station) else return "station {station} has no printer"
  "station {station} prints at {printer}"
}

data SlipLine { text: Text, is_finished: Bool }

// A station's ticket with its copies, if it has either, and then its voids and adds.
fn slip_lines(id: Name, station: Name, record: Ticket) -> List<SlipLine> {
  var lines = List<SlipLine>()
  cancellation = if record.is_canceled { cancellation_state(record) } else { none }
  if record.trail_with_copies() is some(trail) {
    state = cancellation else ticket_state(record)
    lines.push(slip_line("order {id}, {station}", trail.sent_to, trail.printed_at, state))
  }

  for at, each in record.amendments {
    state = if each.is_sent_add() and record.is_canceled {
      cancellation
    } else {
      amendment_state(record, at)
    }

    subject = "order {id}, {station}, {each.effect.name} {each.stamp.change}"
    lines.push(slip_line(subject, each.sent_to, each.printed_at, state))
  }

  lines
}

// What a line says after where the slip has printed.
type State = waiting(Text) | over(Text)

fn slip_line(subject: Str, sent_to: [Name], printed_at: [Name], state: State?) -> SlipLine {
  var parts = List<Text>()
  if not printed_at.is_empty() { parts.push("printed at {printed_at.join(", ")}") }
  unconfirmed = sent_to.filter(printer => not printed_at.has(printer))
  if not unconfirmed.is_empty() { parts.push("may have printed at {unconfirmed.join(", ")}") }
  if state is some(:waiting(words) | :over(words)) { parts.push(words) }
  SlipLine { text: "{subject}: {parts.join("; ")}", is_finished: state is not some(:waiting(_)) }
}

fn ticket_state(record: Ticket) -> State? {
  if record.is_waiting() { return :waiting("waiting to print") }
  if record.has_waiting_copy() { return :waiting("waiting to print again") }
  if record.original == :rewritten([]) { :over("nothing to print") } else { none }
}

fn amendment_state(record: Ticket, at: Size) -> State? {
  each = record.amendments[at]
  owed = record.printers_owed(:amendment(at))
  if each.cook_was_told and owed.is_empty() { return none }
  if record.is_canceled { return :over("canceled") }
  :waiting(if each.effect is :void { waiting_for(owed) } else { "waiting to print" })
}

fn cancellation_state(record: Ticket) -> State {
  if record.is_settled() { return :over("canceled") }
  :waiting("cancellation {waiting_for(record.printers_owed(:cancellation))}")
}

fn waiting_for(owed: [Name]) -> Text {
  "waiting for {if owed.is_empty() { "the station's printer" } else { owed.join(", ") }}"
}
