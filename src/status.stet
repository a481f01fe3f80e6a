// What `keeper status` prints.
import ./kitchen { Kitchen }
import ./order { Name }
import ./routes { Routes }
import ./ticket { Ticket }
import ./tracked { Tracked }

// Each printer, each station, each ticket that has something left to print, and each damaged order.
pub fn of_kitchen(kitchen: Kitchen, damaged: [Name]) -> Text {
  var printers = Set<Name>()
  for _, station in kitchen.routes.stations {
    printers.extend([station.printer] + station.neighbors)
  }

  var lines = printers.keys().map(printer => printer_line(kitchen.routes, printer))
  for station, _ in kitchen.routes.stations { lines.push(station_line(kitchen.routes, station)) }
  for id, open_order in kitchen.orders {
    for station, each in open_order.tickets {
      if not each.is_settled() { lines.push(ticket_line(id, station, each)) }
    }
  }

  for id in damaged { lines.push("order {id} is damaged") }
  lines.join("\n")
}

pub fn of_order(known: Tracked) -> Text {
  known.tickets.map((station, each) => ticket_line(known.order.id, station, each)).join("\n")
}

fn printer_line(current: Routes, printer: Name) -> Text {
  match current.health(printer) {
    :unchecked => "printer {printer} is being tested"
    :working => "printer {printer} is working"
    :failed(fault) => "printer {printer} {fault.words}"
  }
}

fn station_line(current: Routes, station: Name) -> Text {
  printer = current.printer_for(station) else return "station {station} has no printer"
  "station {station} prints at {printer}"
}

fn ticket_line(id: Name, station: Name, record: Ticket) -> Text {
  var parts = List<Text>()
  if record.printed_at is some(printer) { parts.push("printed at {printer}") }
  unconfirmed = record.sent_to.filter(printer => printer != record.printed_at)
  if not unconfirmed.is_empty() { parts.push("may have printed at {unconfirmed.join(", ")}") }
  if record.is_canceled {
    parts.push(cancellation_state(record))
  } else if record.printed_at is none {
    parts.push("waiting to print")
  }

  "order {id}, {station}: {parts.join("; ")}"
}

fn cancellation_state(record: Ticket) -> Text {
  if record.is_settled() { return "canceled" }
  owed = record.sent_to.filter(printer => not record.cancellation_printed_at.has(printer))
  "cancellation waiting for {if owed.is_empty() { "the station's printer" } else { owed.join(", ") }}"
}
