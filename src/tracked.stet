// An order that has been accepted, with a ticket for each of its stations.
import json { Json }
import ./order { Name, Order }
import ./slip { Chit, Slip }
import ./ticket { Kind, Ticket }

// `number` puts the open orders in sequence, and `time` is when this one came, as it's printed.
pub type Tracked {
  pub readonly number: Size,
  pub readonly time: Text,
  pub readonly order: Order,
  pub readonly tickets: Map<Name, Ticket>,
}
  claim every dish in @order.dishes { @tickets.has(dish.station) }

pub Tracked is Json { is_saved = true }

pub fn Tracked.new(take order: Order, number: Size, time: Str) -> Tracked {
  tickets = Map.of(order.stations(), station => (station, Ticket.new()))
  Tracked { number, time, order, tickets }
}

// Records that a slip is about to go to `printer`, and returns it.
pub fn Tracked.send(edit self, station: Name, kind: Kind, printer: Name) -> Slip {
  require @tickets.has(station)
  claim @tickets.get(station) is some(ticket) and ticket.recipients(kind).has(printer)
  claim (result is :ticket(_)) == (kind is :original)
  claim result is :ticket(chit) | :cancellation(chit)
    and chit.sent_before == (old @tickets)[station].recipients(kind)
    and chit.dishes == @order.dishes.filter(dish => dish.station == station)

  chit = Chit {
    order: @order.id,
    table: @order.table,
    time: @time,
    station,
    dishes: @order.dishes.filter(dish => dish.station == station),
    sent_before: @tickets[station].send(kind, printer),
  }

  match kind {
    :original => :ticket(chit)
    :cancellation => :cancellation(chit)
  }
}

pub fn Tracked.was_sent(self, station: Name, kind: Kind, printer: Name) -> Bool {
  @tickets.get(station) is some(ticket) and ticket.recipients(kind).has(printer)
}

pub fn Tracked.confirm(edit self, station: Name, kind: Kind, printer: Name, has_station: Bool) {
  require @tickets.has(station)

  @tickets[station].confirm(kind, printer, has_station)
}

pub fn Tracked.cancel(edit self) {
  claim every _, ticket in @tickets { ticket.is_canceled }

  for _, edit ticket in @tickets { ticket.cancel() }
}

pub fn Tracked.is_canceled(self) -> Bool { @tickets.any((_, ticket) => ticket.is_canceled) }

pub fn Tracked.is_settled(self) -> Bool {
  claim result == every _, ticket in @tickets { ticket.is_settled() }

  @tickets.all((_, ticket) => ticket.is_settled())
}
