// An order that has been accepted, with a ticket for each of its stations.
import json { Json }
import ./amendment { Stamp }
import ./items { Item, Recipe }
import ./order { Change, Dish, Name, Order }
import ./slip { Chit, Slip }
import ./ticket { Kind, Snapshot, Ticket }

// A turn is a place in the queue, which each order, change and reprint takes as it's accepted.
// `time` is when this order came, as it's printed, and `order` stays as it was first sent.
pub type Tracked {
  pub readonly turn: Size,
  pub readonly time: Text,
  pub readonly order: Order,
  pub readonly tickets: Map<Name, Ticket>,
  pub readonly last_change: Change? = none,
}
  claim every dish in @order.dishes { @tickets.has(dish.station) }
  claim if @last_change is some(change) {
    every dish in change.dishes { @tickets.has(dish.station) }
  }

  // An order is canceled whole, or not at all.
  claim (every _, ticket in @tickets { ticket.is_canceled })
    or (every _, ticket in @tickets { not ticket.is_canceled })

  claim every method { identical(@order, old @order) and @time == old @time }
  claim every method except [change] { @last_change == old @last_change }
  claim every method except [change, reprint] { @turn == old @turn }

  // The slips come to exactly what the guests want now.
  claim every method {
    if (old self).adds_up() { @adds_up() }
  }

pub Tracked is Json {
  is_saved = true
  turn as "number"
}

// `sent_before` has the printers that may have printed a station's ticket already.
pub fn Tracked.new(
  take order: Order,
  turn: Size,
  time: Str,
  sent_before: Map<Name, List<Name>> = Map(),
) -> Tracked {
  claim identical(result.order, old order)
  claim every station, ticket in result.tickets {
    ticket.is_new() and ticket.sent_to == (sent_before.get(station) else [])
  }

  claim result.last_change is none and result.adds_up()

  tickets =
    Map.of(order.stations(), station => { (station, Ticket.new(sent_before.get(station) else [])) })

  Tracked { turn, time, order, tickets }
}

// The dishes of the order as it was last changed.
fn Tracked.dishes(self) -> [Dish] {
  if @last_change is some(change) { change.dishes } else { @order.dishes }
}

pub fn Tracked.next_change(self) -> Int { (@last_change?.change else 0) + 1 }

// Whether each station's ticket and adds, less its voids, come to its part of the order, and so do
// its copy and the adds and voids after that.
pub spec fn Tracked.adds_up(self) -> Bool {
  every station, ticket in @tickets { adds_up_to(ticket, station, @order.dishes, @dishes()) }
}

spec fn adds_up_to(ticket: Ticket, station: Name, ordered: [Dish], wanted: [Dish]) -> Bool {
  every recipe: Recipe {
    part = items.of_station(wanted, station)
    ticket.net(items.of_station(ordered, station), recipe) == items.total(part, recipe)
      and ticket.net_from_copy(part, recipe) == items.total(part, recipe)
  }
}

// Whether `ticket` is the station's, once `change` has been applied to it.
spec fn Tracked.changes_to(self, ticket: Ticket, station: Name, change: Change) -> Bool {
  was = @tickets.get(station) else Ticket.absent()
  ticket.follows(
    was,
    items.of_station(@dishes(), station),
    items.of_station(change.dishes, station),
  )
    and ticket.has_confirmations_of(was)
    and ticket.remembers_sends_of(was)
    and ticket.keeps_slips_of(was)
    and not ticket.is_canceled
    and (was.copy_turn is none or ticket.copy_snapshot == @on_copy(station, was))
}

// `turn` comes after that of every open order and change.
pub fn Tracked.change(edit self, change: Change, turn: Size, time: Str) {
  proved require not @is_canceled() and change.change == @next_change()
  claim @last_change == change and @dishes() == change.dishes
  claim every station, _ in old @tickets { @tickets.has(station) }
  claim every station, ticket in @tickets { (old self).changes_to(ticket, station, change) }

  stamp = Stamp { change: change.change, turn, time }
  stations =
    @tickets.keys() + change.order().stations().filter(station => not @tickets.has(station))
  prove every dish in change.dishes { stations.has(dish.station) }
  var tickets = Map<Name, Ticket>()
  for at, station in stations {
    invariant every done in stations[..at] { tickets.has(done) }
    invariant every done, ticket in tickets { @changes_to(ticket, done, change) }
    invariant if @adds_up() {
      every done, ticket in tickets { adds_up_to(ticket, done, @order.dishes, change.dishes) }
    }

    tickets[station] = @changed_ticket(station, change, stamp)
  }

  // Turns start again when the keeper does, so a finished order's may no longer be in sequence.
  if @is_settled() { @turn = turn }
  @tickets = tickets
  @last_change = change
}

fn Tracked.changed_ticket(self, station: Name, change: Change, stamp: Stamp) -> Ticket {
  proved require not @is_canceled() and stamp.change == @next_change()
  claim @changes_to(result, station, change)
  claim if @adds_up() { adds_up_to(result, station, @order.dishes, change.dishes) }

  var ticket = @tickets.get(station) else Ticket.absent()
  before = @snapshot(station, ticket)
  prove @tickets.has(station) or before.items.is_empty()
  ticket.change(before, items.of_station(change.dishes, station), stamp)
  ticket
}

pub fn Tracked.has_dishes_for(self, station: Name) -> Bool {
  @dishes().any(dish => dish.station == station)
}

// As in `change`, `turn` comes after every other, and a finished order takes it as its own.
pub fn Tracked.reprint(edit self, station: Name, turn: Size) {
  proved require @has_dishes_for(station)
  claim @differs_only_at(old self, station)
    and @tickets[station].adds_copy((old @tickets)[station], turn)

  if @is_settled() { @turn = turn }

  // allow(slow-guard): it reads one station's voids and adds, and the save that follows reads all.
  @tickets[station].reprint(turn)
}

// The place of a ticket, an add or a copy among those that are waiting to print.
pub fn Tracked.turn_of(self, ticket: Ticket, kind: Kind) -> Size {
  require ticket.has_slip(kind)

  match kind {
    :original | :cancellation => @turn
    :reprint => ticket.waiting_copy()?.turn else panic("a copy is waiting")
    :amendment(at) => ticket.amendments[at].stamp.turn
  }
}

pub fn Tracked.last_turn(self) -> Size {
  var last = @turn
  for _, ticket in @tickets {
    if ticket.waiting_copy() is some(waiting) { last = max(last, waiting.turn) }
    for each in ticket.amendments { last = max(last, each.stamp.turn) }
  }

  last
}

// Whether the other stations' tickets are as they were.
pub spec fn Tracked.differs_only_at(self, was: Tracked, station: Name) -> Bool {
  identical(@order, was.order)
    and @tickets.has(station)
    and was.tickets.has(station)
    and every other: Name {
      other == station or @tickets.get(other) == was.tickets.get(other)
    }
}

// Whether `slip` is the one that `kind` names, with all of its dishes, and names the printers that
// it has been sent to so far.
pub spec fn Tracked.is_shown_by(self, slip: Slip, station: Name, kind: Kind) -> Bool {
  slip.chit() is some(chit)
    and chit.order == @order.id
    and chit.table == @order.table
    and chit.station == station
    and (kind is :amendment(_) | :reprint or chit.change is none)
    and @tickets.get(station) is some(ticket)
    and ticket.was_sent_before_to(kind, chit.sent_before)
    and match kind {
      :original => slip is :ticket(_) and chit.dishes == @on_ticket(station, ticket)
      :reprint => {
        listed = @on_copy(station, ticket)
        slip is :ticket(_)
          and chit.dishes == listed.items
          and chit.change == listed.change
          and chit.time == @time
      }
      :amendment(at) => {
        ticket.amendments.get(at) is some(each)
          and (if each.effect is :void { slip is :void(_) } else { slip is :add(_) })
          and chit.dishes == each.items
          and chit.change == each.stamp.change
          and chit.time == each.stamp.time
      }
      :cancellation => {
        adds = ticket.amendments
          .filter(each => each.effect is :add and not each.sent_to.is_empty())
          .flat_map(each => each.items)
        slip is :cancellation(_)
          and chit.dishes
            == if ticket.sent_to.is_empty() { adds } else { @on_ticket(station, ticket) + adds }
      }
    }
}

fn Tracked.on_ticket(self, station: Name, ticket: Ticket) -> List<Item> {
  claim match ticket.original {
    :as_ordered => result == items.of_station(@order.dishes, station)
    :rewritten(listed) => result == listed
    :absent => result.is_empty()
  }

  match ticket.original {
    :as_ordered => items.of_station(@order.dishes, station)
    :rewritten(listed) => listed
    :absent => []
  }
}

// The station's part of the order as it stood when its copy was asked for.
fn Tracked.on_copy(self, station: Name, ticket: Ticket) -> Snapshot {
  claim if ticket.copy_snapshot is some(snapshot) {
    result == snapshot
  } else {
    result.items == items.of_station(@dishes(), station)
      and result.change == @last_change?.change
      and result.place == ticket.amendments.size
  }

  if ticket.waiting_copy()?.snapshot is some(kept) { kept } else { @snapshot(station, ticket) }
}

// The station's part of the order as it stands.
fn Tracked.snapshot(self, station: Name, ticket: Ticket) -> Snapshot {
  Snapshot {
    change: @last_change?.change,
    items: items.of_station(@dishes(), station),
    place: ticket.amendments.size,
  }
}

// Records that a slip is about to go to `printer`, and returns it.
pub fn Tracked.send(edit self, station: Name, kind: Kind, printer: Name) -> Slip {
  require @tickets.has(station) and @tickets[station].has_slip(kind)
  claim @tickets.get(station) is some(ticket) and ticket.recipients(kind).has(printer)
  claim (old self).is_shown_by(result, station, kind)
  claim @differs_only_at(old self, station)
    and @tickets[station].adds_send((old @tickets)[station], kind, printer)

  slip = @slip_for(station, kind)
  _ = @tickets[station].send(kind, printer)
  slip
}

fn Tracked.slip_for(self, station: Name, kind: Kind) -> Slip {
  require @tickets.has(station) and @tickets[station].has_slip(kind)
  claim @is_shown_by(result, station, kind)

  ticket = @tickets[station]
  heading = Chit {
    order: @order.id,
    table: @order.table,
    time: @time,
    station,
    dishes: [],
    sent_before: ticket.sent_before(kind),
  }

  match kind {
    :original => :ticket(Chit { ..heading, dishes: @on_ticket(station, ticket) })
    :reprint => {
      listed = @on_copy(station, ticket)
      :ticket(Chit { ..heading, change: listed.change, dishes: listed.items })
    }
    :amendment(at) => {
      each = ticket.amendments[at]
      chit = Chit {
        ..heading,
        change: each.stamp.change,
        time: each.stamp.time,
        dishes: each.items,
      }

      if each.effect is :void { :void(chit) } else { :add(chit) }
    }
    :cancellation => {
      adds = ticket.amendments.filter(each => each.is_sent_add()).flat_map(each => each.items)
      dishes = if ticket.sent_to.is_empty() { adds } else { @on_ticket(station, ticket) + adds }
      :cancellation(Chit { ..heading, dishes })
    }
  }
}

pub fn Tracked.was_sent(self, station: Name, kind: Kind, printer: Name) -> Bool {
  @tickets.get(station) is some(ticket) and ticket.recipients(kind).has(printer)
}

pub fn Tracked.confirm(edit self, station: Name, kind: Kind, printer: Name, has_station: Bool) {
  require @tickets.has(station)
  proved require @was_sent(station, kind, printer)
  claim @differs_only_at(old self, station)
    and @tickets[station].adds_confirmation((old @tickets)[station], kind, printer, has_station)

  @tickets[station].confirm(kind, printer, has_station)
}

// Whether this is `was` with every ticket canceled, and no other change to them.
pub spec fn Tracked.cancels(self, was: Tracked) -> Bool {
  identical(@order, was.order) and every station: Name {
    if was.tickets.get(station) is some(before) {
      @tickets.get(station) is some(ticket)
        and ticket.is_canceled
        and ticket.has_sends_of(before)
        and ticket.has_confirmations_of(before)
    } else {
      not @tickets.has(station)
    }
  }
}

pub fn Tracked.cancel(edit self) {
  claim every _, ticket in @tickets { ticket.is_canceled }
  claim @cancels(old self)

  for _, edit ticket in @tickets { ticket.cancel() }
}

pub fn Tracked.is_canceled(self) -> Bool {
  claim every _, ticket in @tickets { ticket.is_canceled == result }

  @tickets.any((_, ticket) => ticket.is_canceled)
}

pub fn Tracked.is_settled(self) -> Bool {
  claim result == every _, ticket in @tickets { ticket.is_settled() }

  @tickets.all((_, ticket) => ticket.is_settled())
}
