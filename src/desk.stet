// Makes each change to the kitchen, and saves it before anyone can act on it.
//
// If a save fails, so does the call, and the desk mustn't be used again: it no longer knows what's
// on the disk.
import json { Json }
import ./fault { Fault }
import ./items
import ./kitchen { Kitchen }
import ./order { Change, Name, Order }
import ./routes { Routes }
import ./slip { Slip }
import ./status
import ./store { Damaged, Store }
import ./ticket { Kind }
import ./tracked { Tracked }

// What a till is told.
pub type Answer = done(Text) | refused(Text)

pub Answer is Json

pub type Desk { pub readonly kitchen: Kitchen, store: Store, next_turn: Size = 0 }
  // No call returns with a change to an order that's only in memory. An order that leaves memory
  // was saved with nothing left to print.
  claim every method except [update, save, close_if_settled] {
    if succeeds {
      every id, tracked in @kitchen.orders {
        identical((old @kitchen).orders.get(id), some(tracked)) or has_saved(tracked)
      }
    }
  }

  claim every method except [update, save, close_if_settled] {
    if succeeds {
      every id, _ in (old @kitchen).orders { @kitchen.orders.has(id) or has_saved_as_settled(id) }
    }
  }

spec fn has_saved(tracked: Tracked) -> Bool {
  last Store.save(_, saved) returned _ and identical(saved, tracked)
}

spec fn has_saved_as_settled(id: Name) -> Bool {
  last Store.save(_, saved) returned _ and saved.order.id == id and saved.is_settled()
}

// Takes up the work that the last run left.
pub fn open(take store: Store, take routes: Routes) -> Desk {
  claim if succeeds {
    last Store.open_orders returned saved
      and result.kitchen.holds_unsettled(saved.whole)
      and result.kitchen.missing_orders == saved.damaged
      and result.kitchen.warned.is_empty()
  }

  found = store.open_orders()
  for id in found.damaged { Log.line("{Damaged { id }}") }
  var desk = Desk { kitchen: Kitchen.new(routes, found.damaged), store }
  for tracked in found.whole {
    desk.next_turn = max(desk.next_turn, tracked.last_turn() + 1)
    for name, _ in tracked.tickets {
      if desk.kitchen.routes.stations.has(name) { continue }
      Log.line("order {tracked.order.id} is for the {name} station, which isn't in kitchen.json")
    }

    desk.kitchen.add(tracked)
    desk.close_if_settled(tracked.order.id)
  }

  desk
}

// A till that got no answer can send the same order again, and it only prints once.
pub fn Desk.place(edit self, order: Order, time: Str) -> Answer {
  // An order is only accepted if it's on record already, or has just been saved and is waiting.
  claim if succeeds and result is :done(_) {
    (last Desk.find returned some(known) and known.order == order and not known.is_canceled())
      or (@kitchen.orders.get(order.id) is some(added)
        and has_saved(added)
        and added.order == order
        and every _, ticket in added.tickets { ticket.is_new() })
  }

  // If its id has a tombstone, each ticket is saved as sent to every printer that its station may
  // use, and only then is the tombstone removed. Any other new order's tickets are unsent.
  claim before Kitchen.add(_, _) { Store.has_tombstone(_, order.id) returned _ }
  claim if succeeds and last Store.has_tombstone returned has_tombstone {
    @kitchen.orders.get(order.id) is some(added) and every name, ticket in added.tickets {
      if has_tombstone {
        @kitchen.routes.stations.get(name) is some(station)
          and ticket.sent_to.first() == station.printer
          and every neighbor in station.neighbors { ticket.sent_to.has(neighbor) }
      } else {
        ticket.sent_to.is_empty()
      }
    }
  }

  claim before Store.remove_tombstone(_, removed) { removed == order.id and Store.save returned _ }

  // A new order is only refused for a station that the kitchen doesn't have.
  claim if succeeds and Desk.find(id: order.id) returned none and Store.has_tombstone never failed {
    (result is :done(_)) == order.dishes.all(dish => @kitchen.routes.stations.has(dish.station))
  }

  claim if succeeds and result is :refused(_) { identical(@kitchen, old @kitchen) }

  id = order.id
  if (@find(id) catch e { return :refused("{e}") }) is some(known) {
    if known.order != order { return :refused("a different order already has the id {id}") }
    if known.is_canceled() { return :refused("order {id} has been canceled") }
    return :done("order {id} was already accepted{allergy_warnings(order)}")
  }

  if @unknown_station(order) is some(name) { return no_such_station(name) }

  // The record of where a damaged order had printed is lost, so it may have printed anywhere.
  has_tombstone = @store.has_tombstone(id) catch e { return :refused("{e}") }
  sent_before = if has_tombstone { @kitchen.routes.printers_by_station() } else { Map() }
  turn = @take_turn()
  @kitchen.add(Tracked.new(order, turn, time, sent_before))
  @save(id)
  if has_tombstone { @store.remove_tombstone(id) }
  :done("order {id} is accepted{allergy_warnings(order)}")
}

// The latest change can be sent again too.
pub fn Desk.change(edit self, change: Change, time: Str) -> Answer {
  // A change is only accepted if it's the latest on record, or has just been saved as that.
  claim if succeeds and result is :done(_) {
    last Desk.find returned some(known)
      and not known.is_canceled()
      and if known.last_change == change {
        identical(@kitchen, old @kitchen)
      } else {
        last Store.save(_, saved) returned _
          and saved.order == known.order
          and saved.last_change == change
          and if known.adds_up() { saved.adds_up() }
      }
  }

  // Any other has to be the next, for the same table and for stations that the kitchen has.
  claim if succeeds and last Desk.find returned some(known) and not known.is_canceled() {
    (result is :done(_))
      == (known.last_change == change
        or (change.change == (known.last_change?.change else 0) + 1
          and change.table == known.order.table
          and change.dishes.all(dish => (old @kitchen).routes.stations.has(dish.station))))
  }

  claim Desk.find(id: change.id) called and Desk.find.calls.size == 1
  claim @kitchen.keeps_other_orders(old @kitchen, change.id)
  claim if succeeds and result is :refused(_) {
    identical(@kitchen, old @kitchen) and Store.save never called
  }

  id = change.id
  known = @look_up(id) catch e { return e.refusal(id) }
  if known.is_canceled() { return :refused("order {id} has been canceled") }
  subject = "change {change.change} to order {id}"
  wanted = change.order()
  if known.last_change == change {
    return :done("{subject} was already accepted{allergy_warnings(wanted)}")
  }

  if change.change != known.next_change() {
    return :refused("order {id} expects change {known.next_change()}")
  }

  if change.table != known.order.table {
    return :refused("a change can't alter order {id}'s table")
  }

  if @unknown_station(wanted) is some(name) { return no_such_station(name) }
  turn = @take_turn()
  @update(known, (edit kitchen) => kitchen.change(change, turn, time))
  :done("{subject} is accepted{allergy_warnings(wanted)}")
}

fn Desk.unknown_station(self, order: Order) -> Name? {
  order.stations().first_where(name => not @kitchen.routes.stations.has(name))
}

fn no_such_station(name: Name) -> Answer { :refused("the kitchen has no station named {name}") }

// The lines that follow the acceptance of an order or a change.
fn allergy_warnings(order: Order) -> Text {
  var lines = ""
  for at, dish in order.dishes {
    if items.of_dish(dish).recipe.has_inexact_allergy() {
      lines.add("\ntell the cook: the allergy note of dish {at + 1} won't print exactly")
    }
  }

  lines
}

pub fn Desk.cancel(edit self, id: Name) -> Answer {
  // An order that's on record can always be canceled, and the answer waits until that's saved.
  claim if succeeds { (result is :done(_)) == (Desk.find(id: id) returned some(_)) }
  claim if succeeds and result is :done(_) {
    last Desk.find returned some(known)
      and (known.is_canceled() or (last Store.save(_, saved) returned _ and saved.cancels(known)))
  }

  claim @kitchen.keeps_other_orders(old @kitchen, id)

  known = @look_up(id) catch e {
    return if e is :unknown { @nothing_to_cancel(id) } else { e.refusal(id) }
  }

  if known.is_canceled() { return :done("order {id} was already canceled") }
  @update(known, (edit kitchen) => kitchen.cancel(id))
  :done("order {id} is canceled")
}

// Cooks may have a damaged order's tickets, but only the till can say what was on them.
fn Desk.nothing_to_cancel(self, id: Name) -> Answer {
  has_tombstone = @store.has_tombstone(id) catch e { return :refused("{e}") }
  if not has_tombstone { return NotFound.unknown.refusal(id) }
  :refused("order {id} was damaged: send it again, then cancel it")
}

// A cook who asks again before the copy has printed gets the same answer, and no second copy.
pub fn Desk.reprint(edit self, id: Name, station: Name) -> Answer {
  // It's accepted just for an uncanceled order that has dishes for the station now.
  claim if succeeds {
    (result is :done(_))
      == (last Desk.find returned some(known)
        and not known.is_canceled()
        and (known.last_change?.dishes else known.order.dishes).any(
          dish => dish.station == station
        ))
  }

  // The answer waits until the ticket or a copy is saved as still to print. No other station's
  // slips are touched.
  claim if succeeds and result is :done(_) {
    last Desk.find returned some(known)
      and @kitchen.orders.get(id) is some(now)
      and has_saved(now)
      and now.differs_only_at(known, station)
      and now.tickets[station].adds_copy(known.tickets[station], old @next_turn)
  }

  claim Desk.find(id: id) called and Desk.find.calls.size == 1
  claim @kitchen.keeps_other_orders(old @kitchen, id)
  claim if succeeds and result is :refused(_) {
    identical(@kitchen, old @kitchen) and Store.save never called
  }

  known = @look_up(id) catch e { return e.refusal(id) }
  if known.is_canceled() { return :refused("order {id} has been canceled") }
  if not known.has_dishes_for(station) { return :refused("order {id} has no ticket for {station}") }
  turn = @take_turn()
  @update(known, (edit kitchen) => kitchen.reprint(id, station, turn))
  :done("reprint of order {id} for {station} is accepted")
}

pub fn Desk.kitchen_status(self) -> Answer {
  :done(status.of_kitchen(@kitchen, @damaged_files() catch e { return :refused("{e}") }))
}

// The missing orders whose files are still there. Once one is removed, a new order may take its id.
fn Desk.damaged_files(self) -> List<Name> {
  if @kitchen.missing_orders.is_empty() { return [] }
  on_disk = Set.of(@store.open_ids())
  @kitchen.missing_orders.filter(id => on_disk.has(id) and not @kitchen.orders.has(id))
}

pub fn Desk.status_of(self, id: Name) -> Answer {
  known = @look_up(id) catch e { return e.refusal(id) }
  :done(status.of_order(known))
}

type NotFound = unknown | unreadable(reason: Text)

fn NotFound.refusal(self, id: Name) -> Answer {
  match self {
    :unknown => :refused("there's no order {id}")
    :unreadable(reason) => :refused(reason)
  }
}

// Returns the order that a till has named. A record that can't be read only holds up that order, so
// unlike a failed save, it ends in a refusal.
fn Desk.look_up(self, id: Name) -> Tracked {
  (@find(id) catch e { fail NotFound.unreadable("{e}") }) else fail NotFound.unknown
}

// It changes no order, but the store leaves a tombstone for a damaged file.
fn Desk.find(self, id: Name) -> Tracked? {
  claim if succeeds and result is some(known) { known.order.id == id }
  claim if @kitchen.orders.has(id) {
    succeeds and identical(result, @kitchen.orders.get(id))
  } else {
    fails or (last Store.find_or_leave_tombstone(_, id) returned found and identical(found, result))
  }

  if @kitchen.orders.get(id) is some(known) { return known }

  // A damaged file may read well by now, or under another spelling on a disk that ignores case. But
  // its order wasn't taken up, so it wouldn't print, and a cancellation would replace the file.
  if @kitchen.missing_orders.any(other => other.equals_no_case_ascii(id)) and @store.has_open(id) {
    fail Damaged { id }
  }

  @store.find_or_leave_tombstone(id)
}

// Returns what a printer should print next, which it then has to confirm or fail.
pub fn Desk.next_slip(edit self, printer: Name) -> Slip? {
  // Even after a power cut, the keeper knows of every slip of an order that may have printed.
  claim if succeeds and result is some(slip) and slip.chit() is some(chit) {
    last Kitchen.start_job returned some((:for_order(_, _, kind), _))
      and last Store.save(_, saved) returned _
      and saved.order.id == chit.order
      and saved.was_sent(chit.station, kind, printer)
  }

  claim if succeeds {
    last Kitchen.start_job(_, printer) returned started and result == started.map(pair => pair.1)
  }

  (job, slip) = try @kitchen.start_job(printer)
  if job is :for_order(id, _, _) { @save(id) }
  slip
}

pub fn Desk.confirm(edit self, printer: Name) {
  claim Kitchen.finish_job(printer: printer) called and Kitchen.finish_job.calls.size == 1

  if @kitchen.finish_job(printer) is some(id) { @save(id) }
}

pub fn Desk.pass_test(edit self, printer: Name) {
  claim Kitchen.pass_test(printer: printer) called and Kitchen.pass_test.calls.size == 1

  Log.line("the {printer} printer passed its test print")
  @kitchen.pass_test(printer)
}

pub fn Desk.report_fault(edit self, printer: Name, fault: Fault) {
  claim @kitchen.routes.health(printer) == :failed(fault) and not @kitchen.printing.has(printer)

  if @kitchen.routes.health(printer) != :failed(fault) {
    Log.line("the {printer} printer {fault.words}")
  }

  @kitchen.report_fault(printer, fault)
}

fn Desk.take_turn(edit self) -> Size {
  @next_turn += 1
  @next_turn - 1
}

// Reopens the order if it had finished, applies `alter`, and saves it.
inline fn Desk.update(edit self, take known: Tracked, alter: fn(edit Kitchen)) {
  id = copy known.order.id
  if not @kitchen.orders.has(id) { @kitchen.add(known) }
  alter(edit @kitchen)
  @save(id)
}

fn Desk.save(edit self, id: Name) {
  @store.save(@kitchen.orders[id])
  @close_if_settled(id)
}

fn Desk.close_if_settled(edit self, id: Name) {
  require @kitchen.orders.has(id)
  claim @kitchen.keeps_other_orders(old @kitchen, id)
  claim (old @kitchen).orders[id].is_settled() or identical(@kitchen, old @kitchen)
  claim before Store.close(_, closed) { closed == id and (old @kitchen).orders[id].is_settled() }

  if @kitchen.close_if_settled(id) { @store.close(id) }
}
