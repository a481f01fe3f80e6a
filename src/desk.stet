// Makes each change to the kitchen, and saves it before anyone can act on it.
//
// If a save fails, so does the call, and the desk mustn't be used again: it no longer knows what's
// on the disk.
import json { Json }
import ./fault { Fault }
import ./kitchen { Kitchen }
import ./order { Name, Order }
import ./routes { Routes }
import ./slip { Slip }
import ./status
import ./store { Store }
import ./tracked { Tracked }

// What a till is told.
pub type Answer = done(Text) | refused(Text)

pub Answer is Json

pub type Desk { pub readonly kitchen: Kitchen, store: Store, next_number: Size = 0 }

// Takes up the work that the last run left.
pub fn open(take store: Store, take routes: Routes) -> Desk {
  var desk = Desk { kitchen: Kitchen.new(routes), store }
  for tracked in desk.store.open_orders() {
    desk.next_number = tracked.number + 1
    for name, _ in tracked.tickets {
      if desk.kitchen.routes.stations.has(name) { continue }
      Log.line("order {tracked.order.id} is for the {name} station, which isn't in kitchen.json")
    }

    desk.kitchen.add(tracked)
    desk.close_if_settled(tracked.order.id)
  }

  desk
}

// A till that got no answer can send the same order again, and it only prints once.
pub fn Desk.place(edit self, order: Order, time: Str) -> Answer {
  id = order.id
  if (@find(id) catch e { return :refused("{e}") }) is some(known) {
    if known.order != order { return :refused("a different order already has the id {id}") }
    if known.is_canceled() { return :refused("order {id} has been canceled") }
    return :done("order {id} was already accepted")
  }

  if order.stations().first_where(name => not @kitchen.routes.stations.has(name)) is some(name) {
    return :refused("the kitchen has no station named {name}")
  }

  @kitchen.add(Tracked.new(order, @next_number, time))
  @next_number += 1
  @save(id)
  :done("order {id} is accepted")
}

pub fn Desk.cancel(edit self, id: Name) -> Answer {
  known = (@find(id) catch e { return :refused("{e}") }) else return no_such_order(id)
  if known.is_canceled() { return :done("order {id} was already canceled") }
  if not @kitchen.orders.has(id) { @kitchen.add(known) }
  @kitchen.cancel(id)
  @save(id)
  :done("order {id} is canceled")
}

pub fn Desk.status_of(self, id: Name) -> Answer {
  known = (@find(id) catch e { return :refused("{e}") }) else return no_such_order(id)
  :done(status.of_order(known))
}

fn Desk.find(self, id: Name) -> Tracked? { @kitchen.orders.get(id) else @store.closed_order(id) }

fn no_such_order(id: Name) -> Answer { :refused("there's no order {id}") }

// Returns what a printer should print next, which it then has to confirm or fail.
pub fn Desk.next_slip(edit self, printer: Name) -> Slip? {
  // Even after a power cut, the keeper knows of every ticket that may have printed.
  claim if succeeds and result is some(:ticket(_) | :cancellation(_)) { Store.save returned _ }

  (job, slip) = try @kitchen.start_job(printer)
  if job is :for_order(id, _, _) { @save(id) }
  slip
}

pub fn Desk.confirm(edit self, printer: Name) {
  if @kitchen.finish_job(printer) is some(id) { @save(id) }
}

pub fn Desk.pass_test(edit self, printer: Name) {
  Log.line("the {printer} printer passed its test print")
  @kitchen.pass_test(printer)
}

pub fn Desk.report_fault(edit self, printer: Name, fault: Fault) {
  if @kitchen.routes.health(printer) != :failed(fault) {
    Log.line("the {printer} printer {fault.words}")
  }

  @kitchen.report_fault(printer, fault)
}

fn Desk.save(edit self, id: Name) {
  @store.save(@kitchen.orders[id])
  @close_if_settled(id)
}

fn Desk.close_if_settled(edit self, id: Name) {
  if @kitchen.close_if_settled(id) { @store.close(id) }
}
