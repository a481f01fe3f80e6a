// The open orders, and what each printer should print next. It does no input or output.
import ./fault { Fault }
import ./order { Change, Name }
import ./routes { Notice, Routes }
import ./slip { Slip }
import ./ticket { Kind }
import ./tracked { Tracked }

pub type Job = missing_orders | notice(Notice) | for_order(id: Name, station: Name, kind: Kind)

// `orders` is oldest first. `printing` has the job of each printer that's busy. `missing_orders`
// are those whose files were damaged at startup, and `warned` has the printers that have named
// them.
pub type Kitchen {
  pub readonly routes: Routes,
  pub readonly orders: Map<Name, Tracked> = Map(),
  pub readonly printing: Map<Name, Job> = Map(),
  pub readonly missing_orders: List<Name>,
  pub readonly warned: List<Name> = [],
}
  claim every id, tracked in @orders { tracked.order.id == id }
  claim every printer, job in @printing {
    if job is :notice(:moved_here(station)) { @routes.stand_ins.get(station)?.printer == printer }
  }

  // A ticket stays unconfirmed until its printer confirms it.
  claim every method except [finish_job] { @has_confirmations_of(old self) }

  // No send is forgotten, and no order is dropped with something left to print.
  claim every method { @remembers_sends_of(old self) }
  claim every method except [close_if_settled] {
    every id, _ in old @orders { @orders.has(id) }
  }

  claim every method except [start_job, finish_job, report_fault] {
    identical(@printing, old @printing)
  }

  // Only a test print puts a printer to work, and only a confirmed notice opens it to a station.
  claim every method except [pass_test] { @routes.trusts_no_more_than(old @routes) }
  claim every method except [finish_job] { @routes.posts_no_more_than(old @routes) }

  // No missing order is forgotten, and a printer has only named them once it confirms that.
  claim every method { @missing_orders == old @missing_orders }
  claim every method except [finish_job] { @warned == old @warned }

spec fn Kitchen.has_confirmations_of(self, was: Kitchen) -> Bool {
  every id, before in was.orders {
    if @orders.get(id) is some(now) {
      every station, ticket in before.tickets {
        now.tickets.has(station) and now.tickets[station].has_confirmations_of(ticket)
      }
    }
  }
}

spec fn Kitchen.remembers_sends_of(self, was: Kitchen) -> Bool {
  every id, before in was.orders {
    if @orders.get(id) is some(now) {
      every station, ticket in before.tickets {
        now.tickets.has(station) and now.tickets[station].remembers_sends_of(ticket)
      }
    }
  }
}

pub spec fn Kitchen.keeps_other_orders(self, was: Kitchen, id: Name) -> Bool {
  every other: Name {
    other == id or identical(@orders.get(other), was.orders.get(other))
  }
}

pub spec fn Kitchen.holds_unsettled(self, saved: [Tracked]) -> Bool {
  every tracked in saved {
    tracked.is_settled() or identical(@orders.get(tracked.order.id), some(tracked))
  }
}

spec fn Kitchen.keeps_other_jobs(self, was: Kitchen, printer: Name) -> Bool {
  every other: Name {
    other == printer or @printing.get(other) == was.printing.get(other)
  }
}

// While a station's own printer is down, its work goes to the neighbor that was sent its notice,
// even before that's confirmed. So only one neighbor has such a notice, and it isn't withdrawn.
pub proof fn work_stays_with_its_notice(kitchen: Kitchen, station: Name, neighbor: Name) {
  claim if kitchen.routes.stations.get(station) is some(own)
      and kitchen.routes.health(own.printer) is :failed(_)
      and (kitchen.routes.is_posted(station, neighbor)
        or kitchen.printing.get(neighbor) == :notice(:moved_here(station))) {
    kitchen.routes.printer_for(station) == neighbor
  }
}

pub fn Kitchen.new(take routes: Routes, take missing_orders: List<Name>) -> Kitchen {
  Kitchen { routes, missing_orders }
}

pub fn Kitchen.add(edit self, take tracked: Tracked) {
  require not @orders.has(tracked.order.id)
  claim identical(@orders.get((old tracked).order.id), some(old tracked))
  claim @keeps_other_orders(old self, (old tracked).order.id)

  @orders[tracked.order.id] = tracked
}

pub fn Kitchen.cancel(edit self, id: Name) {
  require @orders.has(id)
  claim @orders[id].cancels((old @orders)[id]) and @keeps_other_orders(old self, id)

  @orders[id].cancel()
}

pub fn Kitchen.change(edit self, change: Change, turn: Size, time: Str) {
  require @orders.has(change.id)
  proved require not @orders[change.id].is_canceled()
  proved require change.change == @orders[change.id].next_change()
  claim @orders[change.id].last_change == change and @keeps_other_orders(old self, change.id)

  @orders[change.id].change(change, turn, time)
}

pub fn Kitchen.reprint(edit self, id: Name, station: Name, turn: Size) {
  require @orders.has(id)
  proved require @orders[id].has_dishes_for(station)
  claim @keeps_other_orders(old self, id)
    and @orders[id].differs_only_at((old @orders)[id], station)
    and @orders[id].tickets[station].adds_copy((old @orders)[id].tickets[station], turn)

  @orders[id].reprint(station, turn)
}

// Forgets an order if it has nothing left to print, and returns whether it did.
pub fn Kitchen.close_if_settled(edit self, id: Name) -> Bool {
  require @orders.has(id)
  claim every other, tracked in old @orders { @orders.has(other) or tracked.is_settled() }
  claim if result {
    not @orders.has(id) and @keeps_other_orders(old self, id)
  } else {
    identical(self, old self)
  }

  if not @orders[id].is_settled() { return false }
  @orders.retain((other, _) => other != id)
  true
}

pub fn Kitchen.pass_test(edit self, printer: Name) {
  claim identical(@orders, old @orders)
  claim every other: Name {
    @routes.health(other) == if other == printer { :working } else { (old @routes).health(other) }
  }

  @routes.pass_test(printer)
}

// The printer's job is due again. It stays on record as having been sent there.
pub fn Kitchen.report_fault(edit self, printer: Name, fault: Fault) {
  claim identical(@orders, old @orders)
  claim @routes.health(printer) == :failed(fault)
  claim every station: Name { not @routes.is_posted(station, printer) }
  claim not @printing.has(printer) and @keeps_other_jobs(old self, printer)

  @routes.report_fault(printer, fault)
  @printing.swap_remove(printer)
}

// Gives a free printer its next job, and returns the slip to print.
pub fn Kitchen.start_job(edit self, printer: Name) -> (Job, Slip)? {
  claim if result is not none { @routes.health(printer) is :working }

  // The job that a printer will confirm is the one that it was given.
  claim if result is some((job, _)) {
    not (old @printing).has(printer)
      and @printing.get(printer) == job
      and @keeps_other_jobs(old self, printer)
  } else {
    identical(self, old self)
  }

  // A ticket only goes where its cook is looking, says where it went before, and is put on record.
  claim if result is some((job, :ticket(chit))) {
    job is :for_order(id, station, kind)
      and @routes.serves(printer, station)
      and not (old @orders)[id].tickets[station].is_canceled
      and (old @orders)[id].tickets[station].was_sent_before_to(kind, chit.sent_before)
      and (kind is :original or not chit.sent_before.is_empty())
      and @orders[id].was_sent(station, kind, printer)
  }

  // An order's slip has all of its dishes, and only its send is put on record.
  claim if result is some((:for_order(id, station, kind), slip)) {
    (old @orders)[id].is_shown_by(slip, station, kind)
      and identical(@routes, old @routes)
      and @keeps_other_orders(old self, id)
      and @orders[id].differs_only_at((old @orders)[id], station)
      and @orders[id].tickets[station].adds_send((old @orders)[id].tickets[station], kind, printer)
  } else {
    identical(@orders, old @orders) and if result is some((_, slip)) { slip.chit() is none }
  }

  claim if result is some((job, _)) { (old self).is_needed(job, printer) }

  // The notice that will go on record is the one on the paper.
  claim if result is some((:notice(notice), slip)) {
    match notice {
      :moved_here(station) => slip is :moved_here(named, _) and named == station
      :moved_away(station, to) => slip == :moved_away(station, to)
    }
  }

  // Until a printer has named the missing orders, it's given that slip and no other.
  claim if result is some((job, slip)) {
    (job is :missing_orders) == @owes_missing_orders(printer)
      and (job is :missing_orders) == (slip is :missing_orders(_))
      and if slip is :missing_orders(ids) { ids == @missing_orders }
  }

  // A working printer never stands idle while there's something for it to print.
  claim if result is none and @routes.health(printer) is :working and not @printing.has(printer) {
    @has_nothing_for(printer)
  }

  if @routes.health(printer) is not :working or @printing.has(printer) { return none }
  job = try @next_job(printer)
  if job is :notice(:moved_here(station)) { @routes.appoint(station, printer) }
  @printing[printer] = job
  slip = match job {
    :missing_orders => Slip.missing_orders(@missing_orders)
    :notice(:moved_here(station)) => Slip.moved_here(station, @reason_for_move(station))
    :notice(:moved_away(station, to)) => Slip.moved_away(station, to)
    :for_order(id, station, kind) => @orders[id].send(station, kind, printer)
  }

  (job, slip)
}

// Nobody is told to stop a dish that's wanted, or to cook one that has printed or is printing. A
// ticket, an add or a copy only goes where its cook is looking. A void, an add or a copy waits for
// the slips before it, and none is sent once the order is canceled.
spec fn Kitchen.is_needed(self, job: Job, printer: Name) -> Bool {
  if job is :for_order(id, station, kind) {
    @orders.get(id) is some(tracked)
      and tracked.tickets.get(station) is some(ticket)
      and ticket.is_canceled == (kind is :cancellation)
      and (ticket.is_stop(kind) or (@routes.serves(printer, station) and not @is_printing(job)))
      and match kind {
        :original => ticket.is_waiting()
        :reprint => ticket.is_copy_due()
        :amendment(at) => ticket.is_next(at, printer, @routes.serves(printer, station))
        :cancellation => true
      }
  }
}

// Whether `printer` has yet to name the missing orders.
spec fn Kitchen.owes_missing_orders(self, printer: Name) -> Bool {
  not @missing_orders.is_empty() and not @warned.has(printer)
}

// Whether `printer` may stand idle.
spec fn Kitchen.has_nothing_for(self, printer: Name) -> Bool {
  not @owes_missing_orders(printer)
    and @owes_no_cancellation(printer)
    and @routes.serves_all_routed_to(printer)
    and @leaves_no_ticket_waiting(printer)
    and @leaves_no_amendment_waiting(printer)
    and @leaves_no_copy_waiting(printer)
}

spec fn Kitchen.owes_no_cancellation(self, printer: Name) -> Bool {
  every _, tracked in @orders {
    every _, ticket in tracked.tickets { not ticket.owes_cancellation(printer) }
  }
}

spec fn Kitchen.leaves_no_ticket_waiting(self, printer: Name) -> Bool {
  every id, tracked in @orders {
    every station, ticket in tracked.tickets {
      if @routes.serves(printer, station) and not ticket.is_canceled and ticket.is_waiting() {
        @is_printing(:for_order(id, station, :original))
      }
    }
  }
}

spec fn Kitchen.leaves_no_amendment_waiting(self, printer: Name) -> Bool {
  every id, tracked in @orders {
    every station, ticket in tracked.tickets {
      every at, each in ticket.amendments {
        if ticket.is_due(at, printer, @routes.serves(printer, station)) {
          kind: Kind = if ticket.waits_for_copy(at) { :reprint } else { :amendment(at) }
          each.effect is :add and @is_printing(:for_order(id, station, kind))
        }
      }
    }
  }
}

// A copy only waits while another printer has it, or the station's slip before it.
spec fn Kitchen.leaves_no_copy_waiting(self, printer: Name) -> Bool {
  every id, tracked in @orders {
    every station, ticket in tracked.tickets {
      if @routes.serves(printer, station)
          and not ticket.is_canceled
          and ticket.copy_turn is not none {
        ticket.due_at(printer, true) is some(kind) and @is_printing(:for_order(id, station, kind))
      }
    }
  }
}

fn Kitchen.is_printing(self, job: Job) -> Bool { @printing.any((_, other) => other == job) }

fn Kitchen.next_job(self, printer: Name) -> Job? {
  claim if result is some(job) { @is_needed(job, printer) }
  claim if result is some(:notice(:moved_here(station))) { @routes.moves_to(station, printer) }
  claim (result == :missing_orders) == @owes_missing_orders(printer)
  claim if result is none { @has_nothing_for(printer) }

  if not @missing_orders.is_empty() and not @warned.has(printer) { return :missing_orders }
  if @routes.notice_due(printer) is some(notice) { return :notice(notice) }
  served = @routes.stations.keys().filter(station => @routes.serves(printer, station))
  @most_urgent(printer, served)
}

// Cancellations and voids go ahead of tickets, adds and copies, since the dish may be on the stove.
fn Kitchen.most_urgent(self, printer: Name, served: [Name]) -> Job? {
  proved require every station: Name { served.has(station) == @routes.serves(printer, station) }
  claim if result is some(job) { job is :for_order(_, _, _) and @is_needed(job, printer) }
  claim if result is none {
    every id, tracked in @orders {
      every station, ticket in tracked.tickets {
        if ticket.due_at(printer, served.has(station)) is some(kind) {
          not ticket.is_stop(kind) and @is_printing(:for_order(id, station, kind))
        }
      }
    }
  }

  var oldest: Job? = none, oldest_turn = 0
  for id, tracked in @orders {
    for station, ticket in tracked.tickets {
      kind = ticket.due_at(printer, served.has(station)) else continue
      if ticket.is_stop(kind) { return :for_order(id, station, kind) }
      turn = tracked.turn_of(ticket, kind)
      if oldest is not none and oldest_turn <= turn { continue }
      job = Job.for_order(id, station, kind)

      // A neighbor may be halfway through a ticket when the station's own printer comes back.
      if not @is_printing(job) { (oldest, oldest_turn) = (job, turn) }
    }
  }

  oldest
}

fn Kitchen.reason_for_move(self, station: Name) -> Text {
  printer = @routes.stations[station].printer
  :failed(fault) = @routes.health(printer) else panic("a station only moves if its printer fails")
  "The {printer} printer {fault.words}."
}

// Records that the printer has confirmed its job. Returns the id of the order that this changed.
pub fn Kitchen.finish_job(edit self, printer: Name) -> Name? {
  claim not @printing.has(printer) and @keeps_other_jobs(old self, printer)

  // The confirmation goes to the slip that this printer was sent, and to no other.
  claim if (old @printing).get(printer) is some(:for_order(id, station, kind))
      and (old @orders).get(id) is some(before)
      and before.was_sent(station, kind, printer) {
    result == id
      and @keeps_other_orders(old self, id)
      and @orders[id].differs_only_at(before, station)
      and @orders[id].tickets[station].adds_confirmation(
        before.tickets[station],
        kind,
        printer,
        @routes.serves(printer, station),
      )
  } else {
    result is none and identical(@orders, old @orders)
  }

  claim if (old @printing).get(printer) is some(:notice(notice)) {
    @routes.adds_notice(old @routes, notice, printer)
  } else {
    identical(@routes, old @routes)
  }

  claim @warned
    == if (old @printing).get(printer) == :missing_orders {
      old @warned + [printer]
    } else {
      old @warned
    }

  match @printing.swap_remove(printer) else panic("only a busy printer confirms a job") {
    :missing_orders => {
      @warned.push(printer)
      none
    }
    :notice(notice) => {
      @routes.confirm(notice, printer)
      none
    }
    :for_order(id, station, kind) => {
      // The order is gone if another printer's copy of a cancellation or a void has settled it. Its
      // id may even belong to a new order by now, which this slip says nothing about.
      edit tracked = @orders.get(id) else return none
      if not tracked.was_sent(station, kind, printer) { return none }
      tracked.confirm(station, kind, printer, @routes.serves(printer, station))
      id
    }
  }
}
