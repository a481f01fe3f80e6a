// Which of a ticket's slips each printer has to print next, and which printers are still owed one.
part of ticket

// Returns the next slip that `printer` has to print. `has_station` is whether the station's work
// goes there now.
pub fn Ticket.due_at(self, printer: Name, has_station: Bool) -> Kind? {
  claim (result == :original) == (has_station and @is_waiting() and not @is_canceled)
  claim if result == :cancellation {
    @owes_cancellation(printer) or (@is_canceled and has_station and @cook_awaits_cancellation())
  }

  claim if @owes_cancellation(printer) { result == :cancellation }
  claim if result is some(:amendment(at)) {
    @is_next(at, printer, has_station) and not @waits_for_copy(at)
  }

  claim every at in 0..@amendments.size {
    if @is_due(at, printer, has_station) {
      (result is some(:amendment(first)) and first <= at)
        or (result == :reprint and @waits_for_copy(at))
    }
  }

  claim if result == :reprint { has_station and @is_copy_due() }
  claim if has_station and @copy_turn is not none and not @is_canceled { result is not none }

  if @is_canceled { return @cancellation_due(printer, has_station) }
  if @is_waiting() {
    return if has_station { :original } else { none }
  }

  @amendment_due(printer, has_station) else @copy_due(has_station)
}

fn Ticket.cancellation_due(self, printer: Name, has_station: Bool) -> Kind? {
  is_owed = @is_owed(:cancellation, printer, @held_since(printer))
  if is_owed or (has_station and @cook_awaits_cancellation()) { :cancellation } else { none }
}

// The cook may have taken the ticket from a printer that has since failed, or been left.
fn Ticket.cook_awaits_cancellation(self) -> Bool {
  not @cook_saw_cancellation
    and (not @sent_to.is_empty() or @amendments.any(each => each.is_sent_add()))
}

// Returns the first void that the printer is owed, or else the first void or add that the cook
// hasn't seen, if the cook is looking there. If that's an add behind a copy, it returns the copy.
fn Ticket.amendment_due(self, printer: Name, has_station: Bool) -> Kind? {
  held_since = @held_since(printer)
  for at, each in @amendments {
    if @is_owed(:amendment(at), printer, held_since) { return :amendment(at) }
    if each.cook_was_told { continue }
    if not has_station { return none }

    // An add waits for a copy that was asked for before its change. A void never does.
    is_behind_copy = each.effect is :add and @has_waiting_copy() and at >= @copy_place()
    return if is_behind_copy { :reprint } else { :amendment(at) }
  }

  none
}

fn Ticket.copy_due(self, has_station: Bool) -> Kind? {
  if has_station and @has_waiting_copy() { :reprint } else { none }
}

// A void or the cancellation is owed to each printer that may have printed something before it,
// until that printer confirms it. The caller passes the printer's `held_since`, so that a walk
// through the amendments only works that out once.
fn Ticket.is_owed(self, kind: Kind, printer: Name, held_since: Size?) -> Bool {
  first = held_since else return false
  match kind {
    :original | :reprint => false
    :amendment(at) => first <= at and @is_stop(kind) and not @amendments[at].stands_at(printer)
    :cancellation => first <= @amendments.size and not @cancellation_printed_at.has(printer)
  }
}

// The first place at which `printer` may have printed the ticket, an add or a copy.
fn Ticket.held_since(self, printer: Name) -> Size? {
  claim every place: Size {
    (result is some(first) and first <= place) == @may_have_printed(printer, place)
  }

  if @sent_to.has(printer) { return 0 }
  by_copy = @copies_sent_to.get(printer)
  add = @amendments.find_where(each => each.is_add_sent_to(printer)) else return by_copy
  min(add + 1, by_copy else add + 1)
}

// The printers that are owed a void or the cancellation, as `status` lists them.
pub fn Ticket.printers_owed(self, kind: Kind) -> List<Name> {
  claim every printer: Name {
    if kind is :amendment(at) { result.has(printer) == @owes_void(at, printer) }
  }

  claim every printer: Name {
    if kind is :cancellation and @is_canceled { result.has(printer) == @owes_cancellation(printer) }
  }

  if not @is_stop(kind) { return [] }
  place = if kind is :amendment(at) { at } else { @amendments.size }
  @holders(place).filter(printer => @is_owed(kind, printer, @held_since(printer)))
}

// The printers that may have printed something before a place, in the order that slips name them:
// those that were sent the ticket, then an add, then a copy.
fn Ticket.holders(self, place: Size) -> List<Name> {
  require place <= @amendments.size
  claim every printer: Name { result.has(printer) == @may_have_printed(printer, place) }

  var printers = Set.of(@sent_to)
  for at in 0..place {
    invariant every printer: Name {
      printers.has(printer) == @was_sent_ticket_or_add(printer, at)
    }

    if @amendments[at].effect is :add { printers.extend(@amendments[at].sent_to) }
  }

  printers.extend(@copies_sent_to.keys().filter(printer => @was_sent_copy(printer, place)))
  printers.keys()
}

// Whether nothing is left to print.
pub fn Ticket.is_settled(self) -> Bool {
  // A ticket isn't put away while a cook could be missing a slip, or be cooking what's not wanted.
  claim if result and not @is_canceled {
    not @is_waiting()
      and @copy_turn is none
      and (every each in @amendments { each.cook_was_told })
      and every at in 0..@amendments.size {
        every printer: Name { not @owes_void(at, printer) }
      }
  }

  claim if result {
    every printer: Name { not @owes_cancellation(printer) }
  }

  claim if result and @is_canceled { not @cook_awaits_cancellation() }

  cook_knows = if @is_canceled {
    not @cook_awaits_cancellation()
  } else {
    not @is_waiting() and not @has_waiting_copy() and @amendments.all(each => each.cook_was_told)
  }

  cook_knows and @holders(@amendments.size).all(printer => @due_at(printer, false) is none)
}

pub proof fn settled_tickets_print_nothing(ticket: Ticket, printer: Name, has_station: Bool) {
  claim if ticket.is_settled() { ticket.due_at(printer, has_station) is none }
}
