// One station's ticket, and the voids, adds and copies that follow it: where each may have printed,
// and who has been told that they're canceled.
//
// A slip may print as soon as it's sent, whatever the printer says later. So each send is recorded
// before it's made, and is never forgotten.
//
// The voids and adds are its amendments. A place among them counts the ones before it, so the
// ticket is at place 0, and the cancellation is at the last.
part ticket_due, ticket_specs

import json { Json }
import ./amendment { Amendment, Stamp }
import ./items { Item, Recipe }
import ./order { ChangeNumber, Name }

pub type Kind = original | reprint | amendment(at: Size) | cancellation

// What the ticket itself lists. It's `absent` if only a change brought the station into the order.
pub type Original = as_ordered | rewritten(List<Item>) | absent

// A station's dishes as they stood after `change`, and how many voids and adds it had had by then.
pub data Snapshot { change: ChangeNumber?, items: List<Item>, place: Size }

// A copy that has been asked for, until it's confirmed. It lists the station's dishes as they
// stand, or once the order has changed since, those in its `snapshot`.
pub data WaitingCopy { turn: Size, snapshot: read Snapshot? }

pub type Ticket {
  pub readonly original: Original = :as_ordered,
  pub readonly sent_to: List<Name> = [],
  pub readonly printed_at: Name? = none,
  // A WaitingCopy is saved as these two, which code reads through `waiting_copy`.
  pub readonly copy_turn: Size? = none,
  pub readonly copy_snapshot: Snapshot? = none,
  // The printers that were sent a copy, each with the place of its first among the amendments.
  pub readonly copies_sent_to: Map<Name, Size> = Map(),
  pub readonly copies_printed_at: List<Name> = [],
  // In the sequence that they print in.
  pub readonly amendments: List<Amendment> = [],
  pub readonly is_canceled: Bool = false,
  pub readonly cancellation_sent_to: List<Name> = [],
  pub readonly cancellation_printed_at: List<Name> = [],
  // Whether the cancellation has printed where the station's cook was looking.
  pub readonly cook_saw_cancellation: Bool = false,
}
  // A ticket that still takes changes in has no voids or adds.
  claim @amendments.size == 0 or @original is :absent or @sent_to.size > 0

  claim if @copy_snapshot is some(snapshot) {
    @copy_turn is not none and snapshot.place <= @amendments.size
  }

  // By the time that a copy is due, it has a printer to name, and so is marked as a possible
  // repeat.
  claim @copy_turn is none or @sent_to.size > 0 or any at, each in @amendments {
    at < (@copy_snapshot?.place else @amendments.size) and each.effect is :add
  }

  claim every each in @amendments { not each.cook_was_told or each.sent_to.size > 0 }

  claim every method { @remembers_sends_of(old self) }
  claim every method { @is_canceled or not (old self).is_canceled }
  claim every method except [confirm] { @has_confirmations_of(old self) }
  claim every method except [confirm, reprint] { @copy_turn == old @copy_turn }

  // A void or an add is never rewritten or merged, and nor is a ticket that has been sent.
  claim every method { @keeps_slips_of(old self) }
  claim every method except [change] { @has_slips_of(old self) }
  claim every method except [change] { @adds_up_as(old self) }
  claim every method except [change, confirm] { @copy_snapshot == old @copy_snapshot }

pub Ticket is Json { cook_saw_cancellation as "cook_was_told" }

// `sent_to` has the printers that may have printed it under a record that has been lost.
pub fn Ticket.new(take sent_to: List<Name> = []) -> Ticket {
  claim result.is_new() and result.sent_to == old sent_to

  Ticket { sent_to }
}

pub fn Ticket.absent() -> Ticket { Ticket { original: :absent } }

// Takes the station from the dishes in `before`, which is how it stands now, to those in `after`.
pub fn Ticket.change(edit self, before: Snapshot, after: [Item], stamp: Stamp) {
  proved require before.place == @amendments.size
  claim @is_canceled == old @is_canceled and @follows(old self, before.items, after)
  claim every recipe: Recipe {
    @net_from_copy(after, recipe) - (old self).net_from_copy(before.items, recipe)
      == items.total(after, recipe) - items.total(before.items, recipe)
  }

  // A copy that's waiting goes on listing the dishes that it was asked for with.
  if @waiting_copy() is some(waiting) and waiting.snapshot is none { @copy_snapshot = before }

  if @original is not :absent and @sent_to.is_empty() {
    @original = :rewritten(after)
    return
  }

  voided = items.excess(before.items, after)
  added = items.excess(after, before.items)
  if not voided.is_empty() {
    @amendments.push(Amendment { effect: :void, stamp, items: voided })
  }

  if not added.is_empty() {
    @amendments.push(Amendment { effect: :add, stamp, items: added })
  }
}

// Whether the ticket itself has dishes, and no printer has confirmed it.
pub fn Ticket.is_waiting(self) -> Bool {
  claim result == (@printed_at is none and @original is not :absent and @original != :rewritten([]))

  @printed_at is none and match @original {
    :as_ordered => true
    :rewritten(listed) => not listed.is_empty()
    :absent => false
  }
}

pub fn Ticket.waiting_copy(self) -> WaitingCopy? {
  WaitingCopy { turn: try @copy_turn, snapshot: @copy_snapshot }
}

pub fn Ticket.has_waiting_copy(self) -> Bool { @waiting_copy() is not none }

// A copy is always marked with the printers that had its dishes before, so it needs a ticket or an
// add to follow. Any station that has dishes in the order has one.
pub fn Ticket.can_be_copied(self) -> Bool {
  @is_waiting() or not @sent_to.is_empty() or @amendments.any(each => each.effect is :add)
}

// Asks for a copy, unless the ticket or an earlier copy is still to be confirmed.
pub fn Ticket.reprint(edit self, turn: Size) {
  require @can_be_copied()
  claim @adds_copy(old self, turn)
  claim @is_canceled or not @is_settled()

  if not @is_waiting() and not @has_waiting_copy() { @copy_turn = turn }
}

// How many voids and adds a waiting copy takes in. The rest follow it.
fn Ticket.copy_place(self) -> Size { @copy_snapshot?.place else @amendments.size }

// Whether `printer` was sent a copy that comes before the amendment at `at`.
fn Ticket.was_sent_copy(self, printer: Name, at: Size) -> Bool {
  @copies_sent_to.get(printer) is some(place) and place <= at
}

pub fn Ticket.has_slip(self, kind: Kind) -> Bool {
  match kind {
    :original | :cancellation => true
    :reprint => @has_waiting_copy()
    :amendment(at) => at < @amendments.size
  }
}

// Whether a slip tells the cook to stop, as a cancellation or a void does.
pub fn Ticket.is_stop(self, kind: Kind) -> Bool {
  claim result
    == (kind is :cancellation
      or any at, each in @amendments { kind == :amendment(at) and each.effect is :void })

  match kind {
    :original | :reprint => false
    :amendment(at) => @amendments.get(at) is some(each) and each.effect is :void
    :cancellation => true
  }
}

// Records that a slip is about to be sent, and returns the printers that may have printed it
// before.
pub fn Ticket.send(edit self, kind: Kind, printer: Name) -> List<Name> {
  require @has_slip(kind)
  claim (old self).was_sent_before_to(kind, result)
  claim @recipients(kind).has(printer)
  claim @adds_send(old self, kind, printer)

  // A copy is never the last word on a dish that has been taken off since, and it brings back no
  // void that it takes in.
  claim if kind is :reprint {
    every at, each in @amendments {
      if at < @copy_place() {
        @owes_void(at, printer) == (old self).owes_void(at, printer)
      } else {
        each.effect is :add or @owes_void(at, printer)
      }
    }
  }

  before = @sent_before(kind)
  match kind {
    :original => @sent_to.push_unique(printer)
    :reprint => {
      place = @copy_place()
      if not @was_sent_copy(printer, place) { @copies_sent_to[printer] = place }

      // The copy still lists what later voids take off, so they have to follow it on that paper.
      for at, edit each in @amendments {
        if at >= place and each.effect is :void { each.owed_again_at.push_unique(printer) }
      }
    }
    :amendment(at) => @amendments[at].sent_to.push_unique(printer)
    :cancellation => @cancellation_sent_to.push_unique(printer)
  }

  before
}

pub fn Ticket.recipients(self, kind: Kind) -> List<Name> {
  match kind {
    :original => @sent_to
    :reprint => @copies_sent_to.keys()
    :amendment(at) => if @has_slip(kind) { @amendments[at].sent_to } else { [] }
    :cancellation => @cancellation_sent_to
  }
}

pub fn Ticket.sent_before(self, kind: Kind) -> List<Name> {
  claim @was_sent_before_to(kind, result)

  prove if @sent_to.first() is some(printer) { @may_have_printed(printer, @amendments.size) }
  prove every each in @amendments {
    if each.is_sent_add() { @may_have_printed(each.sent_to[0], @amendments.size) }
  }

  if kind is :reprint { @holders(@amendments.size) } else { @recipients(kind) }
}

// Where a slip has been sent and where it has been confirmed, each printer once, earliest first.
pub data Trail { sent_to: List<Name>, printed_at: List<Name> }

// The trail of the ticket and its copies together, or none if the station has neither.
pub fn Ticket.trail_with_copies(self) -> Trail? {
  has_copy = not @copies_sent_to.is_empty() or (@has_waiting_copy() and not @is_canceled)
  if @original is :absent and not has_copy { return none }

  var trail = Trail { sent_to: @sent_to, printed_at: [] }
  for printer, _ in @copies_sent_to { trail.sent_to.push_unique(printer) }
  if @printed_at is some(printer) { trail.printed_at.push(printer) }
  for printer in @copies_printed_at { trail.printed_at.push_unique(printer) }
  trail
}

// Records that `printer` says it has printed the whole slip.
pub fn Ticket.confirm(edit self, kind: Kind, printer: Name, has_station: Bool) {
  // A slip only counts as printed at a printer that it was sent to.
  proved require @recipients(kind).has(printer)
  claim @adds_confirmation(old self, kind, printer, has_station)

  match kind {
    :original => @printed_at = printer
    :reprint => {
      place = @copy_place()
      (@copy_turn, @copy_snapshot) = (none, none)
      @copies_printed_at.push_unique(printer)

      // The cook may take the copy, and then that printer may fail before later voids follow it.
      for at, edit each in @amendments {
        if at >= place and each.effect is :void { each.cook_was_told = false }
      }
    }
    :amendment(at) => @amendments[at].confirm(printer, has_station)
    :cancellation => {
      @cancellation_printed_at.push_unique(printer)
      if has_station { @cook_saw_cancellation = true }
    }
  }
}

pub fn Ticket.cancel(edit self) {
  claim @is_canceled and @has_sends_of(old self)

  @is_canceled = true
}
