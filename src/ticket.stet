// One station's ticket, and the voids, adds and copies that follow it: where each may have printed,
// and who has been told that they're canceled.
//
// A slip may print as soon as it's sent, whatever the printer says later. So each send is recorded
// before it's made, and is never forgotten.
import json { Json }
import ./amendment { Amendment, Stamp }
import ./items { Item, Recipe }
import ./order { ChangeNumber, Name }

pub type Kind = original | reprint | amendment(at: Size) | cancellation

// What the ticket itself lists. It's `absent` if only a change brought the station into the order.
pub type Original = as_ordered | rewritten(List<Item>) | absent

// A station's dishes as they stood after `change`, and how many voids and adds it had had by then.
pub data Snapshot { change: ChangeNumber?, items: List<Item>, place: Size }

pub type Ticket {
  pub readonly original: Original = :as_ordered,
  pub readonly sent_to: List<Name> = [],
  pub readonly printed_at: Name? = none,
  // The turn of a copy that has been asked for, until it's confirmed.
  pub readonly copy_turn: Size? = none,
  // What that copy lists, once the order has changed since. Until then it's the order as it stands.
  pub readonly copy_snapshot: Snapshot? = none,
  // The printers that were sent a copy, each with the place of its first among the amendments.
  pub readonly copies_sent_to: Map<Name, Size> = Map(),
  pub readonly copies_printed_at: List<Name> = [],
  // In the sequence that they print in.
  pub readonly amendments: List<Amendment> = [],
  pub readonly is_canceled: Bool = false,
  pub readonly cancellation_sent_to: List<Name> = [],
  pub readonly cancellation_printed_at: List<Name> = [],
  // Whether the cancellation has printed where the station's cook was looking.
  pub readonly cook_was_told: Bool = false,
}
  // A ticket that still takes changes in has no voids or adds.
  claim @amendments.size == 0 or @original is :absent or @sent_to.size > 0

  claim if @copy_snapshot is some(snapshot) {
    @copy_turn is not none and snapshot.place <= @amendments.size
  }

  // By the time that a copy is due, it has a printer to name, and so is marked as a possible
  // repeat.
  claim @copy_turn is none or @sent_to.size > 0 or any at, each in @amendments {
    at < (@copy_snapshot?.place else @amendments.size) and each.effect is :add
  }

  claim every each in @amendments { not each.cook_was_told or each.sent_to.size > 0 }

  claim every method { @remembers_sends_of(old self) }
  claim every method { @is_canceled or not (old self).is_canceled }
  claim every method except [confirm] { @has_confirmations_of(old self) }
  claim every method except [confirm, reprint] { @copy_turn == old @copy_turn }

  // A void or an add is never rewritten or merged, and nor is a ticket that has been sent.
  claim every method { @keeps_slips_of(old self) }
  claim every method except [change] { @has_slips_of(old self) }
  claim every method except [change] { @adds_up_as(old self) }
  claim every method except [change, confirm] { @copy_snapshot == old @copy_snapshot }

pub Ticket is Json

// `sent_to` has the printers that may have printed it under a record that has been lost.
pub fn Ticket.new(take sent_to: List<Name> = []) -> Ticket {
  claim result.is_new() and result.sent_to == old sent_to

  Ticket { sent_to }
}

pub fn Ticket.absent() -> Ticket { Ticket { original: :absent } }

pub spec fn Ticket.is_new(self) -> Bool {
  @original is :as_ordered
    and @printed_at is none
    and @copy_turn is none
    and @copy_snapshot is none
    and @copies_sent_to.is_empty()
    and @copies_printed_at.is_empty()
    and @amendments.is_empty()
    and not @is_canceled
    and @cancellation_sent_to.is_empty()
    and @cancellation_printed_at.is_empty()
    and not @cook_was_told
}

pub spec fn Ticket.keeps_slips_of(self, was: Ticket) -> Bool {
  (@original == was.original or was.sent_to.is_empty())
    and @amendments.size >= was.amendments.size
    and every at, before in was.amendments { @amendments[at].reads_as(before) }
}

pub spec fn Ticket.has_slips_of(self, was: Ticket) -> Bool {
  @original == was.original and @amendments.size == was.amendments.size and @keeps_slips_of(was)
}

pub spec fn Ticket.has_confirmations_of(self, was: Ticket) -> Bool {
  @printed_at == was.printed_at
    and @copies_printed_at == was.copies_printed_at
    and (was.copy_turn is none or @copy_turn == was.copy_turn)
    and @cancellation_printed_at == was.cancellation_printed_at
    and @cook_was_told == was.cook_was_told
    and @amendments.size >= was.amendments.size
    and every at, now in @amendments {
      if at < was.amendments.size {
        now.has_confirmations_of(was.amendments[at])
      } else {
        now.is_new()
      }
    }
}

pub spec fn Ticket.has_sends_of(self, was: Ticket) -> Bool {
  @sent_to == was.sent_to
    and @copies_sent_to == was.copies_sent_to
    and @cancellation_sent_to == was.cancellation_sent_to
    and @amendments.size == was.amendments.size
    and every at, before in was.amendments { @amendments[at].sent_to == before.sent_to }
}

pub spec fn Ticket.remembers_sends_of(self, was: Ticket) -> Bool {
  (every printer in was.sent_to { @sent_to.has(printer) })
    and (every printer, place in was.copies_sent_to { @was_sent_copy(printer, place) })
    and (every printer in was.cancellation_sent_to { @cancellation_sent_to.has(printer) })
    and @amendments.size >= was.amendments.size
    and every at, before in was.amendments {
      every printer in before.sent_to { @amendments[at].sent_to.has(printer) }
    }
}

// Whether this is `was` with one more send on record, and no other change, except that a copy makes
// each later void owed again at its printer.
pub spec fn Ticket.adds_send(self, was: Ticket, kind: Kind, printer: Name) -> Bool {
  @has_slips_of(was)
    and @has_confirmations_of(was)
    and @is_canceled == was.is_canceled
    and @copy_turn == was.copy_turn
    and @copy_snapshot == was.copy_snapshot
    and adds_if(kind is :original, @sent_to, was.sent_to, printer)
    and (every other: Name {
      @copies_sent_to.get(other)
        == if kind is :reprint and other == printer {
          min(was.copies_sent_to.get(other) else was.copy_place(), was.copy_place())
        } else {
          was.copies_sent_to.get(other)
        }
    })
    and adds_if(kind is :cancellation, @cancellation_sent_to, was.cancellation_sent_to, printer)
    and every at, before in was.amendments {
      is_owed_again = kind is :reprint and was.is_void_after_copy(at)
      adds_if(kind == :amendment(at), @amendments[at].sent_to, before.sent_to, printer)
        and adds_if(is_owed_again, @amendments[at].owed_again_at, before.owed_again_at, printer)
    }
}

// Whether this is `was` with one more confirmation on record, and no other change, except that
// after a copy the cook has to be told of each later void again.
pub spec fn Ticket.adds_confirmation(
  self,
  was: Ticket,
  kind: Kind,
  printer: Name,
  has_station: Bool,
) -> Bool {
  @has_slips_of(was)
    and @has_sends_of(was)
    and @is_canceled == was.is_canceled
    and (if kind is :original { @printed_at == printer } else { @printed_at == was.printed_at })
    and (if kind is :reprint { @copy_turn is none } else { @copy_turn == was.copy_turn })
    and (kind is :reprint or @copy_snapshot == was.copy_snapshot)
    and adds_if(kind is :reprint, @copies_printed_at, was.copies_printed_at, printer)
    and adds_if(
      kind is :cancellation,
      @cancellation_printed_at,
      was.cancellation_printed_at,
      printer,
    )
    and @cook_was_told == (was.cook_was_told or (kind is :cancellation and has_station))
    and every at, before in was.amendments {
      is_confirmed = kind == :amendment(at)
      stays_told = before.cook_was_told and not (kind is :reprint and was.is_void_after_copy(at))
      adds_if(is_confirmed, @amendments[at].printed_at, before.printed_at, printer)
        and @amendments[at].cook_was_told
          == (stays_told or (is_confirmed and (has_station or before.effect is :add)))
        and every other: Name {
          @amendments[at].owed_again_at.has(other)
            == (before.owed_again_at.has(other) and not (is_confirmed and other == printer))
        }
    }
}

spec fn Ticket.is_void_after_copy(self, at: Int) -> Bool {
  at >= @copy_place() and @amendments.get(at) is some(each) and each.effect is :void
}

spec fn adds_if(is_added: Bool, now: [Name], was: [Name], printer: Name) -> Bool {
  if is_added and not was.has(printer) { now == was + [printer] } else { now == was }
}

// How many of a dish the ticket and its adds come to, less its voids. `ordered` is the station's
// part of the order as it was first sent.
pub spec fn Ticket.net(self, ordered: [Item], recipe: Recipe) -> Int {
  on_ticket = match @original {
    :as_ordered => items.total(ordered, recipe)
    :rewritten(listed) => items.total(listed, recipe)
    :absent => 0
  }

  on_ticket + @amended_by(recipe)
}

pub spec fn Ticket.amended_by(self, recipe: Recipe) -> Int {
  @amendments.sum(each => each.net(recipe))
}

// How many of a dish a copy and the adds after it come to, less the voids after it. `wanted` is the
// station's part of the order as it stands.
pub spec fn Ticket.net_from_copy(self, wanted: [Item], recipe: Recipe) -> Int {
  snapshot = @copy_snapshot else return items.total(wanted, recipe)
  items.total(snapshot.items, recipe) + @amended_since(snapshot.place, recipe)
}

spec fn Ticket.amended_since(self, place: Size, recipe: Recipe) -> Int {
  @amendments[place..].sum(each => each.net(recipe))
}

spec fn Ticket.adds_up_as(self, was: Ticket) -> Bool {
  every recipe: Recipe {
    @amended_by(recipe) == was.amended_by(recipe)
      and if @copy_snapshot is some(snapshot) {
        @copy_snapshot == was.copy_snapshot
          and @amended_since(snapshot.place, recipe) == was.amended_since(snapshot.place, recipe)
      }
  }
}

// Whether this is `was` after its station's dishes have gone from `before` to `after`.
pub spec fn Ticket.follows(self, was: Ticket, before: [Item], after: [Item]) -> Bool {
  if was.original is not :absent and was.sent_to.is_empty() {
    @original is :rewritten(listed) and listed == after and @amendments.is_empty()
  } else {
    @original == was.original and every recipe: Recipe {
      @amended_by(recipe) - was.amended_by(recipe)
        == items.total(after, recipe) - items.total(before, recipe)
    }
  }
}

// Takes the station from one list of dishes to another.
pub fn Ticket.change(edit self, before: [Item], after: [Item], stamp: Stamp) {
  claim @is_canceled == old @is_canceled and @follows(old self, before, after)
  claim every recipe: Recipe {
    @net_from_copy(after, recipe) - (old self).net_from_copy(before, recipe)
      == items.total(after, recipe) - items.total(before, recipe)
  }

  if @copy_turn is not none and @copy_snapshot is none {
    change = ChangeNumber.of(stamp.change - 1)
    @copy_snapshot = Snapshot { change, items: before, place: @amendments.size }
  }

  if @original is not :absent and @sent_to.is_empty() {
    @original = :rewritten(after)
    return
  }

  voided = items.excess(before, after)
  added = items.excess(after, before)
  if not voided.is_empty() {
    @amendments.push(Amendment { effect: :void, stamp, items: voided })
  }

  if not added.is_empty() {
    @amendments.push(Amendment { effect: :add, stamp, items: added })
  }
}

// Whether the ticket itself has dishes, and no printer has confirmed it.
pub fn Ticket.is_waiting(self) -> Bool {
  claim result == (@printed_at is none and @original is not :absent and @original != :rewritten([]))

  @printed_at is none and match @original {
    :as_ordered => true
    :rewritten(listed) => not listed.is_empty()
    :absent => false
  }
}

// It's true of any station that has dishes in the order.
pub fn Ticket.has_had_dishes(self) -> Bool {
  @is_waiting() or not @sent_to.is_empty() or @amendments.any(each => each.effect is :add)
}

// Whether this is `was` with the ticket or one copy still to print, and no other change. A copy
// that was waiting keeps its turn.
pub spec fn Ticket.adds_copy(self, was: Ticket, turn: Size) -> Bool {
  self == Ticket { ..was, copy_turn: @copy_turn }
    and if was.is_waiting() {
      @copy_turn == was.copy_turn
    } else {
      @copy_turn == (was.copy_turn else turn)
    }
}

// Asks for a copy, unless the ticket or an earlier copy is still to be confirmed.
pub fn Ticket.reprint(edit self, turn: Size) {
  require @has_had_dishes()
  claim @adds_copy(old self, turn)
  claim @is_canceled or not @is_settled()

  if not @is_waiting() and @copy_turn is none { @copy_turn = turn }
}

// How many voids and adds a waiting copy takes in. The rest follow it.
fn Ticket.copy_place(self) -> Size { @copy_snapshot?.place else @amendments.size }

// Whether `printer` was sent a copy that comes before the amendment at `at`.
fn Ticket.was_sent_copy(self, printer: Name, at: Size) -> Bool {
  @copies_sent_to.get(printer) is some(place) and place <= at
}

// Whether `printer` may have printed the ticket, or an add or a copy before the amendment at
// `count`.
pub spec fn Ticket.may_have_printed(self, printer: Name, count: Int) -> Bool {
  @was_sent_ticket_or_add(printer, count)
    or (@copies_sent_to.get(printer) is some(place) and place <= count)
}

spec fn Ticket.was_sent_ticket_or_add(self, printer: Name, count: Int) -> Bool {
  @sent_to.has(printer) or any at, each in @amendments {
    at < count and each.effect is :add and each.sent_to.has(printer)
  }
}

pub spec fn Ticket.owes_cancellation(self, printer: Name) -> Bool {
  @is_canceled
    and @may_have_printed(printer, @amendments.size)
    and not @cancellation_printed_at.has(printer)
}

pub spec fn Ticket.owes_void(self, at: Int, printer: Name) -> Bool {
  @amendments.get(at) is some(void)
    and void.effect is :void
    and @may_have_printed(printer, at)
    and (not void.printed_at.has(printer) or void.owed_again_at.has(printer))
}

// Whether a void or an add has had its turn come, and is still needed at `printer`.
pub spec fn Ticket.is_due(self, at: Int, printer: Name, has_station: Bool) -> Bool {
  not @is_canceled
    and not @is_waiting()
    and (every earlier, each in @amendments { earlier >= at or each.cook_was_told })
    and @amendments.get(at) is some(each)
    and (@owes_void(at, printer) or (has_station and not each.cook_was_told))
}

pub spec fn Ticket.is_next(self, at: Int, printer: Name, has_station: Bool) -> Bool {
  @is_due(at, printer, has_station) and every earlier in 0..at { not @owes_void(earlier, printer) }
}

// Whether an add is behind a copy that was asked for before its change.
pub spec fn Ticket.waits_for_copy(self, at: Int) -> Bool {
  @amendments.get(at) is some(each)
    and each.effect is :add
    and @copy_turn is not none
    and at >= @copy_place()
}

// Whether a copy is waiting, and the ticket, voids and adds that it takes in are all confirmed.
pub spec fn Ticket.is_copy_due(self) -> Bool {
  @copy_turn is not none
    and not @is_canceled
    and not @is_waiting()
    and every at, each in @amendments { at >= @copy_place() or each.cook_was_told }
}

// Returns the next slip that `printer` has to print. `has_station` is whether the station's work
// goes there now.
pub fn Ticket.due_at(self, printer: Name, has_station: Bool) -> Kind? {
  claim (result == :original) == (has_station and @is_waiting() and not @is_canceled)
  claim if result == :cancellation {
    @owes_cancellation(printer) or (@is_canceled and has_station and @cook_needs_telling())
  }

  claim if @owes_cancellation(printer) { result == :cancellation }
  claim if result is some(:amendment(at)) {
    @is_next(at, printer, has_station) and not @waits_for_copy(at)
  }

  claim every at in 0..@amendments.size {
    if @is_due(at, printer, has_station) {
      (result is some(:amendment(first)) and first <= at)
        or (result == :reprint and @waits_for_copy(at))
    }
  }

  claim if result == :reprint { has_station and @is_copy_due() }
  claim if has_station and @copy_turn is not none and not @is_canceled { result is not none }

  if @is_canceled {
    may_have_printed = @sent_to.has(printer)
      or @amendments.any(each => each.is_add_sent_to(printer))
      or @was_sent_copy(printer, @amendments.size)
    is_owed = may_have_printed and not @cancellation_printed_at.has(printer)
    return if is_owed or (has_station and @cook_needs_telling()) { :cancellation } else { none }
  }

  if @is_waiting() {
    return if has_station { :original } else { none }
  }

  var was_sent = @sent_to.has(printer)
  for at, each in @amendments {
    invariant was_sent == @was_sent_ticket_or_add(printer, at)

    is_owed = each.effect is :void
      and (was_sent or @was_sent_copy(printer, at))
      and not each.stands_at(printer)
    if is_owed or (has_station and not each.cook_was_told) {
      // A void never waits for a copy.
      is_behind_copy = each.effect is :add and @copy_turn is not none and at >= @copy_place()
      return if is_behind_copy { :reprint } else { :amendment(at) }
    }

    if not each.cook_was_told { return none }
    if each.is_add_sent_to(printer) { was_sent = true }
  }

  if has_station and @copy_turn is not none { :reprint } else { none }
}

// The cook may have taken the ticket from a printer that has since failed, or been left.
fn Ticket.cook_needs_telling(self) -> Bool {
  not @cook_was_told and (not @sent_to.is_empty() or @amendments.any(each => each.is_sent_add()))
}

// The printers that may have printed the ticket, or an add or a copy before the amendment at
// `count`.
pub fn Ticket.holders(self, count: Size) -> List<Name> {
  require count <= @amendments.size
  claim every printer: Name { result.has(printer) == @may_have_printed(printer, count) }

  var printers = Set.of(@sent_to)
  for at in 0..count {
    invariant every printer: Name {
      printers.has(printer) == @was_sent_ticket_or_add(printer, at)
    }

    if @amendments[at].effect is :add { printers.extend(@amendments[at].sent_to) }
  }

  printers.extend(@copies_sent_to.keys().filter(printer => @was_sent_copy(printer, count)))
  printers.keys()
}

pub fn Ticket.has_slip(self, kind: Kind) -> Bool {
  match kind {
    :original | :cancellation => true
    :reprint => @copy_turn is not none
    :amendment(at) => at < @amendments.size
  }
}

// Whether a slip tells the cook to stop, as a cancellation or a void does.
pub fn Ticket.is_stop(self, kind: Kind) -> Bool {
  claim result
    == (kind is :cancellation
      or any at, each in @amendments { kind == :amendment(at) and each.effect is :void })

  match kind {
    :original | :reprint => false
    :amendment(at) => @amendments.get(at) is some(each) and each.effect is :void
    :cancellation => true
  }
}

// Records that a slip is about to be sent, and returns the printers that may have printed it
// before.
pub fn Ticket.send(edit self, kind: Kind, printer: Name) -> List<Name> {
  require @has_slip(kind)
  claim (old self).was_sent_before_to(kind, result)
  claim @recipients(kind).has(printer)
  claim @adds_send(old self, kind, printer)

  // A copy is never the last word on a dish that has been taken off since, and it brings back no
  // void that it takes in.
  claim if kind is :reprint {
    every at, each in @amendments {
      if at < @copy_place() {
        @owes_void(at, printer) == (old self).owes_void(at, printer)
      } else {
        each.effect is :add or @owes_void(at, printer)
      }
    }
  }

  before = @sent_before(kind)
  match kind {
    :original => @sent_to.push_unique(printer)
    :reprint => {
      place = @copy_place()
      if not @was_sent_copy(printer, place) { @copies_sent_to[printer] = place }

      // The copy still lists what later voids take off, so they have to follow it on that paper.
      for at, edit each in @amendments {
        if at >= place and each.effect is :void { each.owed_again_at.push_unique(printer) }
      }
    }
    :amendment(at) => @amendments[at].sent_to.push_unique(printer)
    :cancellation => @cancellation_sent_to.push_unique(printer)
  }

  before
}

pub fn Ticket.recipients(self, kind: Kind) -> List<Name> {
  match kind {
    :original => @sent_to
    :reprint => @copies_sent_to.keys()
    :amendment(at) => if @has_slip(kind) { @amendments[at].sent_to } else { [] }
    :cancellation => @cancellation_sent_to
  }
}

// Whether a slip's warning should name just these printers. A copy repeats the ticket and the adds.
pub spec fn Ticket.was_sent_before_to(self, kind: Kind, printers: [Name]) -> Bool {
  if kind is :reprint {
    (every printer: Name {
      printers.has(printer) == @may_have_printed(printer, @amendments.size)
    }) and not (@is_copy_due() and printers.is_empty())
  } else {
    printers == @recipients(kind)
  }
}

pub fn Ticket.sent_before(self, kind: Kind) -> List<Name> {
  claim @was_sent_before_to(kind, result)

  prove if @sent_to.first() is some(printer) { @may_have_printed(printer, @amendments.size) }
  prove every each in @amendments {
    if each.is_sent_add() { @may_have_printed(each.sent_to[0], @amendments.size) }
  }

  if kind is :reprint { @holders(@amendments.size) } else { @recipients(kind) }
}

// Records that `printer` says it has printed the whole slip.
pub fn Ticket.confirm(edit self, kind: Kind, printer: Name, has_station: Bool) {
  // A slip only counts as printed at a printer that it was sent to.
  proved require @recipients(kind).has(printer)
  claim @adds_confirmation(old self, kind, printer, has_station)

  match kind {
    :original => @printed_at = printer
    :reprint => {
      place = @copy_place()
      (@copy_turn, @copy_snapshot) = (none, none)
      @copies_printed_at.push_unique(printer)

      // The cook may take the copy, and then that printer may fail before later voids follow it.
      for at, edit each in @amendments {
        if at >= place and each.effect is :void { each.cook_was_told = false }
      }
    }
    :amendment(at) => @amendments[at].confirm(printer, has_station)
    :cancellation => {
      @cancellation_printed_at.push_unique(printer)
      if has_station { @cook_was_told = true }
    }
  }
}

pub fn Ticket.cancel(edit self) {
  claim @is_canceled and @has_sends_of(old self)

  @is_canceled = true
}

// Whether nothing is left to print.
pub fn Ticket.is_settled(self) -> Bool {
  // A ticket isn't put away while a cook could be missing a slip, or be cooking what's not wanted.
  claim if result and not @is_canceled {
    not @is_waiting()
      and @copy_turn is none
      and (every each in @amendments { each.cook_was_told })
      and every at in 0..@amendments.size {
        every printer: Name { not @owes_void(at, printer) }
      }
  }

  claim if result {
    every printer: Name { not @owes_cancellation(printer) }
  }

  claim if result and @is_canceled { not @cook_needs_telling() }

  cook_knows = if @is_canceled {
    not @cook_needs_telling()
  } else {
    not @is_waiting() and @copy_turn is none and @amendments.all(each => each.cook_was_told)
  }

  cook_knows and @holders(@amendments.size).all(printer => @due_at(printer, false) is none)
}

pub proof fn settled_tickets_print_nothing(ticket: Ticket, printer: Name, has_station: Bool) {
  claim if ticket.is_settled() { ticket.due_at(printer, has_station) is none }
}
