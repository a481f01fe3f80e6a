// The terms that a ticket's claims are written in. None of them runs, and the code that they check
// doesn't call them.
part of ticket

// ---- What a call leaves alone, and what it adds ----

pub spec fn Ticket.is_new(self) -> Bool {
  @original is :as_ordered
    and @printed_at is none
    and @copy_turn is none
    and @copy_snapshot is none
    and @copies_sent_to.is_empty()
    and @copies_printed_at.is_empty()
    and @amendments.is_empty()
    and not @is_canceled
    and @cancellation_sent_to.is_empty()
    and @cancellation_printed_at.is_empty()
    and not @cook_saw_cancellation
}

pub spec fn Ticket.keeps_slips_of(self, was: Ticket) -> Bool {
  (@original == was.original or was.sent_to.is_empty())
    and @amendments.size >= was.amendments.size
    and every at, before in was.amendments { @amendments[at].reads_as(before) }
}

pub spec fn Ticket.has_slips_of(self, was: Ticket) -> Bool {
  @original == was.original and @amendments.size == was.amendments.size and @keeps_slips_of(was)
}

pub spec fn Ticket.has_confirmations_of(self, was: Ticket) -> Bool {
  @printed_at == was.printed_at
    and @copies_printed_at == was.copies_printed_at
    and (was.copy_turn is none or @copy_turn == was.copy_turn)
    and @cancellation_printed_at == was.cancellation_printed_at
    and @cook_saw_cancellation == was.cook_saw_cancellation
    and @amendments.size >= was.amendments.size
    and every at, now in @amendments {
      if at < was.amendments.size {
        now.has_confirmations_of(was.amendments[at])
      } else {
        now.is_new()
      }
    }
}

pub spec fn Ticket.has_sends_of(self, was: Ticket) -> Bool {
  @sent_to == was.sent_to
    and @copies_sent_to == was.copies_sent_to
    and @cancellation_sent_to == was.cancellation_sent_to
    and @amendments.size == was.amendments.size
    and every at, before in was.amendments { @amendments[at].sent_to == before.sent_to }
}

pub spec fn Ticket.remembers_sends_of(self, was: Ticket) -> Bool {
  (every printer in was.sent_to { @sent_to.has(printer) })
    and (every printer, place in was.copies_sent_to { @was_sent_copy(printer, place) })
    and (every printer in was.cancellation_sent_to { @cancellation_sent_to.has(printer) })
    and @amendments.size >= was.amendments.size
    and every at, before in was.amendments {
      every printer in before.sent_to { @amendments[at].sent_to.has(printer) }
    }
}

// Whether this is `was` with the ticket or one copy still to print, and no other change. A copy
// that was waiting keeps its turn. It names each field, since a Ticket that was built just to
// compare might break the type's claims, and a proof would then have to assume that it didn't.
pub spec fn Ticket.adds_copy(self, was: Ticket, turn: Size) -> Bool {
  @original == was.original
    and @sent_to == was.sent_to
    and @printed_at == was.printed_at
    and @copy_snapshot == was.copy_snapshot
    and @copies_sent_to == was.copies_sent_to
    and @copies_printed_at == was.copies_printed_at
    and @amendments == was.amendments
    and @is_canceled == was.is_canceled
    and @cancellation_sent_to == was.cancellation_sent_to
    and @cancellation_printed_at == was.cancellation_printed_at
    and @cook_saw_cancellation == was.cook_saw_cancellation
    and if was.is_waiting() {
      @copy_turn == was.copy_turn
    } else {
      @copy_turn == (was.copy_turn else turn)
    }
}

// Whether this is `was` with one more send on record, and no other change, except that a copy makes
// each later void owed again at its printer.
pub spec fn Ticket.adds_send(self, was: Ticket, kind: Kind, printer: Name) -> Bool {
  @has_slips_of(was)
    and @has_confirmations_of(was)
    and @is_canceled == was.is_canceled
    and @copy_turn == was.copy_turn
    and @copy_snapshot == was.copy_snapshot
    and adds_if(kind is :original, @sent_to, was.sent_to, printer)
    and (every other: Name {
      @copies_sent_to.get(other)
        == if kind is :reprint and other == printer {
          min(was.copies_sent_to.get(other) else was.copy_place(), was.copy_place())
        } else {
          was.copies_sent_to.get(other)
        }
    })
    and adds_if(kind is :cancellation, @cancellation_sent_to, was.cancellation_sent_to, printer)
    and every at, before in was.amendments {
      is_owed_again = kind is :reprint and was.is_void_after_copy(at)
      adds_if(kind == :amendment(at), @amendments[at].sent_to, before.sent_to, printer)
        and adds_if(is_owed_again, @amendments[at].owed_again_at, before.owed_again_at, printer)
    }
}

// Whether this is `was` with one more confirmation on record, and no other change, except that
// after a copy the cook has to be told of each later void again.
pub spec fn Ticket.adds_confirmation(
  self,
  was: Ticket,
  kind: Kind,
  printer: Name,
  has_station: Bool,
) -> Bool {
  @has_slips_of(was)
    and @has_sends_of(was)
    and @is_canceled == was.is_canceled
    and (if kind is :original { @printed_at == printer } else { @printed_at == was.printed_at })
    and (if kind is :reprint { @copy_turn is none } else { @copy_turn == was.copy_turn })
    and (kind is :reprint or @copy_snapshot == was.copy_snapshot)
    and adds_if(kind is :reprint, @copies_printed_at, was.copies_printed_at, printer)
    and adds_if(
      kind is :cancellation,
      @cancellation_printed_at,
      was.cancellation_printed_at,
      printer,
    )
    and @cook_saw_cancellation
      == (was.cook_saw_cancellation or (kind is :cancellation and has_station))
    and every at, before in was.amendments {
      is_confirmed = kind == :amendment(at)
      stays_told = before.cook_was_told and not (kind is :reprint and was.is_void_after_copy(at))
      adds_if(is_confirmed, @amendments[at].printed_at, before.printed_at, printer)
        and @amendments[at].cook_was_told
          == (stays_told or (is_confirmed and (has_station or before.effect is :add)))
        and every other: Name {
          @amendments[at].owed_again_at.has(other)
            == (before.owed_again_at.has(other) and not (is_confirmed and other == printer))
        }
    }
}

spec fn Ticket.is_void_after_copy(self, at: Int) -> Bool {
  at >= @copy_place() and @amendments.get(at) is some(each) and each.effect is :void
}

spec fn adds_if(is_added: Bool, now: [Name], was: [Name], printer: Name) -> Bool {
  if is_added and not was.has(printer) { now == was + [printer] } else { now == was }
}

// ---- What the slips add up to ----

// How many of a dish the ticket and its adds come to, less its voids. `ordered` is the station's
// part of the order as it was first sent.
pub spec fn Ticket.net(self, ordered: [Item], recipe: Recipe) -> Int {
  on_ticket = match @original {
    :as_ordered => items.total(ordered, recipe)
    :rewritten(listed) => items.total(listed, recipe)
    :absent => 0
  }

  on_ticket + @amended_by(recipe)
}

pub spec fn Ticket.amended_by(self, recipe: Recipe) -> Int {
  @amendments.sum(each => each.net(recipe))
}

// How many of a dish a copy and the adds after it come to, less the voids after it. `wanted` is the
// station's part of the order as it stands.
pub spec fn Ticket.net_from_copy(self, wanted: [Item], recipe: Recipe) -> Int {
  snapshot = @copy_snapshot else return items.total(wanted, recipe)
  items.total(snapshot.items, recipe) + @amended_since(snapshot.place, recipe)
}

spec fn Ticket.amended_since(self, place: Size, recipe: Recipe) -> Int {
  @amendments[place..].sum(each => each.net(recipe))
}

spec fn Ticket.adds_up_as(self, was: Ticket) -> Bool {
  every recipe: Recipe {
    @amended_by(recipe) == was.amended_by(recipe)
      and if @copy_snapshot is some(snapshot) {
        @copy_snapshot == was.copy_snapshot
          and @amended_since(snapshot.place, recipe) == was.amended_since(snapshot.place, recipe)
      }
  }
}

// Whether this is `was` after its station's dishes have gone from `before` to `after`.
pub spec fn Ticket.follows(self, was: Ticket, before: [Item], after: [Item]) -> Bool {
  if was.original is not :absent and was.sent_to.is_empty() {
    @original is :rewritten(listed) and listed == after and @amendments.is_empty()
  } else {
    @original == was.original and every recipe: Recipe {
      @amended_by(recipe) - was.amended_by(recipe)
        == items.total(after, recipe) - items.total(before, recipe)
    }
  }
}

// ---- Who may have printed what, and which slip is due ----

// Whether `printer` may have printed the ticket, or an add or a copy before the amendment at
// `count`.
pub spec fn Ticket.may_have_printed(self, printer: Name, count: Int) -> Bool {
  @was_sent_ticket_or_add(printer, count)
    or (@copies_sent_to.get(printer) is some(place) and place <= count)
}

spec fn Ticket.was_sent_ticket_or_add(self, printer: Name, count: Int) -> Bool {
  @sent_to.has(printer) or any at, each in @amendments {
    at < count and each.effect is :add and each.sent_to.has(printer)
  }
}

// Whether a slip's warning should name just these printers. A copy repeats the ticket and the adds.
pub spec fn Ticket.was_sent_before_to(self, kind: Kind, printers: [Name]) -> Bool {
  if kind is :reprint {
    (every printer: Name {
      printers.has(printer) == @may_have_printed(printer, @amendments.size)
    }) and not (@is_copy_due() and printers.is_empty())
  } else {
    printers == @recipients(kind)
  }
}

pub spec fn Ticket.owes_cancellation(self, printer: Name) -> Bool {
  @is_canceled
    and @may_have_printed(printer, @amendments.size)
    and not @cancellation_printed_at.has(printer)
}

pub spec fn Ticket.owes_void(self, at: Int, printer: Name) -> Bool {
  @amendments.get(at) is some(void)
    and void.effect is :void
    and @may_have_printed(printer, at)
    and (not void.printed_at.has(printer) or void.owed_again_at.has(printer))
}

// Whether a void or an add has had its turn come, and is still needed at `printer`.
pub spec fn Ticket.is_due(self, at: Int, printer: Name, has_station: Bool) -> Bool {
  not @is_canceled
    and not @is_waiting()
    and (every earlier, each in @amendments { earlier >= at or each.cook_was_told })
    and @amendments.get(at) is some(each)
    and (@owes_void(at, printer) or (has_station and not each.cook_was_told))
}

pub spec fn Ticket.is_next(self, at: Int, printer: Name, has_station: Bool) -> Bool {
  @is_due(at, printer, has_station) and every earlier in 0..at { not @owes_void(earlier, printer) }
}

// Whether an add is behind a copy that was asked for before its change.
pub spec fn Ticket.waits_for_copy(self, at: Int) -> Bool {
  @amendments.get(at) is some(each)
    and each.effect is :add
    and @copy_turn is not none
    and at >= @copy_place()
}

// Whether a copy is waiting, and the ticket, voids and adds that it takes in are all confirmed.
pub spec fn Ticket.is_copy_due(self) -> Bool {
  @copy_turn is not none
    and not @is_canceled
    and not @is_waiting()
    and every at, each in @amendments { at >= @copy_place() or each.cook_was_told }
}
