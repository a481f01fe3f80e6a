// Where one station's ticket may have printed, and who has been told that it's canceled.
//
// A slip may print as soon as it's sent, whatever the printer says later. So each send is recorded
// before it's made, and is never forgotten.
import json { Json }
import ./order { Name }

pub type Kind = original | cancellation

pub type Ticket {
  pub readonly sent_to: List<Name> = [],
  pub readonly printed_at: Name? = none,
  pub readonly is_canceled: Bool = false,
  pub readonly cancellation_sent_to: List<Name> = [],
  pub readonly cancellation_printed_at: List<Name> = [],
  // Whether the cancellation has printed where the station's cook was looking.
  pub readonly cook_was_told: Bool = false,
}
  claim every method {
    every printer in (old self).sent_to { @sent_to.has(printer) }
  }

  claim every method { @is_canceled or not (old self).is_canceled }
  claim every method except [confirm] { @has_confirmations_of(old self) }

pub Ticket is Json

pub fn Ticket.new() -> Ticket {
  claim result.is_new()

  Ticket {}
}

pub spec fn Ticket.is_new(self) -> Bool {
  @sent_to.is_empty()
    and @printed_at is none
    and not @is_canceled
    and @cancellation_sent_to.is_empty()
    and @cancellation_printed_at.is_empty()
    and not @cook_was_told
}

pub spec fn Ticket.has_confirmations_of(self, was: Ticket) -> Bool {
  @printed_at == was.printed_at
    and @cancellation_printed_at == was.cancellation_printed_at
    and @cook_was_told == was.cook_was_told
}

pub spec fn Ticket.has_sends_of(self, was: Ticket) -> Bool {
  @sent_to == was.sent_to and @cancellation_sent_to == was.cancellation_sent_to
}

// Whether this is `was` with one more send on record, and no other change.
pub spec fn Ticket.adds_send(self, was: Ticket, kind: Kind, printer: Name) -> Bool {
  @has_confirmations_of(was) and @is_canceled == was.is_canceled and match kind {
    :original => {
      adds(@sent_to, was.sent_to, printer) and @cancellation_sent_to == was.cancellation_sent_to
    }
    :cancellation => {
      adds(@cancellation_sent_to, was.cancellation_sent_to, printer) and @sent_to == was.sent_to
    }
  }
}

// Whether this is `was` with one more confirmation on record, and no other change.
pub spec fn Ticket.adds_confirmation(
  self,
  was: Ticket,
  kind: Kind,
  printer: Name,
  has_station: Bool,
) -> Bool {
  @has_sends_of(was) and @is_canceled == was.is_canceled and match kind {
    :original => {
      @printed_at == printer
        and @cancellation_printed_at == was.cancellation_printed_at
        and @cook_was_told == was.cook_was_told
    }
    :cancellation => {
      @printed_at == was.printed_at
        and adds(@cancellation_printed_at, was.cancellation_printed_at, printer)
        and @cook_was_told == (was.cook_was_told or has_station)
    }
  }
}

spec fn adds(now: [Name], was: [Name], printer: Name) -> Bool {
  if was.has(printer) { now == was } else { now == was + [printer] }
}

// Returns the slip that `printer` still has to print. `has_station` is whether the station's work
// goes there now.
pub fn Ticket.due_at(self, printer: Name, has_station: Bool) -> Kind? {
  claim (result == :original) == (has_station and @printed_at is none and not @is_canceled)
  claim if result == :cancellation { @is_canceled }
  claim if @is_canceled and @sent_to.has(printer) and not @cancellation_printed_at.has(printer) {
    result == :cancellation
  }

  if not @is_canceled {
    return if has_station and @printed_at is none { :original } else { none }
  }

  is_owed = @sent_to.has(printer) and not @cancellation_printed_at.has(printer)
  if is_owed or (has_station and @cook_needs_telling()) { :cancellation } else { none }
}

// The cook may have taken the ticket from a printer that has since failed, or been left.
fn Ticket.cook_needs_telling(self) -> Bool { not @sent_to.is_empty() and not @cook_was_told }

// Records that a slip is about to be sent, and returns the printers that may have printed it
// before.
pub fn Ticket.send(edit self, kind: Kind, printer: Name) -> List<Name> {
  claim result == (old self).recipients(kind)
  claim @recipients(kind).has(printer)
  claim @adds_send(old self, kind, printer)

  before = @recipients(kind)
  match kind {
    :original => @sent_to.push_unique(printer)
    :cancellation => @cancellation_sent_to.push_unique(printer)
  }

  before
}

pub fn Ticket.recipients(self, kind: Kind) -> List<Name> {
  match kind {
    :original => @sent_to
    :cancellation => @cancellation_sent_to
  }
}

// Records that `printer` says it has printed the whole slip.
pub fn Ticket.confirm(edit self, kind: Kind, printer: Name, has_station: Bool) {
  // A slip only counts as printed at a printer that it was sent to.
  proved require @recipients(kind).has(printer)
  claim @adds_confirmation(old self, kind, printer, has_station)

  match kind {
    :original => @printed_at = printer
    :cancellation => {
      @cancellation_printed_at.push_unique(printer)
      if has_station { @cook_was_told = true }
    }
  }
}

pub fn Ticket.cancel(edit self) {
  claim @is_canceled and @has_sends_of(old self)

  @is_canceled = true
}

// Whether nothing is left to print.
pub fn Ticket.is_settled(self) -> Bool {
  // A ticket isn't put away while a cook could be missing it, or be cooking it after a cancel.
  claim if result and not @is_canceled { @printed_at is not none }
  claim if result and @is_canceled {
    every printer in @sent_to { @cancellation_printed_at.has(printer) }
  }

  if not @is_canceled { return @printed_at is not none }
  @sent_to.all(printer => @cancellation_printed_at.has(printer)) and not @cook_needs_telling()
}

pub proof fn settled_tickets_print_nothing(ticket: Ticket, printer: Name, has_station: Bool) {
  claim if ticket.is_settled() { ticket.due_at(printer, has_station) is none }
}
