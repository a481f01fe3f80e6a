// A void or an add, and where it may have printed.
import json { Json }
import ./items { Item, Recipe }
import ./order { ChangeNumber, Name }

pub type Effect = void | add

// The change that a slip is for, with its turn in the queue and when it came, as that's printed.
pub data Stamp { change: ChangeNumber, turn: Size, time: Text }

pub data Amendment {
  effect: Effect,
  stamp: Stamp,
  items: List<Item>,
  sent_to: List<Name> = [],
  printed_at: List<Name> = [],
  // Whether it has printed where the station's cook was looking. The next slip waits for this. A
  // void has to do so again after a copy that was asked for before its change.
  cook_was_told: Bool = false,
  // The printers that have been sent such a copy, and haven't confirmed this void since.
  owed_again_at: List<Name> = [],
}

pub Amendment is Json

pub fn Amendment.is_add_sent_to(self, printer: Name) -> Bool {
  @effect is :add and @sent_to.has(printer)
}

pub fn Amendment.is_sent_add(self) -> Bool { @effect is :add and not @sent_to.is_empty() }

// Whether `printer` has confirmed it, and hasn't been sent such a copy since.
pub fn Amendment.stands_at(self, printer: Name) -> Bool {
  @printed_at.has(printer) and not @owed_again_at.has(printer)
}

pub fn Amendment.confirm(edit self, printer: Name, has_station: Bool) {
  @printed_at.push_unique(printer)
  @owed_again_at.retain(other => other != printer)

  // An add is like a ticket: it went where the cook was looking, even if the work has moved since.
  if has_station or @effect is :add { @cook_was_told = true }
}

// How many of a dish it puts on the station's work.
pub spec fn Amendment.net(self, recipe: Recipe) -> Int {
  if @effect is :add { items.total(@items, recipe) } else { -items.total(@items, recipe) }
}

pub spec fn Amendment.is_new(self) -> Bool {
  @sent_to.is_empty()
    and @printed_at.is_empty()
    and not @cook_was_told
    and @owed_again_at.is_empty()
}

pub spec fn Amendment.reads_as(self, was: Amendment) -> Bool {
  @effect == was.effect and @stamp == was.stamp and @items == was.items
}

pub spec fn Amendment.has_confirmations_of(self, was: Amendment) -> Bool {
  @printed_at == was.printed_at
    and @cook_was_told == was.cook_was_told
    and every printer in was.owed_again_at { @owed_again_at.has(printer) }
}
