// The orders on the disk, one to a file. Those with something left to print are in open/. The rest
// are in closed/, where they're only read if a till names one. A tombstone, which is an empty
// file in damaged/, stands for an order whose record was found damaged, and outlasts that record.
import io
import json
import ./order { Name }
import ./tracked { Tracked }

pub type Store { folder: Path }

pub data Damaged { id: Name }

pub Damaged is Shown {
  fn text(self) -> LogLine { "the saved file of order {@id} is damaged" }
}

// The disk ignores case, so `id` names the file of the order `other`.
pub data Taken { id: Name, other: Name }

pub Taken is Shown {
  fn text(self) -> LogLine {
    "this disk can't tell the id {@id} from that of order {@other}"
  }
}

pub fn open(folder: Path) -> Store {
  for part in ["open", "closed"] {
    io.make_folders("{folder}/{part}")

    // The last run may have stopped before a change was durable, and this one will rely on it.
    io.sync("{folder}/{part}")
  }

  Store { folder }
}

pub fn Store.save(self, tracked: Tracked) {
  claim if succeeds {
    last io.save(_, contents, durable) returned _ and durable and contents == json.encode(tracked)
  }

  io.save("{@folder}/open/{tracked.order.id}.json", json.encode(tracked))
}

// An order that was reopened replaces its earlier record.
pub fn Store.close(self, id: Name) {
  loop {
    return io.rename("{@folder}/open/{id}.json", "{@folder}/closed/{id}.json") catch e {
      if e.reason is not :missing or not @has_open(id) { fail e }

      // The owner may remove the folder at any moment, to free its ids.
      io.make_folders("{@folder}/closed")
      continue
    }
  }
}

// The whole ones are oldest first, and the ids of the damaged ones are sorted.
pub data OpenOrders { whole: List<Tracked>, damaged: List<Name> }

pub fn Store.open_orders(self) -> OpenOrders {
  claim if succeeds {
    last Store.leave_tombstones(_, ids) returned _ and every id in result.damaged { ids.has(id) }
  }

  var whole = List<Tracked>(), damaged = List<Name>()
  for id in @open_ids() {
    // The id is spelled as the file's name is, so even one that's Taken is the file's own fault.
    tracked = read("{@folder}/open/{id}.json", id) catch Damaged(_) | Taken(_) {
      damaged.push(id)
      continue
    }

    whole.push(tracked)
  }

  @leave_tombstones(damaged)
  OpenOrders { whole: whole.sorted_by(tracked => tracked.turn), damaged: damaged.sorted() }
}

// Any other name is another program's, or is left from a save that was interrupted.
pub fn Store.open_ids(self) -> List<Name> {
  io.list_names("{@folder}/open").filter_map(name => Name.of(try name.strip_suffix(".json")))
}

// Whether a save under this id would replace a file.
pub fn Store.has_open(self, id: Name) -> Bool { io.exists("{@folder}/open/{id}.json") }

// Returns none only if a save under this id would replace no file, in either folder. If the
// order's file is damaged, it writes a tombstone to the disk before it fails.
pub fn Store.find_or_leave_tombstone(self, id: Name) -> Tracked? {
  (@find_in("open", id) else @find_in("closed", id)) catch Damaged(damaged) {
    @leave_tombstones([id])
    fail damaged
  }
}

fn Store.find_in(self, part: Str, id: Name) -> Tracked? {
  read("{@folder}/{part}/{id}.json", id) catch io.Error { reason: :missing, .. } { return none }
}

// An unknown field is damage, since it may be what's left of an allergy note.
fn read(file: Path, id: Name) -> Tracked {
  tracked = json.decode_strict<Tracked>(io.read(file)) catch json.Error(_) { fail Damaged { id } }
  if not tracked.order.id.equals_no_case_ascii(id) { fail Damaged { id } }
  if tracked.order.id != id { fail Taken { id, other: tracked.order.id } }
  tracked
}

// This comes before anyone is told of the damage, since they'll then remove the record.
fn Store.leave_tombstones(self, ids: [Name]) {
  if ids.is_empty() { return }
  io.make_folders("{@folder}/damaged")

  // Only the names matter, so one sync does for them all, and the kitchen isn't kept waiting.
  for id in ids {
    file: Path = "{@folder}/damaged/{id}"
    if not io.exists(file) { io.save(file, "", durable: false) }
  }

  io.sync("{@folder}/damaged")
}

// Whether an order with this id was found damaged, and hasn't been accepted anew since.
pub fn Store.has_tombstone(self, id: Name) -> Bool { io.exists("{@folder}/damaged/{id}") }

pub fn Store.remove_tombstone(self, id: Name) { io.remove("{@folder}/damaged/{id}") }
