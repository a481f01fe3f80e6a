// The orders on the disk, one to a file. Those with something left to print are in open/. The rest
// are in closed/, where they're only read if a till sends one again or cancels it.
import io
import json
import ./order { Name }
import ./tracked { Tracked }

pub type Store { folder: Path }

pub data Damaged { id: Name }

pub Damaged is Shown {
  fn text(self) -> LogLine { "the saved file of order {@id} is damaged" }
}

// The disk ignores case, so `id` names the file of the order `other`.
pub data Taken { id: Name, other: Name }

pub Taken is Shown {
  fn text(self) -> LogLine {
    "this disk can't tell the id {@id} from that of order {@other}"
  }
}

pub fn open(folder: Path) -> Store {
  for part in ["open", "closed"] {
    io.make_folders("{folder}/{part}")

    // The last run may have stopped before a change was durable, and this one will rely on it.
    io.sync("{folder}/{part}")
  }

  Store { folder }
}

pub fn Store.save(self, tracked: Tracked) {
  claim if succeeds {
    last io.save(_, contents, durable) returned _ and durable and contents == json.encode(tracked)
  }

  io.save("{@folder}/open/{tracked.order.id}.json", json.encode(tracked))
}

// An order that was reopened by a cancellation replaces its earlier record.
pub fn Store.close(self, id: Name) {
  io.rename("{@folder}/open/{id}.json", "{@folder}/closed/{id}.json")
}

// Oldest first.
pub fn Store.open_orders(self) -> List<Tracked> {
  var orders = List<Tracked>()
  for name in io.list_names("{@folder}/open") {
    // Anything else is another program's, or is left from a save that was interrupted.
    stem = name.strip_suffix(".json") else continue
    id = Name.of(stem) else continue
    orders.push(read("{@folder}/open/{name}", id))
  }

  orders.sorted_by(tracked => tracked.number)
}

// Returns none only if a save under this id would replace no file, in either folder.
pub fn Store.find(self, id: Name) -> Tracked? { @find_in("open", id) else @find_in("closed", id) }

fn Store.find_in(self, part: Str, id: Name) -> Tracked? {
  read("{@folder}/{part}/{id}.json", id) catch io.Error { reason: :missing, .. } { return none }
}

fn read(file: Path, id: Name) -> Tracked {
  tracked = json.decode<Tracked>(io.read(file)) catch json.Error(_) { fail Damaged { id } }
  if not tracked.order.id.equals_no_case_ascii(id) { fail Damaged { id } }
  if tracked.order.id != id { fail Taken { id, other: tracked.order.id } }
  tracked
}
