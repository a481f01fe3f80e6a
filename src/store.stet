// The orders on the disk, one to a file. Those with something left to print are in open/. The rest
// are in closed/, where they're only read if a till sends one again or cancels it.
import io
import json
import ./order { Name }
import ./tracked { Tracked }

pub type Store { folder: Path }

pub data Damaged { id: Text }

pub Damaged is Shown {
  fn text(self) -> LogLine { "the saved file of order {@id} is damaged" }
}

pub fn open(folder: Path) -> Store {
  for part in ["open", "closed"] {
    io.make_folders("{folder}/{part}")

    // The last run may have stopped before a change was durable, and this one will rely on it.
    io.sync("{folder}/{part}")
  }

  Store { folder }
}

pub fn Store.save(self, tracked: Tracked) {
  claim if succeeds {
    last io.save(_, contents, durable) returned _ and durable and contents == json.encode(tracked)
  }

  io.save("{@folder}/open/{tracked.order.id}.json", json.encode(tracked))
}

// An order that was reopened by a cancellation replaces its earlier record.
pub fn Store.close(self, id: Name) {
  io.rename("{@folder}/open/{id}.json", "{@folder}/closed/{id}.json")
}

// Oldest first.
pub fn Store.open_orders(self) -> List<Tracked> {
  var orders = List<Tracked>()
  for name in io.list_names("{@folder}/open") {
    // Anything else is left from a save that was interrupted.
    id = name.strip_suffix(".json") else continue
    orders.push(read("{@folder}/open/{name}", id))
  }

  orders.sorted_by(tracked => tracked.number)
}

pub fn Store.closed_order(self, id: Name) -> Tracked? {
  read("{@folder}/closed/{id}.json", id) catch io.Error { reason: :missing, .. } { return none }
}

// The id is compared because a disk that ignores case could return another order.
fn read(file: Path, id: Str) -> Tracked {
  tracked = json.decode<Tracked>(io.read(file)) catch json.Error(_) { fail Damaged { id } }
  if tracked.order.id != id { fail Damaged { id } }
  tracked
}
