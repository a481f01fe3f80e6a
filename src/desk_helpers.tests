// What the tests of a desk share. Each of them provides the disk.
import ./desk { Desk }
import ./order { Change, ChangeNumber, Dish, Name, Order }
import ./routes { Routes, Station }
import ./store

pub data Layout { printers: List<Name>, stations: List<(Name, Station)> }

pub const grill_only = Layout {
  printers: ["grill"],
  stations: [("grill", Station { printer: "grill" })],
}

// Each call is a new run of the keeper, on the same disk, in which every printer is working.
pub fn start(layout: Layout = grill_only) -> Desk {
  var started = desk.open(store.open("saved"), Routes.new(Map.of_pairs(layout.stations)))
  for printer in layout.printers { started.pass_test(printer) }
  started
}

// Order 1, of a single dish.
pub fn order_of(name: Str, station: Name = "grill") -> Order {
  Order { id: "1", dishes: [Dish { name, station }] }
}

// A change that leaves order 1 with a single dish.
pub fn change_to(number: ChangeNumber, name: Str, station: Name = "grill") -> Change {
  Change { id: "1", change: number, dishes: order_of(name, station).dishes }
}
