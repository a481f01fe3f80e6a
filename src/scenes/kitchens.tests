// The kitchens that the scenes take place in.
import json { Json }
import server/scenarios { write_file }
import ../fake_printers { Printer, Printers }

// Each printer with its columns, and each station with its printer and neighbors.
pub data Layout { printers: List<(Printer, Int)>, stations: List<(Text, Printer, List<Printer>)> }

pub const usual = Layout {
  printers: [(:grill, 42), (:fry, 24), (:expo, 32)],
  stations: [("grill", :grill, [:fry, :expo]), ("fry", :fry, [:grill])],
}

pub const wide_expo = Layout {
  printers: [(:grill, 42), (:fry, 30), (:expo, 42)],
  stations: [("grill", :grill, [:fry, :expo]), ("fry", :fry, [:grill])],
}

// Expo has the narrowest paper that's allowed.
pub const narrow_expo = Layout {
  printers: [(:grill, 42), (:fry, 30), (:expo, 16)],
  stations: [("grill", :grill, [:fry, :expo]), ("fry", :fry, [:grill]), ("expo", :expo, [])],
}

pub const one_neighbor = Layout {
  printers: [(:grill, 42), (:fry, 30), (:expo, 16)],
  stations: [("grill", :grill, [:fry]), ("fry", :fry, []), ("expo", :expo, [])],
}

pub const two_printers = Layout {
  printers: [(:grill, 42), (:fry, 30)],
  stations: [("grill", :grill, [:fry]), ("fry", :fry, [])],
}

pub const grill_only = Layout { printers: [(:grill, 42)], stations: [("grill", :grill, [])] }

data File is Json { printers: Map<Text, PrinterEntry>, stations: Map<Text, StationEntry> }
data PrinterEntry { address: Text, columns: Int }
data StationEntry { printer: Text, neighbors: List<Text> = [] }

StationEntry is Json { omits_defaults = true }

fn Layout.file(self) -> File {
  File {
    printers: Map.of(@printers, ((printer, columns)) => {
      (Text(printer.name), PrinterEntry { address: "127.0.0.1:{printer.port}", columns })
    }),
    stations: Map.of(@stations, ((name, printer, others)) => {
      (name, StationEntry { printer: printer.name, neighbors: others.map(each => Text(each.name)) })
    }),
  }
}

// Gives the printers their paper, and writes kitchen.json.
pub fn Layout.set_up(self) {
  for (printer, columns) in @printers { Printers.set_columns(printer, columns) }
  write_file("k/kitchen.json", json.encode(@file()))
}
