// The kitchen's printers and stations, from its kitchen.json.
import json { Json }
import settings
import system { Setting }
import ./order { Name }
import ./paper { Columns }
import ./routes { Station }

pub data Config { printers: List<Printer>, stations: Map<Name, Station> }
pub data Printer { name: Name, address: settings.Peer, columns: Columns }

data File is Json { printers: Map<Name, PrinterEntry>, stations: Map<Name, Station> }
data PrinterEntry { address: Setting, columns: Columns }

// Call this inside `settings.load`.
pub fn read(path: Path) -> Config {
  file = settings.read_json<File>(path)
  if file.stations.is_empty() { fail invalid("there are no stations") }
  for name, station in file.stations {
    for printer in [station.printer] + station.neighbors {
      if not file.printers.has(printer) {
        fail invalid("the {name} station names a printer that isn't listed: {printer}")
      }
    }
  }

  var printers = List<Printer>(), addresses = Set<Text>()
  for name, entry in file.printers {
    address = settings.parse_peer(entry.address)
      else fail invalid("the {name} printer's address isn't HOST:PORT")

    // Two connections to one printer would clear each other's tickets.
    if not addresses.add("{entry.address}") {
      fail invalid("the {name} printer has the same address as another")
    }

    printers.push(Printer { name, address, columns: entry.columns })
  }

  Config { printers, stations: file.stations }
}

fn invalid(reason: LogLine) -> settings.Invalid { settings.invalid("kitchen.json", reason) }
