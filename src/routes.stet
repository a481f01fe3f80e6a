// Which printer each station's work goes to.
import json { Json }
import ./fault { Fault }
import ./order { Name }

// `neighbors` are the printers that may stand in for the station's own, best first.
pub data Station { printer: Name, neighbors: List<Name> = [] }

pub Station is Json

// Every printer that may print the station's work, its own first.
fn Station.printers(self) -> List<Name> {
  claim result.first() == @printer and every neighbor in @neighbors { result.has(neighbor) }

  var printers: List<Name> = [@printer]
  for neighbor in @neighbors { printers.push_unique(neighbor) }
  printers
}

// A printer is working once it has passed a test print, and until it next fails.
pub type Health = unchecked | working | failed(Fault)

// A slip that tells the cooks at a neighbor that a station's work has come or gone.
pub type Notice = moved_here(station: Name) | moved_away(station: Name, to: Name)

// The neighbor that was sent a station's notice. It `is_posted` once it has confirmed that.
pub data StandIn { printer: Name, is_posted: Bool = false }

pub type Routes {
  pub readonly stations: Map<Name, Station>,
  reports: Map<Name, Health> = Map(),
  // A station has its stand-in until that fails, or has printed that the work left.
  pub readonly stand_ins: Map<Name, StandIn> = Map(),
}
  claim every name, stand_in in @stand_ins {
    @reports.get(stand_in.printer) == :working
      and @stations.get(name) is some(station)
      and station.neighbors.has(stand_in.printer)
  }

  claim every method except [pass_test] { @trusts_no_more_than(old self) }
  claim every method except [confirm] { @posts_no_more_than(old self) }

pub spec fn Routes.trusts_no_more_than(self, was: Routes) -> Bool {
  every printer: Name {
    if @health(printer) is :working { was.health(printer) is :working }
  }
}

pub spec fn Routes.posts_no_more_than(self, was: Routes) -> Bool {
  every station, stand_in in @stand_ins {
    if stand_in.is_posted { was.stand_ins.get(station) == stand_in }
  }
}

// Whether the only change to the notices on record is that `printer` has printed this one.
pub spec fn Routes.adds_notice(self, was: Routes, notice: Notice, printer: Name) -> Bool {
  station = match notice {
    :moved_here(name) | :moved_away(name, _) => name
  }

  @is_posted(station, printer) == (notice is :moved_here(_)) and every other: Name {
    every neighbor: Name {
      (other, neighbor) == (station, printer)
        or @is_posted(other, neighbor) == was.is_posted(other, neighbor)
    }
  }
}

pub fn Routes.new(take stations: Map<Name, Station>) -> Routes {
  claim result.stand_ins.is_empty() and every printer: Name { result.health(printer) is :unchecked }

  Routes { stations }
}

pub fn Routes.printers_by_station(self) -> Map<Name, List<Name>> {
  claim every name, station in @stations {
    result.get(name) is some(printers)
      and printers.first() == station.printer
      and every neighbor in station.neighbors { printers.has(neighbor) }
  }

  var printers = Map<Name, List<Name>>()
  for name, station in @stations { printers[name] = station.printers() }
  printers
}

pub fn Routes.health(self, printer: Name) -> Health { @reports.get(printer) else :unchecked }

// Whether `printer` has printed the station's `moved_here` notice, and that still stands.
pub fn Routes.is_posted(self, station: Name, printer: Name) -> Bool {
  @stand_ins.get(station) is some(stand_in) and stand_in.is_posted and stand_in.printer == printer
}

pub fn Routes.pass_test(edit self, printer: Name) {
  claim every other: Name {
    @health(other) == if other == printer { :working } else { (old self).health(other) }
  }

  @reports[printer] = :working
}

pub fn Routes.report_fault(edit self, printer: Name, fault: Fault) {
  claim @health(printer) == :failed(fault)
  claim every station: Name { not @is_posted(station, printer) }

  @reports[printer] = :failed(fault)

  // The cooks will have stopped watching it, so it needs new notices if it comes back.
  @stand_ins.retain((_, stand_in) => stand_in.printer != printer)
}

// Returns where the station's work goes, or none if it has to wait.
pub fn Routes.printer_for(self, name: Name) -> Name? {
  claim if result is some(printer) { @health(printer) is :working and @stations.has(name) }
  claim if @stations.get(name) is some(station) {
    match @health(station.printer) {
      :working => result == station.printer
      :unchecked => result is none
      :failed(_) => if result is some(printer) {
        station.neighbors.has(printer)
      } else {
        station.neighbors.all(neighbor => @health(neighbor) is :failed(_))
          or station.neighbors.any(neighbor => @health(neighbor) is :unchecked)
      }
    }
  }

  station = try @stations.get(name)
  choice = if @has_failed(station.printer) { try @stand_in(name, station) } else { station.printer }

  // At startup, the quickest printer to answer mustn't draw the work from a better one.
  if @health(choice) is :working { choice } else { none }
}

// A neighbor that has the work keeps it, so that the cook isn't sent from one to another.
fn Routes.stand_in(self, name: Name, station: Station) -> Name? {
  @stand_ins.get(name)?.printer
    else station.neighbors.first_where(neighbor => not @has_failed(neighbor))
}

fn Routes.has_failed(self, printer: Name) -> Bool { @health(printer) is :failed(_) }

// Whether the station's tickets may print at `printer` now.
pub fn Routes.serves(self, printer: Name, name: Name) -> Bool {
  claim if result { @health(printer) is :working and @stations.has(name) }
  claim if @stations.get(name) is some(station) {
    if @health(station.printer) is :working {
      result == (printer == station.printer)
    } else {
      not result or (station.neighbors.has(printer) and @is_posted(name, printer))
    }
  }

  station = @stations.get(name) else return false
  @printer_for(name) == printer and (station.printer == printer or @is_posted(name, printer))
}

pub fn Routes.notice_due(self, printer: Name) -> Notice? {
  claim if result is some(:moved_here(name)) { @moves_to(name, printer) }
  claim if result is some(:moved_away(name, to)) { @printer_for(name) == to and to != printer }

  // A station that has a printer isn't kept waiting for a notice that never comes.
  claim if result is none { @serves_all_routed_to(printer) }

  for name, station in @stations {
    route = @printer_for(name) else continue
    if @is_posted(name, printer) {
      if route != printer { return :moved_away(name, route) }
    } else if route == printer and station.printer != printer {
      return :moved_here(name)
    }
  }

  none
}

pub spec fn Routes.serves_all_routed_to(self, printer: Name) -> Bool {
  every name, _ in @stations {
    if @printer_for(name) == printer { @serves(printer, name) }
  }
}

pub spec fn Routes.moves_to(self, name: Name, neighbor: Name) -> Bool {
  @printer_for(name) == neighbor and @stations.get(name)?.printer != neighbor
}

// Records that `neighbor` is being sent the station's notice, so that no other is meanwhile.
pub fn Routes.appoint(edit self, station: Name, neighbor: Name) {
  proved require @moves_to(station, neighbor)

  if not @stand_ins.has(station) { @stand_ins[station] = StandIn { printer: neighbor } }
}

pub fn Routes.confirm(edit self, notice: Notice, printer: Name) {
  proved require if notice is :moved_here(station) { @stand_ins.get(station)?.printer == printer }
  claim @adds_notice(old self, notice, printer)

  match notice {
    :moved_here(station) => @stand_ins[station] = StandIn { printer, is_posted: true }
    :moved_away(station, _) => if @stand_ins.get(station)?.printer == printer {
      @stand_ins.swap_remove(station)
    }
  }
}
