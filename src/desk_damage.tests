// Damages orders' files among sends, jams, restarts and repairs by hand.
import io
import json
import system { Disks, FakeDisk, FakeLog }
import ./desk { Answer, Desk }
import ./desk_helpers { Layout, change_to, order_of, start }
import ./order { Change, Name, Order }
import ./routes { Station }
import ./slip { Slip }
import ./tracked { Tracked }

with Fs, Disk, Disks, FileInfo, FileControl = FakeDisk.new(), Log = FakeLog.new()

table Machine | id: Name {
  grill       | "grill"
  spare       | "spare"
}

const idle_spare = Layout {
  printers: ["grill", "spare"],
  stations: [("grill", Station { printer: "grill" })],
}

const busy_spare = Layout {
  printers: ["grill", "spare"],
  stations: [
    ("grill", Station { printer: "grill", neighbors: ["spare"] }),
    ("fry", Station { printer: "spare" }),
  ],
}

type Harm = emptied | cut_short(u8) | garbled(u8) | another_order | same_id_in_capitals

fn Harm.apply(self, id: Name, whole: [u8]) -> List<u8> {
  other_id = match self {
    :emptied => return []
    :cut_short(at) => return copy whole[..Int(at) % whole.size]
    :garbled(at) => return whole[..Int(at) % whole.size] + [0xff] + whole[Int(at) % whole.size..]
    :another_order => "ab-10"
    :same_id_in_capitals => id.upper_ascii()
  }

  json.encode(Tracked.new(Order { ..order_of("Steak"), id: Name(other_id) }, 0, "12:30"))
    .into_bytes()
}

type Folder = open | closed

fn Folder.file_of(self, id: Name) -> Path { "saved/{@name}/{id}.json" }

// A damaged file: what it holds now, and what it held when it was whole.
data Ruin { folder: Folder, contents: List<u8>, backup: List<u8> }

// A keeper, and what its owner knows of its files.
type Rig {
  layout: Layout,
  desk: Desk,
  ruins: Map<Name, Ruin> = Map(),
  to_name: List<Name> = [],       // The unfinished orders that were damaged at the last start.
  told: Set<Machine> = Set(),     // The printers that have named them.
  held_up: Set<Machine> = Set(),  // Those that are jammed, or have a slip to confirm.
}

fn Rig.new(take layout: Layout) -> Rig { Rig { desk: start(layout), layout } }

fn Rig.restart(edit self) {
  @ruins.retain((_, ruin) => ruin.contents != ruin.backup)
  @to_name = @ruins.keys().filter(id => @ruins[id].folder is :open).sorted()
  @told.clear()
  @held_up.clear()
  @desk = start(@layout)
}

// Damages an order's file while the keeper is stopped.
fn Rig.damage(edit self, folder: Folder, id: Name, harm: Harm) {
  backup = @ruins.get(id)?.backup else io.read(folder.file_of(id))
  @overwrite(id, Ruin { folder, contents: harm.apply(id, backup), backup })
  @restart()
}

fn Rig.restore(edit self, id: Name) {
  if @ruins.get(id) is some(ruin) { @overwrite(id, Ruin { ..ruin, contents: ruin.backup }) }
}

fn Rig.overwrite(edit self, id: Name, take ruin: Ruin) {
  io.save(ruin.folder.file_of(id), ruin.contents)
  @ruins[id] = ruin
}

fn Rig.remove(edit self, id: Name) {
  if @ruins.swap_remove(id) is some(ruin) { io.remove(ruin.folder.file_of(id)) }
}

// Gives a printer its next slip, which has to name the damaged orders unless it has done that.
fn Rig.send(edit self, printer: Machine) -> Slip? {
  slip = @desk.next_slip(printer.id)
  words = slip.map(each => each.blocks()[0].map(line => Text.from_latin1(line.text))) else []
  if @to_name.is_empty() or @told.has(printer) or @held_up.has(printer) {
    expect not words.has("ORDERS MAY BE MISSING")
  } else {
    expect words is ["ORDERS MAY BE MISSING", text]
      and text.starts_with("Ask the server about: {@to_name.join(", ")}. They")
  }

  if slip is not none { @held_up.add(printer) }
  slip
}

// Sends a printer its next slip, and has it confirm that.
fn Rig.print(edit self, printer: Machine) -> Slip? {
  slip = try @send(printer)
  @desk.confirm(printer.id)
  @told.add(printer)
  @held_up.swap_remove(printer)
  slip
}

fn Rig.jam(edit self, printer: Machine) {
  @desk.report_fault(printer.id, :jammed)
  @held_up.add(printer)
}

fn Rig.mend(edit self, printer: Machine) {
  @desk.pass_test(printer.id)
  @held_up.swap_remove(printer)
}

// ---- Damaged orders are left alone, and hold up no other ----

// As ids, the first sorts before the second, and as the names of files it sorts after.
table Victim | id: Name {
  short      | "ab"
  long       | "ab-1"
  capitals   | "AB-1"
}

type Mishap =
  | place(Victim)
  | cancel(Victim)
  | print(Machine)
  | jam(Machine)
  | restart
  | damage(Victim, Harm)
  | restore(Victim)
  | remove(Victim)

// `owed` has the orders that still have to print.
type Trial { rig: Rig, owed: Set<Name> = Set() }

// Returns whether the printer had anything to print.
fn Trial.print(edit self, printer: Machine) -> Bool {
  slip = @rig.print(printer) else return false
  if slip is :ticket(chit) { @owed.swap_remove(chit.order) }
  true
}

fn Trial.suffer(edit self, mishap: Mishap) {
  match mishap {
    :place(victim) => {
      is_free = not Folder.all.any(folder => io.exists(folder.file_of(victim.id)))
      answer = @rig.desk.place(Order { ..order_of("Burger"), id: victim.id }, "12:30")
      expect (answer == :done("order {victim.id} is accepted")) == is_free
      if is_free { @owed.add(victim.id) }
    }
    :cancel(victim) => if @rig.desk.cancel(victim.id) is :done(_) { @owed.swap_remove(victim.id) }
    :print(printer) => _ = @print(printer)
    :jam(printer) => {
      _ = @rig.send(printer)
      @rig.jam(printer)
      @rig.mend(printer)
    }
    :restart => @rig.restart()
    :damage(victim, harm) => {
      id = victim.id
      @suffer(:place(victim))
      if @rig.ruins.has(id) or not io.list_names("saved/open").has("{id}.json") { return }
      if harm is :same_id_in_capitals and victim is :capitals { return }
      @rig.damage(:open, id, harm)
      @owed.swap_remove(id)
    }
    :restore(victim) => @rig.restore(victim.id)
    :remove(victim) => @rig.remove(victim.id)
  }
}

fn Rig.check_damaged_orders(edit self) {
  for id, ruin in @ruins {
    refusal = Answer.refused("the saved file of order {id} is damaged")
    expect @desk.place(Order { ..order_of("Burger"), id }, "12:30") == refusal
    expect @desk.cancel(id) == refusal and @desk.status_of(id) == refusal
    expect @desk.change(Change { ..change_to(1, "Steak"), id }, "12:40") == refusal
    expect @desk.reprint(id, "grill") == refusal
    expect io.read(ruin.folder.file_of(id)) == ruin.contents
  }

  expect @desk.kitchen_status() is :done(text)
    and text.lines().filter(line => line.contains("damaged")).join("\n")
      == @ruins.keys().sorted().map(id => "order {id} is damaged").join("\n")
}

fn run_trial(mishaps: [Mishap]) {
  var trial = Trial { rig: Rig.new(idle_spare) }
  for mishap in mishaps {
    trial.suffer(mishap)
    trial.rig.check_damaged_orders()
  }

  for printer in Machine.all {
    while trial.print(printer) {}
  }

  trial.rig.check_damaged_orders()
  expect trial.owed.is_empty()
}

test "damaged orders are named first at each printer, are left alone, and hold up no other" (
  mishaps: List<Mishap>,
  ignores_case: Bool,
) {
  Fs.ignores_case = ignores_case
  run_trial(mishaps)
}

test "a damaged file isn't replaced by way of the id that it holds" {
  Fs.ignores_case = each(true, false)
  run_trial([:damage(:long, :same_id_in_capitals), :cancel(:capitals), :place(:capitals)])
}

// ---- A damaged order that's sent again is marked, and can be canceled ----

type Setback =
  | place
  | cancel
  | send(Machine)
  | print(Machine)
  | jam(Machine)
  | cut_power(u8)
  | damage
  | remove

// One order, and what the cooks have seen of it, whatever has become of its record.
type Evening {
  rig: Rig,
  was_accepted: Bool = false,
  started: Set<Name> = Set(),                // The stations that have been sent a ticket.
  uncanceled: Set<(Name, Machine)> = Set(),  // Where each may have one that's not been canceled.
}

fn Evening.new() -> Evening { Evening { rig: Rig.new(busy_spare) } }

// Returns whether the printer was sent anything.
fn Evening.send(edit self, printer: Machine, is_confirmed: Bool) -> Bool {
  slip = (if is_confirmed { @rig.print(printer) } else { @rig.send(printer) }) else return false
  if slip is :ticket(chit) {
    expect @started.add(chit.station) or not chit.sent_before.is_empty()
    @uncanceled.add((chit.station, printer))
  }

  if is_confirmed and slip is :cancellation(chit) {
    @uncanceled.swap_remove((chit.station, printer))
  }

  true
}

fn Evening.suffer(edit self, setback: Setback) {
  match setback {
    :place => {
      dishes = order_of("Steak").dishes + order_of("Fries", "fry").dishes
      if @rig.desk.place(Order { id: "1", dishes }, "12:30") is :done(_) { @was_accepted = true }
    }
    :cancel => {
      expect (@rig.desk.cancel("1") == :refused("there's no order 1")) == not @was_accepted
    }
    :send(printer) => _ = @send(printer, is_confirmed: false)
    :print(printer) => while @send(printer, is_confirmed: true) {}
    :jam(printer) => @rig.jam(printer)
    :cut_power(seed) => {
      Disk.restart(Int(seed))
      @rig.restart()
    }
    :damage => {
      folder = Folder.all.first_where(each => io.exists(each.file_of("1"))) else return
      @rig.damage(folder, "1", :emptied)

      // A finished order's file is only read if a till names it.
      if folder is :closed { expect @rig.desk.status_of("1") is :refused(_) }
    }
    :remove => @rig.remove("1")
  }
}

test "whatever damage is found, no ticket repeats unmarked, and a cancellation reaches each" (
  setbacks: List<Setback>,
) {
  var evening = Evening.new()
  for setback in setbacks + [:remove, :cut_power(0), :place] { evening.suffer(setback) }
  expect evening.rig.desk.cancel("1") is :done(_)
  while Machine.all.any(printer => evening.send(printer, is_confirmed: true)) {}
  expect evening.uncanceled.is_empty() and evening.rig.desk.kitchen.orders.is_empty()
}

test "a damaged order that's sent again has its voids reach each printer, and then frees its id" {
  var evening = Evening.new()
  for setback in [Setback.place, :damage, :remove] { evening.suffer(setback) }
  _ = evening.rig.desk.place(order_of("Steak"), "12:40")
  _ = evening.rig.desk.change(change_to(1, "Wings"), "12:50")
  evening.suffer(:print(:grill))
  expect evening.rig.desk.status_of("1") is :done(text)
    and text.contains("void 1: printed at grill; waiting for spare")

  evening.suffer(:print(:spare))
  io.remove_tree("saved/closed")
  expect evening.rig.desk.place(order_of("Tart"), "19:00") == :done("order 1 is accepted")
  expect evening.rig.print(:grill) is some(:ticket(chit)) and chit.sent_before.is_empty()
}

test "a damaged order that had finished before comes back from its older record" {
  var evening = Evening.new()
  for setback in [Setback.place, :print(:grill), :print(:spare), :cancel, :damage, :remove] {
    evening.suffer(setback)
  }

  expect evening.rig.desk.status_of("1")
    == :done("order 1, grill: printed at grill\norder 1, fry: printed at spare")
  expect evening.rig.desk.cancel("1") == :done("order 1 is canceled")
}
