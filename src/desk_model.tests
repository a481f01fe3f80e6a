// Checks a desk against a plain model of changes and reprints, with sends, confirmations and faults
// in any order.
import system { Disks, FakeDisk, FakeLog }
import ./desk { Desk }
import ./desk_helpers { Layout, start }
import ./items
import ./order { Change, Dish, Name, Order, Phrase }
import ./routes { Station }

with Fs, Disk, Disks, FileInfo, FileControl = FakeDisk.new(), Log = FakeLog.new()

// A station, and its printer.
table Spot | id: Name | neighbors: List<Name> {
  grill    | "grill"  | ["fry", "expo"]
  fry      | "fry"    | ["grill"]
  expo     | "expo"   | ["fry"]
}

table Food   | title: Phrase | spot: Spot | allergy: Phrase? {
  satay      | "Satay"       | :grill     | none
  safe_satay | "Satay"       | :grill     | "peanuts"
  burger     | "Burger"      | :grill     | none
  fry_burger | "Burger"      | :fry       | none
  fries      | "Fries"       | :fry       | none
  salad      | "Salad"       | :expo      | none
}

type Few = Int where 1 <= it <= 3
type Wanted = List<(Food, Few)> where 1 <= it.size <= 5
type Lines = List<(Food, Int)>

fn Food.dish(self, quantity: Int) -> Dish {
  Dish { name: @title, station: @spot.id, quantity, allergy: @allergy }
}

fn amount(lines: Lines, food: Food) -> Int {
  lines.sum(line => if line.0 == food { line.1 } else { 0 })
}

fn fall(from: Lines, to: Lines) -> Lines {
  var foods = List<Food>()
  for (food, _) in from { foods.push_unique(food) }
  foods.map(food => (food, amount(from, food) - amount(to, food))).filter(line => line.1 > 0)
}

type Heading = ticket | reprint | void | add | cancellation

// One send of a slip. `moment` counts all the sends.
data Sending { spot: Spot, moment: Int, is_confirmed: Bool = false, cook_saw_it: Bool = false }

// A slip that a station should get. A ticket's or a cancellation's `change` is 0, and a copy's is
// the latest when it was asked for.
data Plan { heading: Heading, change: Int, turn: Int, lines: Lines, sent: List<Sending> = [] }

fn Plan.is_done(self) -> Bool { @lines.is_empty() or @sent.any(each => each.cook_saw_it) }
fn Plan.is_to_cook(self) -> Bool { @heading is :ticket | :reprint | :add }

fn Plan.waits_for(self, earlier: Plan) -> Bool {
  not earlier.is_done() and not (@heading is :void and earlier.heading is :reprint)
}

fn Plan.order_line(self, guest: Guest) -> Text {
  if @change == 0 { return "Order {guest.name}" }
  "Order {guest.name}, {if @heading is :reprint { "as of " } else { "" }}change {@change}"
}

data Party {
  wanted: Lines,
  changes: Int = 0,
  is_canceled: Bool = false,
  plans: Map<Spot, List<Plan>> = Map(),
}

type Guest = first | second

type Model {
  desk: Desk,
  parties: Map<Guest, Party> = Map(),
  printing: Map<Spot, (Guest, Spot, Size)> = Map(),
  clock: Int = 0,
}

const layout = Layout {
  printers: Spot.all.map(spot => spot.id),
  stations: Spot.all.map(spot => {
    (spot.id, Station { printer: spot.id, neighbors: spot.neighbors })
  }),
}

fn Model.ask_for(edit self, guest: Guest, wanted: Lines) {
  @clock += 1
  id = Name(guest.name)
  dishes = wanted.map(((food, quantity)) => food.dish(quantity))
  if not @parties.has(guest) {
    expect @desk.place(Order { id, dishes }, "time 0") is :done(_)
    var party = Party { wanted }
    for spot in Spot.all {
      lines = wanted.filter(line => line.0.spot == spot)
      ticket = Plan { heading: :ticket, change: 0, turn: @clock, lines }
      party.plans[spot] = if lines.is_empty() { [] } else { [ticket] }
    }

    @parties[guest] = party
    return
  }

  edit party = @parties[guest]
  change = party.changes + 1
  had_finished = not @desk.kitchen.orders.has(id)
  answer = @desk.change(Change { id, change, dishes }, "time {change}")
  expect (answer is :refused(_)) == party.is_canceled
  if party.is_canceled { return }
  for spot, edit plans in party.plans {
    before = party.wanted.filter(line => line.0.spot == spot)
    after = wanted.filter(line => line.0.spot == spot)
    if plans is [first, ..] and first.heading is :ticket and first.sent.is_empty() {
      plans[0].lines = after
      if had_finished { plans[0].turn = @clock }
      continue
    }

    for (heading, lines) in [
      (Heading.void, fall(before, after)),
      (Heading.add, fall(after, before)),
    ] {
      if not lines.is_empty() { plans.push(Plan { heading, change, turn: @clock, lines }) }
    }
  }

  (party.wanted, party.changes) = (wanted, change)
}

fn Model.cancel(edit self, guest: Guest) {
  edit party = @parties.get(guest) else return
  expect @desk.cancel(Name(guest.name)) is :done(_)
  if replace(edit party.is_canceled, true) { return }
  for _, edit plans in party.plans {
    sent = plans.filter(plan => plan.heading is :ticket | :add and not plan.sent.is_empty())
    plans.push(Plan {
      heading: :cancellation,
      change: 0,
      turn: 0,
      lines: sent.flat_map(plan => plan.lines),
    })
  }
}

fn Model.reprint(edit self, guest: Guest, spot: Spot) {
  @clock += 1
  id = Name(guest.name)
  had_finished = not @desk.kitchen.orders.has(id)
  is_accepted = @parties.get(guest) is some(known)
    and not known.is_canceled
    and known.wanted.any(line => line.0.spot == spot)
  expect (@desk.reprint(id, spot.id) is :done(_)) == is_accepted
  if not is_accepted { return }
  edit party = @parties[guest]
  for _, edit plans in party.plans {
    if had_finished and plans is [first, ..] and first.lines.is_empty() { plans[0].turn = @clock }
  }

  edit plans = party.plans[spot]
  if plans.any(plan => plan.heading is :ticket | :reprint and not plan.is_done()) { return }
  lines = party.wanted.filter(line => line.0.spot == spot)
  plans.push(Plan { heading: :reprint, change: party.changes, turn: @clock, lines })
}

// Whether a void or a cancellation has yet to follow something that `printer` was sent.
fn is_owed(plans: [Plan], at: Size, printer: Spot) -> Bool {
  not plans[at].is_to_cook() and plans[..at].any(earlier => {
    earlier.is_to_cook() and earlier.sent.any(first => {
      first.spot == printer and not plans[at].sent.any(later => {
        later.spot == printer and later.is_confirmed and later.moment > first.moment
      })
    })
  })
}

// Every slip that `printer` could rightly be given now, with its place in the queue.
fn Model.ready_for(self, printer: Spot) -> List<(Int, (Guest, Spot, Size))> {
  var ready = List<(Int, (Guest, Spot, Size))>()
  for guest, party in @parties {
    for spot, plans in party.plans {
      has_station = @desk.kitchen.routes.serves(printer.id, spot.id)
      due = List.filled_by(plans.size, at => at).filter(at => {
        plan = plans[at]
        party.is_canceled == (plan.heading is :cancellation)
          and (party.is_canceled or not plans[..at].any(earlier => plan.waits_for(earlier)))
          and ((has_station and not plan.is_done()) or is_owed(plans, at, printer))
      })

      // A void goes ahead of a copy, even of one that was asked for first.
      at = (due.first_where(each => plans[each].heading is not :reprint) else due.first())
        else continue
      if not plans[at].is_to_cook() {
        ready.push((0, (guest, spot, at)))
      } else if not @printing.values().has((guest, spot, at)) {
        ready.push((plans[at].turn, (guest, spot, at)))
      }
    }
  }

  ready
}

// Returns whether the printer was given anything.
fn Model.send(edit self, printer: Spot) -> Bool {
  is_free = @desk.kitchen.routes.health(printer.id) is :working
    and not @desk.kitchen.printing.has(printer.id)
  ready = if is_free { @ready_for(printer) } else { [] }
  slip = @desk.next_slip(printer.id)
  (heading, chit) = match slip {
    some(:ticket(chit)) => (Heading.ticket, chit)
    some(:void(chit)) => (Heading.void, chit)
    some(:add(chit)) => (Heading.add, chit)
    some(:cancellation(chit)) => (Heading.cancellation, chit)
    some(_) => {
      @desk.confirm(printer.id)
      return true
    }
    none => {
      expect ready.is_empty()
      return false
    }
  }

  (turn, (guest, spot, at)) = ready.first_where(((_, (guest, spot, _))) => {
    guest.name == chit.order and spot.id == chit.station
  }) else panic("a slip was sent that isn't due")

  expect ready.all(other => turn <= other.0)
  edit plans = @parties[guest].plans[spot]
  plan = plans[at]
  is_copy = plan.heading is :reprint
  expect heading == if is_copy { Heading.ticket } else { plan.heading }
  paragraphs = slip.map(each => each.blocks().flat_map(block => block)) else []
  expect paragraphs.any(each => Text.from_latin1(each.text) == plan.order_line(guest))
  expect chit.time == "time {if is_copy { 0 } else { plan.change }}"
  expect chit.dishes == plan.lines.map(((food, quantity)) => items.of_dish(food.dish(quantity)))
  sent = if is_copy {
    plans.filter(each => each.is_to_cook()).flat_map(each => each.sent)
  } else {
    plan.sent
  }

  expect chit.sent_before.sorted() == Set.of(sent.map(each => each.spot.id)).keys().sorted()
  @clock += 1
  plans[at].sent.push(Sending { spot: printer, moment: @clock })
  @printing[printer] = (guest, spot, at)
  true
}

fn Model.confirm(edit self, printer: Spot) {
  (guest, spot, at) = @printing.swap_remove(printer) else return
  is_open = @desk.kitchen.orders.has(Name(guest.name))
  @desk.confirm(printer.id)
  edit plan = @parties[guest].plans[spot][at]
  has_station = plan.is_to_cook() or @desk.kitchen.routes.serves(printer.id, spot.id)
  edit last = plan.sent.last_where(each => each.spot == printer) else panic("it was sent")
  (last.is_confirmed, last.cook_saw_it) = (is_open, has_station)
  if plan.heading is not :reprint { return }

  // The cook has a fresh list of dishes, and has to be told again what has come off it since.
  for edit later in @parties[guest].plans[spot][at + 1..] {
    if later.heading is not :void { continue }
    for edit sending in later.sent { sending.cook_saw_it = false }
  }
}

fn Model.drain(edit self, printer: Spot) -> Bool {
  @confirm(printer)
  var has_printed = false
  while @send(printer) {
    @confirm(printer)
    has_printed = true
  }

  has_printed
}

type Step =
  | send(Spot)
  | confirm(Spot)
  | drain(Spot)
  | jam(Spot)
  | jam_while_printing(Spot)
  | mend(Spot)
  | mend_while_neighbor_prints(Spot)
  | restart
  | reprint(Guest, Spot)

fn Model.take_step(edit self, step: Step) {
  match step {
    :send(printer) => while @send(printer) {}
    :confirm(printer) => @confirm(printer)
    :drain(printer) => _ = @drain(printer)
    :jam(printer) => {
      @desk.report_fault(printer.id, :jammed)
      @printing.swap_remove(printer)
    }
    :jam_while_printing(printer) => {
      @take_step(:send(printer))
      @take_step(:jam(printer))
    }
    :mend(printer) => @desk.pass_test(printer.id)
    :mend_while_neighbor_prints(printer) => {
      @take_step(:jam(printer))
      for other in Spot.all { @take_step(:send(other)) }
      @take_step(:mend(printer))
      for other in Spot.all { @confirm(other) }
    }
    :restart => {
      @desk = start(layout)
      @printing.clear()
    }
    :reprint(guest, spot) => @reprint(guest, spot)
  }
}

// Rules 11 to 13 and 15, once everything has printed.
fn Party.check(self) {
  for spot, plans in @plans {
    for at, plan in plans {
      if @is_canceled != (plan.heading is :cancellation) { continue }
      expect plan.is_done() and not Spot.all.any(printer => is_owed(plans, at, printer))
    }

    // A cook may go by all of the station's slips, or start afresh from any copy.
    for from, first in plans {
      if @is_canceled or (from > 0 and first.heading is not :reprint) { continue }
      read = [first] + plans[from + 1..].filter(plan => plan.heading is not :reprint)
      for food in Food.all.filter(food => food.spot == spot) {
        cooked = read.sum(plan => amount(plan.lines, food) * if plan.is_to_cook() { 1 } else { -1 })
        expect cooked == amount(@wanted, food)
      }
    }

    expect not plans.is_empty() or @wanted.all(line => line.0.spot != spot)
  }
}

// An order or a change, and what the printers do next.
data Round { guest: Guest, wanted: Wanted, steps: [Step; 5] }

type Rounds = List<Round> where it.size <= 30

fn Model.play(edit self, rounds: [Round]) {
  for round in rounds {
    @ask_for(round.guest, round.wanted.map(line => (line.0, Int(line.1))))
    for step in round.steps { @take_step(step) }
  }
}

test "every slip is the one that a plain model expects, and they add up" (
  opening: [Round; 6],
  middle: Rounds,
  canceled: Guest?,
  ending: [Round; 2],
) {
  set_time_limit(120s)
  var model = Model { desk: start(layout) }
  model.play(opening)
  model.play(middle)
  if canceled is some(guest) { model.cancel(guest) }
  model.play(ending)
  for spot in Spot.all { model.take_step(:mend(spot)) }
  for spot in Spot.all { model.confirm(spot) }
  while Spot.all.any(printer => model.drain(printer)) {}
  expect model.desk.kitchen.orders.is_empty()
  for _, party in model.parties { party.check() }
}
