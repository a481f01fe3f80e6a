// Checks the rules in NOTES.md against nothing but the paper that a whole shift has printed.
import server/scenarios { CommandResult, wait }
import ../fake_printers { Paper, Printer, Printers }
import ./helpers { keeper, withdrawal }
import ./kitchens { Layout }
import ./till { change, dish, place, satay_and_burgers }

// Here the fryer's printer has two stations of its own.
pub table Post | title: Str | printer: Printer | neighbors: List<Printer> {
  grill        | "GRILL"    | :grill           | [:fry, :expo]
  fry          | "FRY"      | :fry             | [:grill]
  salad        | "SALAD"    | :fry             | [:expo, :grill]
}

pub const three_stations = Layout {
  printers: [(:grill, 42), (:fry, 24), (:expo, 32)],
  stations: Post.all.map(post => (Text(post.name), post.printer, post.neighbors)),
}

// Each of a meal's stations gets two dishes, and that many sides. A banquet's tickets have more
// than 48 rows, so each is sent in three pieces.
pub table Meal | posts: List<Post>      | sides: Int {
  grill        | [:grill]               | 0
  fry          | [:fry]                 | 0
  salad        | [:salad]               | 0
  mixed        | [:fry, :grill, :salad] | 1
  banquet      | [:grill, :salad]       | 13
}

// An order that the till was told is accepted. `meal` is what it was last changed to. `reprints`
// has each copy that was added, with how many papers had printed and changes were made by then.
pub data Sale {
  id: Text,
  meal: Meal,
  changes: Int = 0,
  is_canceled: Bool = false,
  reprints: List<(Post, Size, Int)> = [],
}

// The stations' dishes are mixed together, and each side names its station.
pub fn Sale.place(self) -> CommandResult {
  parts = @meal.posts.map(post => {
    sides = List.filled_by(@meal.sides, n => dish(1, "{post.name} side {n}", post.name, "nut {n}"))
    satay_and_burgers(post.name) + sides
  })

  dishes = List.filled_by(parts[0].size, at => parts.map(each => each[at])).join([])
  if @changes == 0 { place(@id, dishes) } else { change(@id, @changes, dishes) }
}

// The paper can't show whether a ticket has been confirmed, so this asks `status` first.
pub fn Sale.reprint(edit self, post: Post) {
  status = keeper("status {@id}").stdout
  line = status.lines().first_where(each => each.starts_with("order {@id}, {post.name}:"))
  has_dishes = @meal.posts.has(post)
  printed = Printers.papers_so_far().size
  expect keeper("reprint {@id} {post.name}").exit_code
    == if has_dishes and not @is_canceled { 0 } else { 1 }
  if has_dishes and not (line is some(text) and text.contains("waiting")) {
    @reprints.push((post, printed, @changes))
  }
}

// What a station's cook should read between the heading and the last line.
fn Meal.words_for(self, post: Post) -> Text {
  sides = List.filled_by(@sides, n => " !! 1 x {post.name} side {n} !! ALLERGY: nut {n}")
  "!! 1 x Chicken satay !! ALLERGY: peanuts and sesame 2 x Burger - no onion{sides.join("")}"
}

// The positions of the papers, whole or not, that have this in them.
pub fn positions(papers: [Paper], text: Str) -> List<Int> {
  List.filled_by(papers.size, at => at).filter(at => papers[at].text().contains(text))
}

fn is_followed_by_test_print(papers: [Paper], at: Int) -> Bool {
  next = papers[at + 1..].first_where(each => each.printer == papers[at].printer)
  next is some(test_print) and test_print.rows[0] == "TEST PRINT"
}

// Only the copy that the keeper sent first may be unmarked. Here it also has to be the first to
// print, unless it was stranded.
fn check_repeats(copies: [Int], papers: [Paper]) {
  for at in copies {
    if papers[at].text().starts_with("POSSIBLE REPEAT") { continue }
    expect copies.all(other => papers[at].arrival.number <= papers[other].arrival.number)
    expect at == copies[0]
      or (papers[at].arrival.was_stranded and is_followed_by_test_print(papers, at))
  }
}

// All that follows the time is as expected, or if the slip was cut short, as far as it goes.
fn check_words(slip: Paper, expected: Str) {
  text = slip.text()
  words = text.cut_text("Mon 1 Mar ").1.map(rest => rest["09:00".size..].trim()) else ""
  expect if slip.is_whole { words == expected } else { expected.starts_with(words) }
}

// The notice, whole or not, that tells a cook who reads this printer's paper to watch it.
pub fn standing_notice(post: Post, printer: Printer, papers: [Paper]) -> Paper? {
  last = try papers.last_where(each => {
    each.printer == printer
      and (each.text().starts_with("{post.title} TICKETS") or each.text().ends_with(withdrawal))
  })

  if last.text().starts_with("{post.title} TICKETS NOW") { last } else { none }
}

fn check_sale(sale: Sale, post: Post, papers: [Paper]) {
  heading = "{post.title} Order {sale.id},"
  cancellations = positions(papers, "CANCEL {heading}")
  tickets = positions(papers, heading).filter(at => not cancellations.has(at))
  if not sale.meal.posts.has(post) {
    expect tickets.is_empty() and cancellations.is_empty()
    return
  }

  expect tickets.count(at => not papers[at].text().starts_with("POSSIBLE REPEAT")) <= 1
  check_repeats(tickets, papers)
  check_repeats(cancellations, papers)
  expect sale.is_canceled or (cancellations.is_empty() and tickets.any(at => papers[at].is_whole))
  dishes = sale.meal.words_for(post)
  for at in cancellations { check_words(papers[at], "{dishes} -- DO NOT MAKE --") }
  for at in tickets {
    check_words(papers[at], "{dishes} -- END --")
    if sale.is_canceled { expect is_followed_by_one_of(cancellations, papers, at) }
    check_route(post, papers, at)
  }
}

fn check_route(post: Post, papers: [Paper], at: Int) {
  printer = papers[at].printer
  if printer != post.printer {
    expect post.neighbors.has(printer)
    expect standing_notice(post, printer, papers[..at]) is some(notice) and notice.is_whole
  }
}

// Each dish that a station can be asked for, as it reads on a slip.
fn Post.menu(self) -> List<Text> {
  sides = List.filled_by(13, n => "!! 1 x {@name} side {n} !! ALLERGY: nut {n} ")
  sides + ["!! 1 x Chicken satay !! ALLERGY: peanuts and sesame ", "2 x Burger - no onion "]
}

type Role = to_cook | void | reprint

fn check_changed_sale(sale: Sale, post: Post, papers: [Paper]) {
  heading = "{post.title} Order {sale.id}, table 7"
  cancellations = positions(papers, "CANCEL {heading} Mon")
  check_repeats(cancellations, papers)
  expect sale.is_canceled or cancellations.is_empty()

  // The papers of each slip in the station's sequence.
  var sequence: List<(List<Int>, Role)> = [
    (positions(papers, "{heading} Mon").filter(at => not cancellations.has(at)), :to_cook),
  ]
  for change in 1..=sale.changes {
    sequence.push((positions(papers, "VOID {heading}, change {change} Mon"), :void))
    sequence.push((positions(papers, "ADD {heading}, change {change} Mon"), :to_cook))
    sequence.push((positions(papers, "{heading}, as of change {change} Mon"), :reprint))
  }

  var to_cook = List<Int>(), previous = List<Int>(), on_the_stove = Map<Text, Int>()
  for (copies, role) in sequence {
    if copies.is_empty() { continue }
    is_void = role is :void
    check_repeats(copies, papers)
    expect previous.is_empty() or previous.any(at => at < copies[0] and papers[at].is_whole)
    if is_void {
      expect to_cook.all(at => is_followed_by_one_of(copies + cancellations, papers, at))
    } else {
      for at in copies { check_route(post, papers, at) }
      to_cook.extend(copies)
    }

    // A copy lists just what the slips before it come to.
    if role is :reprint {
      for at in copies {
        text = papers[at].text()
        expect text.starts_with("POSSIBLE REPEAT")
        if not papers[at].is_whole { continue }
        for dish in post.menu() { expect text.count(dish) == (on_the_stove.get(dish) else 0) }
      }

      continue
    }

    previous = copies
    whole = copies.filter(at => papers[at].is_whole).map(at => papers[at].text())
    expect sale.is_canceled or not whole.is_empty()
    text = whole.first() else continue
    for dish in post.menu() {
      expect whole.all(other => other.count(dish) == text.count(dish))
      on_the_stove.get_or_insert(dish, 0) += if is_void {
        -text.count(dish)
      } else {
        text.count(dish)
      }

      expect on_the_stove[dish] >= 0
    }
  }

  if sale.is_canceled {
    expect to_cook.all(at => is_followed_by_one_of(cancellations, papers, at))
    return
  }

  wanted = if sale.meal.posts.has(post) { "{sale.meal.words_for(post)} " } else { "" }
  for dish in post.menu() { expect (on_the_stove.get(dish) else 0) == wanted.count(dish) }
}

fn is_followed_by_one_of(slips: [Int], papers: [Paper], at: Int) -> Bool {
  slips.any(later => {
    later > at and papers[later].printer == papers[at].printer and papers[later].is_whole
  })
}

fn check_reprints(sale: Sale, papers: [Paper]) {
  for (post, printed, changes) in sale.reprints {
    as_of = if changes == 0 { "" } else { ", as of change {changes}" }
    expect sale.is_canceled or papers[printed..].any(each => {
      each.is_whole
        and each.rows[0] == "POSSIBLE REPEAT"
        and each.text().contains("{post.title} Order {sale.id}, table 7{as_of} Mon")
    })
  }
}

pub fn mend_and_catch_up() {
  for printer in Printer.all { Printers.set_trouble(printer, none) }
  settled = """
    printer grill is working
    printer fry is working
    printer expo is working
    station grill prints at grill
    station fry prints at fry
    station salad prints at fry

    """

  for _ in 0..20 {
    wait(5s)
    if keeper("status").stdout == settled { break }
  }

  expect keeper("status").stdout == settled

  // The status doesn't show notices, and one that's still coming out would look cut short.
  while Printer.all.any(printer => Printers.can_print(printer)) { wait(10ms) }
}

// Mends every printer, lets the keeper catch up, and checks all that has been printed.
pub fn check_rules(sales: [Sale]) {
  mend_and_catch_up()
  papers = Printers.papers_so_far()
  for sale in sales {
    check_reprints(sale, papers)
    for post in Post.all {
      if sale.changes == 0 {
        check_sale(sale, post, papers)
      } else {
        check_changed_sale(sale, post, papers)
      }
    }
  }

  for at, paper in papers {
    expect paper.is_whole or is_followed_by_test_print(papers, at)
  }
}
