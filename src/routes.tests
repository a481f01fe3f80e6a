fn unchecked() -> Routes {
  Routes.new(Map.of_pairs([("grill", Station { printer: "grill", neighbors: ["fry", "expo"] })]))
}

fn working() -> Routes {
  var routes = unchecked()
  for printer in ["grill", "fry", "expo", "bar"] { routes.pass_test(printer) }
  routes
}

fn Routes.print_notice(edit self, neighbor: Name) {
  expect @notice_due(neighbor) == :moved_here("grill")
  @appoint("grill", neighbor)
  @confirm(:moved_here("grill"), neighbor)
}

test "a station waits for its own printer's first test" {
  var routes = unchecked()
  routes.pass_test("fry")
  expect routes.printer_for("grill") is none and routes.notice_due("fry") is none
  routes.pass_test("grill")
  expect routes.serves("grill", "grill") and routes.notice_due("grill") is none
}

test "a neighbor serves a failed station once it has printed a notice" {
  var routes = working()
  routes.report_fault("grill", :jammed)
  expect routes.notice_due("fry") == :moved_here("grill") and not routes.serves("fry", "grill")
  routes.print_notice("fry")
  expect routes.notice_due("fry") is none and routes.serves("fry", "grill")
}

test "the work goes back after a test print, and the neighbor says so" {
  var routes = working()
  routes.report_fault("grill", :out_of_paper)
  routes.print_notice("fry")
  routes.pass_test("grill")
  expect routes.serves("grill", "grill") and not routes.serves("fry", "grill")
  expect routes.notice_due("fry") == :moved_away("grill", "grill")
  routes.confirm(:moved_away("grill", "grill"), "fry")
  expect routes.notice_due("fry") is none
}

test "a second neighbor keeps the work when the first comes back" {
  var routes = working()
  for printer in ["grill", "fry"] { routes.report_fault(printer, :disconnected) }
  routes.print_notice("expo")
  routes.pass_test("fry")
  expect routes.serves("expo", "grill") and routes.notice_due("fry") is none
}

test "a neighbor keeps the work as its notice prints, unless it fails" {
  var routes = working()
  for printer in ["grill", "fry"] { routes.report_fault(printer, :disconnected) }
  routes.appoint("grill", "expo")
  routes.pass_test("fry")
  expect routes.notice_due("fry") is none and not routes.serves("expo", "grill")
  routes.report_fault("expo", :jammed)
  expect routes.notice_due("fry") == :moved_here("grill")
}

test "once the work has gone back, the best neighbor gets it the next time" {
  var routes = working()
  for printer in ["grill", "fry"] { routes.report_fault(printer, :disconnected) }
  routes.print_notice("expo")
  for printer in ["grill", "fry"] { routes.pass_test(printer) }
  routes.confirm(:moved_away("grill", "grill"), "expo")
  routes.report_fault("grill", :jammed)
  expect routes.printer_for("grill") == "fry"
}

test "a neighbor that fails and comes back prints its notice again" {
  var routes = working()
  routes.report_fault("grill", :jammed)
  routes.print_notice("fry")
  routes.report_fault("fry", :cover_open)
  routes.pass_test("fry")
  expect routes.notice_due("fry") == :moved_here("grill")
}

test "work never goes to a printer that isn't listed for the station" {
  var routes = working()
  for printer in ["grill", "fry", "expo"] { routes.report_fault(printer, :silent) }
  expect routes.printer_for("grill") is none and routes.printer_for("pastry") is none
}
