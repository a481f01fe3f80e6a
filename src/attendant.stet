// The task that looks after one printer. It stays connected, polls it, tests it after a fault, and
// prints what the desk gives it.
import tasks
import ./calls
import ./config { Printer }
import ./fault { Fault }
import ./link { Link }
import ./paper
import ./slip { Slip }

const poll_interval = 1s

// A printer that keeps failing is tested less and less often. That saves paper, and gives a
// neighbor time to take a ticket that the printer would only fail again.
const first_gap_between_tests = 2s
const longest_gap_between_tests = 1m

type Attendant {
  printer: Printer,
  next_test: MonotonicTime,
  gap_between_tests: Duration = first_gap_between_tests,
  is_low_on_paper: Bool = false,
}
  claim every method { identical(@printer, old @printer) }

// Runs until it's canceled.
pub fn attend(printer: Printer) {
  claim never uses calls.next_slip except [Attendant.work]
  claim never uses calls.confirm except [Attendant.work]
  claim never uses calls.pass_test except [Attendant.work]
  claim never uses Link.print except [Attendant.print]
  claim before Attendant.stay_connected(attendant) { identical(attendant.printer, printer) }

  var attendant = Attendant { printer, next_test: Clock.monotonic() }
  loop {
    attendant.stay_connected() catch Fault(fault) { calls.report_fault(printer.name, fault) }
    pause()
  }
}

fn pause() {
  if tasks.sleep(poll_interval) is not :woke { fail NoAnswer {} }
}

// Fails when the connection is lost.
fn Attendant.stay_connected(edit self) {
  claim before link.connect(host, port) {
    host == (old @printer).address.host and port == (old @printer).address.port
  }

  // A printer is cleared before it's tested, and before a fault is reported on a live connection.
  claim before Attendant.work(_, _) { is_cleared_since_work() }
  claim before calls.report_fault(_, _) { is_cleared_since_work() }

  var connection = link.connect(@printer.address.host, @printer.address.port)
  connection.clear()
  loop {
    @work(edit connection) catch Fault(fault) {
      if fault is :disconnected | :silent { fail fault }

      // This comes first, so that the ticket is gone from here before a neighbor gets it.
      connection.clear()
      calls.report_fault(@printer.name, fault)
    }

    pause()
  }
}

spec fn is_cleared_since_work() -> Bool {
  last Link.clear returned _ and Link.clear.calls.size == Attendant.work.calls.size + 1
}

// Tests the printer, and then prints on it until it fails.
fn Attendant.work(edit self, edit connection: Link) {
  claim before calls.pass_test(_) {
    any Attendant.print(_, _, slip) returned _ { slip is :test_print(_) }
  }

  claim before calls.next_slip(_) { calls.pass_test returned _ }
  claim before calls.confirm(_) { last Attendant.print returned _ }

  // After the test print, each slip from the desk is printed once, and only then confirmed.
  claim before Attendant.print(_, _, slip) {
    Attendant.print.calls.size == Attendant.wait_for_slip.calls.size
      and if Attendant.wait_for_slip called { last Attendant.wait_for_slip returned slip }
  }

  claim before calls.confirm(name) {
    name == (old @printer).name
      and Attendant.wait_for_slip.calls.size == calls.confirm.calls.size + 1
      and Attendant.print.calls.size == calls.confirm.calls.size + 2
  }

  claim before calls.pass_test(name) { name == (old @printer).name }

  @poll(edit connection)
  while Clock.monotonic() < @next_test {
    pause()
    @poll(edit connection)
  }

  @next_test = Clock.monotonic() + @gap_between_tests
  @gap_between_tests = min(@gap_between_tests * 2, longest_gap_between_tests)
  @print(edit connection, :test_print(@printer.name))
  calls.pass_test(@printer.name)
  loop {
    slip = @wait_for_slip(edit connection)
    @print(edit connection, slip)
    calls.confirm(@printer.name)
    if slip is :ticket(_) | :add(_) { @gap_between_tests = first_gap_between_tests }
  }
}

fn Attendant.wait_for_slip(edit self, edit connection: Link) -> Slip {
  claim if succeeds { last calls.next_slip(@printer.name) returned some(result) }

  loop {
    // A ticket that's sent to a printer that has stopped would be marked as a repeat for nothing.
    @poll(edit connection)
    next = calls.changed.watch(watch => {
      slip = calls.next_slip(@printer.name)
      if slip is none { _ = watch.wait(poll_interval) }
      slip
    })

    if next is some(slip) { return slip }
  }
}

fn Attendant.poll(edit self, edit connection: Link) {
  match connection.poll() {
    :stopped(fault) => fail fault
    :fine => @is_low_on_paper = false
    :low_on_paper => {
      if not @is_low_on_paper { Log.line("the {@printer.name} printer is low on paper") }
      @is_low_on_paper = true
    }
  }
}

fn Attendant.print(self, edit connection: Link, slip: Slip) {
  claim before Link.print(_, rows) {
    Link.print never called
      and rows == paper.lay_out(slip.blocks(), @printer.columns)
      and not rows.is_empty()
  }

  claim if succeeds { Link.print returned _ }

  connection.print(paper.lay_out(slip.blocks(), @printer.columns))
}
