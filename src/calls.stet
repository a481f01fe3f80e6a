// How the other tasks reach the desk. It takes one call at a time, so no task can see a change that
// isn't saved yet.
import tasks
import server/mailbox
import ./desk { Desk }
import ./fault { Fault }
import ./order { Name }
import ./slip { Slip }

pub type Call =
  | next_slip(printer: Name)
  | confirm(printer: Name)
  | pass_test(printer: Name)
  | report_fault(printer: Name, Fault)

pub type Reply = noted | slip(Slip)

pub shared port Calls = mailbox.Mailbox<Call, Reply>

// Woken when a printer may have something new to print.
pub const changed = tasks.Notify.new()

// Takes calls until it's canceled, or a save fails.
pub fn serve(edit desk: Desk) {
  while mailbox.receive(Calls) is some((caller, call)) {
    Calls.reply(caller, handle(edit desk, call))
    if call is not :next_slip(_) { changed.wake_all() }
  }
}

fn handle(edit desk: Desk, call: Call) -> Reply {
  match call {
    :next_slip(printer) => if desk.next_slip(printer) is some(slip) { return :slip(slip) }
    :confirm(printer) => desk.confirm(printer)
    :pass_test(printer) => desk.pass_test(printer)
    :report_fault(printer, fault) => desk.report_fault(printer, fault)
  }

  :noted
}

pub fn next_slip(printer: Name) -> Slip? {
  if mailbox.call(Calls, :next_slip(printer)) is :slip(slip) { slip } else { none }
}

pub fn confirm(printer: Name) { _ = mailbox.call(Calls, :confirm(printer)) }
pub fn pass_test(printer: Name) { _ = mailbox.call(Calls, :pass_test(printer)) }

pub fn report_fault(printer: Name, fault: Fault) {
  _ = mailbox.call(Calls, :report_fault(printer, fault))
}
