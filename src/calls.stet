// How the other tasks reach the desk. It takes one call at a time, so no task can see a change that
// isn't saved yet.
import json { Json }
import tasks
import zone { Zone }
import server/mailbox
import ./desk { Answer, Desk }
import ./fault { Fault }
import ./order { Change, Name, Order }
import ./slip { Slip }

// What a till can ask for.
pub type Request =
  | place(Order)
  | change(Change)
  | cancel(Name)
  | reprint(id: Name, station: Name)
  | kitchen_status
  | order_status(Name)

pub Request is Json

pub type Call =
  | request(Request)
  | next_slip(printer: Name)
  | confirm(printer: Name)
  | pass_test(printer: Name)
  | report_fault(printer: Name, Fault)

pub type Reply = noted | slip(Slip) | answer(Answer)

pub shared port Calls = mailbox.Mailbox<Call, Reply>

// Woken when a printer may have something new to print.
pub const changed = tasks.Notify.new()

// Takes calls until it's canceled, or a save fails.
pub fn serve(edit desk: Desk, time_zone: Zone) {
  // A desk that has failed to save is never used again.
  claim before handle(_, _, _) { handle never failed }

  while mailbox.receive(Calls) is some((caller, call)) {
    Calls.reply(caller, handle(edit desk, call, time_zone))
    if call is not :next_slip(_) { changed.wake_all() }
  }
}

fn handle(edit desk: Desk, call: Call, time_zone: Zone) -> Reply {
  // What a printer's task says is put down to that printer, and to no other.
  claim before Desk.confirm(_, printer) { call == :confirm(printer) }
  claim before Desk.pass_test(_, printer) { call == :pass_test(printer) }
  claim if succeeds and result is :slip(slip) {
    call is :next_slip(printer) and Desk.next_slip(printer: printer) returned some(slip)
  }

  claim if succeeds and call is :request(asked) {
    result is :answer(given) and answers(given, asked)
  }

  match call {
    :request(request) => return :answer(answer(edit desk, request, time_zone))
    :next_slip(printer) => if desk.next_slip(printer) is some(slip) { return :slip(slip) }
    :confirm(printer) => desk.confirm(printer)
    :pass_test(printer) => desk.pass_test(printer)
    :report_fault(printer, fault) => desk.report_fault(printer, fault)
  }

  :noted
}

// A till hears about what it asked to print only from the call that saves it.
spec fn answers(given: Answer, request: Request) -> Bool {
  match request {
    :place(placed) => Desk.place(order: placed) returned given
    :change(asked) => Desk.change(change: asked) returned given
    :cancel(id) => Desk.cancel(id: id) returned given
    :reprint(id, station) => Desk.reprint(id: id, station: station) returned given
    :kitchen_status | :order_status(_) => true
  }
}

fn answer(edit desk: Desk, request: Request, time_zone: Zone) -> Answer {
  match request {
    :place(new_order) => desk.place(new_order, time_now(time_zone))
    :change(change) => desk.change(change, time_now(time_zone))
    :cancel(id) => desk.cancel(id)
    :reprint(id, station) => desk.reprint(id, station)
    :kitchen_status => desk.kitchen_status()
    :order_status(id) => desk.status_of(id)
  }
}

fn time_now(time_zone: Zone) -> Text { time_zone.format("%a %-d %b %H:%M", Clock.now()) }

pub fn ask(request: Request) -> Answer {
  :answer(given) = mailbox.call(Calls, :request(request)) else panic("a request gets an answer")
  given
}

pub fn next_slip(printer: Name) -> Slip? {
  if mailbox.call(Calls, :next_slip(printer)) is :slip(slip) { slip } else { none }
}

pub fn confirm(printer: Name) { _ = mailbox.call(Calls, :confirm(printer)) }
pub fn pass_test(printer: Name) { _ = mailbox.call(Calls, :pass_test(printer)) }

pub fn report_fault(printer: Name, fault: Fault) {
  _ = mailbox.call(Calls, :report_fault(printer, fault))
}
