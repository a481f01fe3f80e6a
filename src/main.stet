// The command line, and the tasks that `keeper run` starts.
import cli
import io
import net
import serving
import settings
import system
import tasks
import zone
import server/mailbox
import ./attendant
import ./calls { Calls, Request }
import ./config
import ./control
import ./desk { Desk }
import ./kitchen { Kitchen }
import ./order { Name }
import ./routes { Routes }
import ./store { Store }

// There's one way for a slip to be handed out or confirmed, and for a printer to be put to work.
claim never uses Kitchen.start_job except [Desk.next_slip]
claim never uses Kitchen.finish_job except [Desk.confirm]
claim never uses Kitchen.pass_test except [Desk.pass_test]
claim never uses Desk.confirm except [calls.handle]
claim never uses Desk.pass_test except [calls.handle]
claim never uses calls.confirm except [attendant.attend]
claim never uses calls.pass_test except [attendant.attend]

// Only the call that's proved to wait until an order is settled can put its file away.
claim never uses Store.close except [Desk.close_if_settled]

// A tombstone is only removed by the call that's proved to save its order as a possible repeat.
claim never uses Store.remove_tombstone except [Desk.place]

// Keeps order tickets reaching cooks when kitchen printers fail.
data Options {
  kitchen: cli.File,  // the folder that has kitchen.json
  command: Command,
}

type Command =
  | run  // look after the printers until stopped
  | order(file: cli.FileOrDash)  // print an order, from a JSON file or - for standard input
  | change(file: cli.FileOrDash)  // change an order, from a file that has it as it should now be
  | cancel(id: Name)  // cancel an order
  | reprint(id: Name, station: Name)  // print a station's ticket for an order again
  | status(id: Name?)  // show the printers and what's waiting, or what became of one order

Options is cli.Cli { kitchen as "-k --kitchen FOLDER", command as "COMMAND" }

fn run(saved: Path) -> u8 {
  setup = settings.load(
    () => config.read("{cli.given<Options>().kitchen.path()}/kitchen.json")
  ) catch e {
    return io.report(2, "keeper: {e}")
  }

  time_zone = zone.local(system.time_zone()) catch e { return io.report(2, "keeper: {e}") }
  io.make_folders(saved)
  _lock = io.lock("{saved}/", 0s) catch io.Error { reason: :busy, .. } {
    return io.report(1, "keeper: another keeper is running in this kitchen")
  }

  var front_desk = desk.open(store.open(saved), Routes.new(setup.stations))
  listener = net.listen_at("{saved}/socket")
  with Calls = mailbox.new() {
    _ = tasks.all(
      () => calls.serve(edit front_desk, time_zone),
      () => control.serve(listener),
      () => tasks.each_index(setup.printers.size, at => attendant.attend(setup.printers[at])),
    )
  }

  0
}

fn send_file<E: Shown>(
  saved: Path,
  file: cli.FileOrDash,
  parse: fn([u8]) -> Request fails E,
) -> u8 {
  request = parse(io.reader_or_stdin(file.path()).read_all(order.max_bytes)) catch e {
    if e is io.Error { reason: :too_large, .. } {
      return io.report(1, "keeper: the order is over 1 MiB")
    }

    return io.report(2, "keeper: can't read the order: {e}")
  }

  send(saved, request)
}

fn send(saved: Path, request: Request) -> u8 {
  claim if result == 0 { control.ask(request: request) returned :done(_) }

  answer = control.ask("{saved}/socket", request) catch e {
    return io.report(3, "keeper: no answer from the running keeper, so try again: {e}")
  }

  match answer {
    :done(text) => {
      Console.print(text)
      0
    }
    :refused(reason) => io.report(1, "keeper: {system.unquoted_line(reason)}")
  }
}

fn main() -> u8 {
  options = cli.read<Options>("keeper") catch e { return cli.report(e) }
  saved: Path = "{options.kitchen.path()}/saved"
  match options.command {
    :run => {
      // A log that nobody reads then loses lines, and holds up neither the printers nor an exit.
      _serving = serving.begin()
      run(saved) catch e { io.report(1, "keeper: {e}") }
    }
    :order(file) => send_file(saved, file, text => :place(order.parse(text)))
    :change(file) => send_file(saved, file, text => :change(order.parse_change(text)))
    :cancel(id) => send(saved, :cancel(id))
    :reprint(id, station) => send(saved, :reprint(id, station))
    :status(id) => send(saved, if id is some(one) { :order_status(one) } else { :kitchen_status })
  }
}
