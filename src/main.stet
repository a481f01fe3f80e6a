// The command line, and the tasks that `keeper run` starts.
import cli
import io
import settings
import tasks
import server/mailbox
import ./attendant
import ./calls { Calls }
import ./config
import ./desk
import ./routes { Routes }
import ./store

// Keeps order tickets reaching cooks when kitchen printers fail.
data Options {
  kitchen: cli.File,  // the folder that has kitchen.json
  command: Command,
}

type Command =
  | run  // look after the printers until stopped

Options is cli.Cli { kitchen as "-k --kitchen FOLDER", command as "COMMAND" }

fn run(saved: Path) -> u8 {
  setup = settings.load(
    () => config.read("{cli.given<Options>().kitchen.path()}/kitchen.json")
  ) catch e {
    return io.report(2, "keeper: {e}")
  }

  io.make_folders(saved)
  _lock = io.lock("{saved}/", 0s) catch io.Error { reason: :busy, .. } {
    return io.report(1, "keeper: another keeper is running in this kitchen")
  }

  var front_desk = desk.open(store.open(saved), Routes.new(setup.stations))
  with Calls = mailbox.new() {
    _ = tasks.all(
      () => calls.serve(edit front_desk),
      () => tasks.each_index(setup.printers.size, at => attendant.attend(setup.printers[at])),
    )
  }

  0
}

fn main() -> u8 {
  options = cli.read<Options>("keeper") catch e { return cli.report(e) }
  saved: Path = "{options.kitchen.path()}/saved"
  match options.command {
    :run => run(saved) catch e { io.report(1, "keeper: {e}") }
  }
}
