// What every scene does: runs the keeper's commands, tends the printers and reads their paper.
import server/scenarios { CommandResult, HostProcess, run_command, start_command, wait }
import ../fake_printers { Paper, Printer, Printers }

pub fn start_keeper() -> HostProcess {
  process = start_command("-k k run")
  wait(2s)
  process
}

pub fn keeper(arguments: Str) -> CommandResult { run_command("-k k {arguments}") }

// The command printed nothing, and its error has `message` in it.
pub fn expect_failure(result: CommandResult, exit_code: Int, message: Str) {
  expect result.exit_code == exit_code and result.stdout == "" and result.stderr.contains(message)
}

// The lines of plain `status` that are about orders.
pub fn unfinished() -> List<Text> {
  keeper("status").stdout.lines().filter(line => line.starts_with("order")).map(line => Text(line))
}

pub fn run_out_of_paper(printers: [Printer]) {
  for printer in printers { Printers.set_trouble(printer, :runs_out(0)) }
  wait(5s)
}

pub fn refill(printer: Printer) {
  Printers.set_trouble(printer, none)
  wait(10s)
}

pub fn papers_at(printer: Printer) -> List<Paper> {
  Printers.papers_so_far().filter(each => each.printer == printer)
}

// The first row of each paper that a printer has printed.
pub fn titles(printer: Printer) -> Text { papers_at(printer).map(each => each.rows[0]).join(", ") }

// Each of a printer's slips, as one line of words.
pub fn texts(printer: Printer) -> List<Text> { papers_at(printer).map(each => each.text()) }

// Each of a printer's slips, without its time and blank rows.
pub fn slips(printer: Printer) -> List<Text> {
  papers_at(printer).map(each => {
    each.rows.filter(row => not row.is_blank() and not row.starts_with("Mon 1 Mar")).join("\n")
  })
}

// The rows of a printer's last slip that follow its heading, without the blank ones.
pub fn last_dishes(printer: Printer) -> Text {
  slip = papers_at(printer).last() else return ""
  slip.rows[3..].filter(row => not row.is_blank()).join("\n")
}

pub const from_grill = "POSSIBLE REPEAT\nCheck first. Sent before to: grill"

pub const withdrawal = "Notices printed here earlier no longer apply."
