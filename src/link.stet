// A connection to one printer. Each call fails with a Fault.
import net
import tasks
import ./escpos { Condition, Marker }
import ./fault { Fault }
import ./paper { Row }

const answer_time = 3s
const poll_interval_while_printing = 500ms

// A slip is sent in pieces that fit a printer's 4 KB buffer, or else polls would be stuck behind
// it. An impact printer, which is the slowest kind, takes about 6 s for one.
const rows_in_piece = 24
const piece_time = 15s

pub type Link {
  connection: net.Conn,
  input: List<u8> = [],
  marker: Marker = 0,
  // What the printer has answered since it was last asked.
  statuses: List<u8> = [],
  is_confirmed: Bool = false,
  is_cleared: Bool = false,
}

pub fn connect(host: net.Host, port: net.Port) -> Link {
  connection = tasks.limit_waits(answer_time, () => net.connect(host, port)) catch _ {
    fail Fault.disconnected
  }

  // Otherwise this machine would go on trying to deliver a ticket that the keeper has given up on.
  Net.reset_on_close(connection)
  Link { connection }
}

// Discards what the printer hasn't printed, which would come out once someone had mended it.
pub fn Link.clear(edit self) {
  @is_cleared = false
  @send(escpos.clear)
  if not @read_until(answer_time, link => link.is_cleared) { fail Fault.silent }
}

pub fn Link.poll(edit self) -> Condition {
  @statuses.clear()
  @send(escpos.poll)
  if not @read_until(answer_time, link => link.statuses.size >= 2) { fail Fault.silent }
  escpos.condition(@statuses[0], @statuses[1])
}

// Returns once the printer has confirmed every row. If it fails, any of them may have printed.
pub fn Link.print(edit self, rows: [Row]) {
  for start in 0..rows.size by rows_in_piece {
    end = min(start + rows_in_piece, rows.size)
    var piece = rows[start..end].flat_map(row => escpos.row(row))
    if start == 0 { piece = escpos.begin_slip + piece }
    if end == rows.size { piece += escpos.end_slip }
    @print_piece(piece)
  }
}

fn Link.print_piece(edit self, piece: [u8]) {
  claim if succeeds { @is_confirmed }

  @marker = (@marker + 1) % 10_000
  @is_confirmed = false
  @send(concat([piece, escpos.ask_to_confirm(@marker)]))
  deadline = Clock.monotonic() + piece_time
  while not @read_until(poll_interval_while_printing, link => link.is_confirmed) {
    condition = @poll()
    if @is_confirmed { return }
    if condition is :stopped(fault) { fail fault }
    if Clock.monotonic() >= deadline { fail Fault.unconfirmed }
  }
}

// This needs no time limit of its own, since what's still unanswered always fits the socket's
// buffer.
fn Link.send(self, bytes: [u8]) {
  @connection.add(bytes) catch _ { fail Fault.disconnected }
}

// Takes in the printer's replies until `is_done`, or returns false when the time is up.
fn Link.read_until(edit self, time: Duration, is_done: fn(Link) -> Bool) -> Bool {
  deadline = Clock.monotonic() + time
  while not is_done(self) {
    time_left = deadline - Clock.monotonic()
    if time_left <= 0s { break }
    match tasks.limit_waits(time_left, () => Net.read(@connection, edit @input, 4096)) {
      :ok(_) => @take_replies()
      :timed_out | :canceled => break
      :closed | :malformed => fail Fault.disconnected
    }
  }

  // The printer may have answered in time while the keeper was held up, as by a slow disk.
  if Net.read_some(@connection, edit @input, 4096) is :ok(_) { @take_replies() }
  is_done(self)
}

fn Link.take_replies(edit self) {
  while escpos.take_reply(edit @input) is some(reply) {
    match reply {
      :status(status) => @statuses.push(status)
      :printed(marker) => if marker == @marker { @is_confirmed = true }
      :cleared => @is_cleared = true
    }
  }
}
