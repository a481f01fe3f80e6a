// A connection to one printer. Each call fails with a Fault.
import net
import tasks
import ./escpos { Condition, Marker }
import ./fault { Fault }
import ./paper { Row }

const answer_time = 3s
const poll_interval_while_printing = 500ms

// A slip is sent in pieces that fit a printer's 4 KB buffer, or else polls would be stuck behind
// it. An impact printer, which is the slowest kind, takes about 6 s for one.
const rows_in_piece = 24
const piece_time = 15s

pub type Link {
  connection: net.Conn,
  input: List<u8> = [],
  marker: Marker = 0,
  // What the printer has answered since it was last asked.
  statuses: List<u8> = [],
  is_confirmed: Bool = false,
  is_cleared: Bool = false,
  // Every piece that the printer has been sent and has confirmed, end to end.
  confirmed: ProofOnly<List<u8>> = proof_only([]),
}

pub fn connect(host: net.Host, port: net.Port) -> Link {
  connection = tasks.limit_waits(answer_time, () => net.connect(host, port)) catch _ {
    fail Fault.disconnected
  }

  // Otherwise this machine would go on trying to deliver a ticket that the keeper has given up on.
  Net.reset_on_close(connection)
  Link { connection }
}

// Discards what the printer hasn't printed, which would come out once someone had mended it.
pub fn Link.clear(edit self) {
  @is_cleared = false
  @send(escpos.clear)
  if not @read_until(answer_time, link => link.is_cleared) { fail Fault.silent }
}

pub fn Link.poll(edit self) -> Condition {
  @statuses.clear()
  @send(escpos.poll)
  if not @read_until(answer_time, link => link.statuses.size >= 2) { fail Fault.silent }
  escpos.condition(@statuses[0], @statuses[1])
}

// Returns once the printer has confirmed every row. If it fails, any of them may have printed.
pub fn Link.print(edit self, rows: [Row]) {
  // However many pieces it takes, every row goes once and in order, and the paper is cut once.
  claim if succeeds and not rows.is_empty() {
    @confirmed == old @confirmed + escpos.begin_slip + bytes_of(rows) + escpos.end_slip
  }

  claim before Link.print_piece(_, _) { Link.print_piece never failed }
  claim never uses network except [Link.print_piece]

  for start in 0..rows.size by rows_in_piece {
    invariant @confirmed
      == old @confirmed + if start == 0 { [] } else { escpos.begin_slip + bytes_of(rows[..start]) }

    end = min(start + rows_in_piece, rows.size)
    var piece = rows[start..end].flat_map(row => escpos.row(row))
    if start == 0 { piece = escpos.begin_slip + piece }
    if end == rows.size { piece += escpos.end_slip }
    @print_piece(piece)
  }
}

spec fn bytes_of(rows: [Row]) -> [u8] { rows.flat_map(row => escpos.row(row)) }

spec fn has_answered(marker: Int) -> Bool {
  any escpos.take_reply(_) returned some(:printed(answered)) { answered == marker }
}

fn Link.print_piece(edit self, piece: [u8]) {
  claim if succeeds { @is_confirmed }
  claim if succeeds {
    Link.send returned _ and @confirmed == old @confirmed + piece
  }

  // The piece is sent once, with a new marker, and only polls follow it.
  spec marker = (old @marker + 1) % 10_000
  claim before Link.send(_, bytes) {
    bytes == if Link.send called { escpos.poll } else { piece + escpos.ask_to_confirm(marker) }
  }

  claim if succeeds { has_answered(marker) }

  @marker = (@marker + 1) % 10_000
  @is_confirmed = false
  @send(concat([piece, escpos.ask_to_confirm(@marker)]))
  deadline = Clock.monotonic() + piece_time
  while not @read_until(poll_interval_while_printing, link => link.is_confirmed) {
    condition = @poll()
    if @is_confirmed { break }
    if condition is :stopped(fault) { fail fault }
    if Clock.monotonic() >= deadline { fail Fault.unconfirmed }
  }

  @confirmed = proof_only(@confirmed + piece)
}

// This needs no time limit of its own, since what's still unanswered always fits the socket's
// buffer.
fn Link.send(self, bytes: [u8]) {
  claim if succeeds { net.Conn.add(bytes: bytes) returned _ }

  @connection.add(bytes) catch _ { fail Fault.disconnected }
}

// Takes in the printer's replies until `is_done`, or returns false when the time is up.
fn Link.read_until(edit self, time: Duration, is_done: fn(Link) -> Bool) -> Bool {
  claim @marker == old @marker
  claim if @is_confirmed and not old @is_confirmed { has_answered(@marker) }

  deadline = Clock.monotonic() + time
  while not is_done(self) {
    time_left = deadline - Clock.monotonic()
    if time_left <= 0s { break }
    match tasks.limit_waits(time_left, () => Net.read(@connection, edit @input, 4096)) {
      :ok(_) => @take_replies()
      :timed_out | :canceled => break
      :closed | :malformed => fail Fault.disconnected
    }
  }

  // The printer may have answered in time while the keeper was held up, as by a slow disk.
  if Net.read_some(@connection, edit @input, 4096) is :ok(_) { @take_replies() }
  is_done(self)
}

fn Link.take_replies(edit self) {
  claim @marker == old @marker
  claim if @is_confirmed and not old @is_confirmed { has_answered(@marker) }

  while escpos.take_reply(edit @input) is some(reply) {
    match reply {
      :status(status) => @statuses.push(status)
      :printed(marker) => if marker == @marker { @is_confirmed = true }
      :cleared => @is_cleared = true
    }
  }
}
