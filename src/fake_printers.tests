// Printers for a scene, which speak ESC/POS on the simulated network. Like real ones, they take
// time over each row, and keep what they haven't printed until they're mended or told to clear it.
import net
import tasks

pub table Printer | port: net.Port | columns: Int {
  grill           | 9101           | 42
  fry             | 9102           | 24
  expo            | 9103           | 32
}

pub type Trouble =
  | runs_out(rows_left: u8)
  | jams
  | cover_opens
  | unplugged  // The network goes quiet, and the printer carries on with what it has.
  | jams_while_unplugged
  | switched_off
  | never_confirms

// How a slip reached its printer. `number` counts the slips that all the printers have been sent.
// It `was_stranded` if it waited in a stopped printer that the keeper had lost touch with.
pub data Arrival { number: Int = 0, was_stranded: Bool = false }

// A piece of paper. It's `is_whole` if it was printed as far as the cut.
pub data Paper { printer: Printer, arrival: Arrival, rows: List<Text> = [], is_whole: Bool = false }

pub fn Paper.text(self) -> Text { @rows.join(" ").words().list().join(" ") }

type Device {
  columns: Int,
  trouble: Trouble? = none,
  buffer: List<u8> = [],
  replies: List<u8> = [],
  is_connection_lost: Bool = false,
  connections: Int = 0,
  polls: Int = 0,
  waiting: List<Arrival> = [],  // The slips that begin in the buffer.
  current: Arrival = Arrival {},
  paper: Size? = none,  // The position of the paper that it's printing.
}

fn Device.is_stopped(self) -> Bool {
  @trouble is some(:runs_out(0) | :jams | :jams_while_unplugged | :cover_opens)
}

fn Device.is_unplugged(self) -> Bool { @trouble is some(:unplugged | :jams_while_unplugged) }
fn Device.is_unreachable(self) -> Bool { @is_unplugged() or @trouble == :switched_off }

fn Device.discard(edit self, size: Size) {
  @buffer.remove_range(0, size)
  @waiting.clear()
}

pub type Room { devices: List<Device>, papers: List<Paper> = [], slips_sent: Int = 0 }

pub shared port Printers = Room {
  set_columns,
  set_trouble,
  papers_so_far,
  connections,
  polls,
  has_slip_waiting,
  connect,
  receive,
  has_replies,
  take_replies,
  can_print,
  print_row,
}

pub fn room() -> Room {
  Room { devices: Printer.all.map(printer => Device { columns: printer.columns }) }
}

const changed = tasks.Notify.new()
const row_time = 20ms
const clear_command: List<u8> = [0x10, 0x14, 8, 1, 3, 20, 1, 6, 2, 8]

pub fn Room.set_columns(edit self, printer: Printer, columns: Int) {
  @devices[Int(printer)].columns = columns
}

pub fn Room.set_trouble(edit self, printer: Printer, trouble: Trouble?) {
  edit device = @devices[Int(printer)]
  device.trouble = trouble
  if device.is_unreachable() { device.is_connection_lost = true }
  if trouble == :switched_off { device.discard(device.buffer.size) }
  if device.is_stopped() and device.is_connection_lost {
    for edit arrival in device.waiting { arrival.was_stranded = true }
  }

  changed.wake_all()
}

// Everything that has printed, in the order that it began.
pub fn Room.papers_so_far(self) -> List<Paper> { @papers }

pub fn Room.connections(self, printer: Printer) -> Int { @devices[Int(printer)].connections }
pub fn Room.polls(self, printer: Printer) -> Int { @devices[Int(printer)].polls }

pub fn Room.has_slip_waiting(self, printer: Printer) -> Bool {
  not @devices[Int(printer)].waiting.is_empty()
}

pub fn Room.connect(edit self, printer: Printer) {
  edit device = @devices[Int(printer)]
  device.connections += 1
  device.is_connection_lost = device.is_unreachable()
}

// Returns false if the printer resets the connection.
pub fn Room.receive(edit self, printer: Printer, bytes: [u8]) -> Bool {
  edit device = @devices[Int(printer)]
  if device.is_connection_lost { return device.is_unplugged() }
  device.buffer.extend(bytes)
  while device.obey_real_time_command() {}
  expect device.buffer.size <= 4096
  while device.waiting.size < Text.from_latin1(device.buffer).count("\u{1b}@") {
    @slips_sent += 1
    device.waiting.push(Arrival { number: @slips_sent })
  }

  changed.wake_all()
  true
}

fn Device.obey_real_time_command(edit self) -> Bool {
  found = [@buffer.find_bytes([0x10, 4]), @buffer.find_bytes(clear_command)]
  at = found.filter_map(each => each).min() else return false
  if @buffer[at..].starts_with(clear_command) {
    @discard(at + clear_command.size)
    @replies.extend([0x37, 0x25, 0])
  } else {
    [_, 4, question, ..] = @buffer[at..] else return false
    @replies.push(match (question, @trouble) {
      (2, some(:runs_out(0))) => 0x32
      (4, some(:runs_out(0))) => 0x7e
      (4, some(:runs_out(_))) => 0x1e
      (2, some(:cover_opens)) => 0x16
      (2, some(:jams)) => 0x52
      else => 0x12
    })

    @buffer.remove_range(at, at + 3)
    @polls += 1
  }

  true
}

pub fn Room.has_replies(self, printer: Printer) -> Bool {
  not @devices[Int(printer)].replies.is_empty()
}

pub fn Room.take_replies(edit self, printer: Printer) -> List<u8> {
  edit device = @devices[Int(printer)]
  replies = replace(edit device.replies, [])
  if device.is_connection_lost { [] } else { replies }
}

pub fn Room.can_print(self, printer: Printer) -> Bool {
  device = @devices[Int(printer)]
  not device.buffer.is_empty() and not device.is_stopped()
}

// Obeys the commands in the buffer, as far as the end of a row.
pub fn Room.print_row(edit self, printer: Printer) {
  if not @can_print(printer) { return }
  edit device = @devices[Int(printer)]
  changed.wake_all()
  loop {
    size = match device.buffer[..] {
      [0x1b, '@', 0x1b, 't', 16, ..] => {
        device.current = device.waiting.remove(0)
        device.paper = none
        5
      }
      [0x1d, 'V', 66, 0, ..] => {
        if device.paper.take() is some(at) { @papers[at].is_whole = true }
        4
      }
      [0x1d, '(', 'H', 6, 0, 48, 48, a, b, c, d, ..] => {
        if device.trouble != :never_confirms { device.replies.extend([0x37, 0x22, a, b, c, d, 0]) }
        11
      }
      [0x1b, '!', _, ..] => break
      else => return
    }

    device.buffer.remove_range(0, size)
  }

  end = device.buffer.find('\n') else return
  expect end - 3 <= device.columns and device.buffer[3..end].all(byte => byte >= ' ')
  at = device.paper else @papers.size
  if at == @papers.size { @papers.push(Paper { printer, arrival: device.current }) }
  @papers[at].rows.push(Text.from_latin1(device.buffer[3..end]))
  device.paper = at
  device.buffer.remove_range(0, end + 1)
  if device.trouble is some(:runs_out(rows_left)) { device.trouble = :runs_out(rows_left - 1) }
}

// Pass this to a scene as its `beside`.
pub fn serve() {
  tasks.each_index(Printer.all.size, index => {
    printer = Printer.all[index]
    _ = tasks.all(() => take_connections(printer), () => run_motor(printer))
  })
}

fn run_motor(printer: Printer) {
  while changed.wait_until(forever, () => Printers.can_print(printer))
      and tasks.sleep(row_time) is :woke {
    Printers.print_row(printer)
  }
}

// A printer talks to one connection at a time, and a new one replaces the last.
fn take_connections(printer: Printer) {
  listener = net.listen("127.0.0.1", printer.port) catch e { panic("can't listen: {e}") }
  var next = listener.next_client()
  while take next is :ok(connection) {
    Printers.connect(printer)
    (following, _) = tasks.race(() => listener.next_client(), () => talk(printer, connection))
    next = if following is :ok(_) { following } else { listener.next_client() }
  }
}

fn talk(printer: Printer, connection: net.Conn) {
  _ = tasks.race(() => listen_to(printer, connection), () => answer(printer, connection))
  if not tasks.is_canceled() { Net.close(connection) }
}

fn listen_to(printer: Printer, connection: net.Conn) {
  loop {
    bytes = (connection.next() catch _ { return }) else return
    if not Printers.receive(printer, bytes) { return }
  }
}

fn answer(printer: Printer, connection: net.Conn) {
  while changed.wait_until(forever, () => Printers.has_replies(printer)) {
    connection.add(Printers.take_replies(printer)) catch _ { return }
  }
}
