// The bytes that go to and from a printer, in Epson's ESC/POS.
import ./fault { Fault }
import ./paper { Row, Style }

const dle: u8 = 0x10
const esc: u8 = 0x1b
const gs: u8 = 0x1d

// These two are real-time commands, which a printer obeys even when it has stopped.
// DLE DC4 8 discards all that hasn't printed, and is answered with `:cleared`.
pub const clear: List<u8> = [dle, 0x14, 8, 1, 3, 20, 1, 6, 2, 8]

// DLE EOT 2 and 4 are answered with a `:status` each, which `condition` reads.
pub const poll: List<u8> = [dle, 0x04, 2, dle, 0x04, 4]

// Resets the printer's styles, and selects Windows-1252.
pub const begin_slip: List<u8> = [esc, '@', esc, 't', 16]

// Feeds the paper to the cutter, and cuts it.
pub const end_slip: List<u8> = [gs, 'V', 66, 0]

pub fn row(line: Row) -> List<u8> {
  claim result.size == 3 + line.indent + line.text.size + 1
    and result[3 + line.indent..] == line.text + ['\n']

  select_mode: List<u8> = [esc, '!', print_mode(line.style)]
  concat([select_mode, " ".repeat(line.indent), line.text, "\n"])
}

table print_mode(style: Style) -> u8 {
  :plain => 0x00
  :bold  => 0x08
  :tall  => 0x18
}

pub type Marker = Int where 0 <= it <= 9999

// GS ( H is answered with `:printed(marker)` once all that came before it is on the paper.
pub fn ask_to_confirm(marker: Marker) -> List<u8> {
  command: List<u8> = [gs, '(', 'H', 6, 0, 48, 48]
  concat([command, marker.zero_pad(4)])
}

pub type Reply = status(u8) | printed(Int) | cleared

// Takes the first whole reply out of `input`. It skips what the keeper never asks for, such as the
// status that some printers send unprompted.
pub fn take_reply(edit input: List<u8>) -> Reply? {
  while input.first() is some(first) {
    size = if first == block_start { (try input.find(0)) + 1 } else { 1 }
    reply = parse_reply(input[..size])
    input.remove_range(0, size)
    if reply is not none { return reply }
  }

  none
}

// A reply that begins with this byte ends with a NUL. Any other is one byte.
const block_start: u8 = 0x37

fn parse_reply(bytes: [u8]) -> Reply? {
  match bytes {
    [status] if (status & 0b1001_0011) == 0b0001_0010 => :status(status)
    [escpos.block_start, 0x25, 0] => :cleared
    [escpos.block_start, 0x22, _, _, _, _, 0] => :printed(try bytes[2..6].to_int())
    else => none
  }
}

pub type Condition = fine | low_on_paper | stopped(Fault)

// Reads the two answers to `poll`.
pub fn condition(offline_cause: u8, paper_sensors: u8) -> Condition {
  if (offline_cause & 0x20) != 0 or (paper_sensors & 0x60) != 0 { return :stopped(:out_of_paper) }
  if (offline_cause & 0x04) != 0 { return :stopped(:cover_open) }
  if (offline_cause & 0x40) != 0 { return :stopped(:jammed) }
  if (paper_sensors & 0x0c) != 0 { :low_on_paper } else { :fine }
}
