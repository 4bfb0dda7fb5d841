// Picks the lines of plain text out of a console's output, which may arrive split anywhere.
//
// This reads the stream and not the screen, so a line that scrolls away between two frames is seen,
// and one that merely stays on the screen is seen only once.

// The text from this position on began to arrive at this time.
data Arrival { from: Size, at: Duration }

pub type Line {
  pub readonly text: List<u8> = [],
  // How much of its front is as it was when the line was last returned.
  pub readonly known_size: Size = 0,
  pub readonly has_ended: Bool = false,
  arrivals: List<Arrival> = [],
}

// When the last of the first `size` bytes arrived.
pub fn Line.time_of(self, size: Size) -> Duration {
  @arrivals[@arrivals.partition_point(arrival => arrival.from < size) - 1].at
}

// A status line that's redrawn with CR only ends when the next one begins, which may be much later.
// So a line is also read once it has had no more text for this long.
pub const rest_time = 1s

// A line that's longer than this is dropped whole, since a part of it could end inside a number.
const max_line_bytes = 65_536

const bell: u8 = 0x07
const backspace: u8 = 0x08
const escape: u8 = 0x1b

// Which part of an escape sequence comes next.
type State =
  | text
  | after_escape
  | character_set  // the last byte of a sequence such as ESC ( B
  | parameters     // of a control sequence, ESC [ … letter
  | string         // a window title or the like, up to BEL or ESC \

pub type Scanner {
  state: State = :text,
  line: Line = Line {},
  text_at: Duration = 0s,
  is_too_long: Bool = false,
  parameters: List<u8> = [],
  // The row and column that the cursor was last sent to in this line.
  position: (Int, Int)? = none,
  has_rung: Bool = false,
}

pub fn Scanner.new() -> Scanner { Scanner {} }

// Returns any line that had come to rest, and those that this output ends, if they have new text.
pub fn Scanner.push(edit self, output: [u8], now: Duration) -> List<Line> {
  var lines = List<Line>()
  if now - @text_at >= rest_time and @unread_line() is some(line) {
    lines.push(line)
    @line.known_size = @line.text.size
  }

  for byte in output {
    if not @read(byte, now) { continue }

    if @unread_line() is some(line) { lines.push(Line { ..line, has_ended: true }) }
    @cut_line(0)
    @is_too_long = false
  }

  lines
}

// The line that hasn't ended, if it has text that `push` has yet to return.
pub fn Scanner.unread_line(self) -> read Line? {
  if @is_too_long or @line.text.size == @line.known_size { none } else { @line }
}

// How much of the line that hasn't ended is as it was when `push` last returned it.
pub fn Scanner.known_size(self) -> Size { @line.known_size }

// Returns whether the console has rung the bell since this was last called.
pub fn Scanner.take_bell(edit self) -> Bool { replace(edit @has_rung, false) }

// Returns whether the byte ends the line.
fn Scanner.read(edit self, byte: u8, now: Duration) -> Bool {
  match (@state, byte) {
    (_, lines.escape) => @state = :after_escape
    (:string, lines.bell) | (_, 0x18 | 0x1a) => @state = :text  // CAN and SUB cancel any sequence.
    (:string, _) => {}
    (_, '\n'..='\r') => {
      @position = none
      return true
    }
    (_, lines.bell) => @has_rung = true
    (_, '\t') => @add(' ', now)
    (_, lines.backspace) => @cut_line(max(@line.text.size - 1, 0))
    (_, 0..=0x1f | 0x7f) => {}
    (:text, _) => {
      @add(byte, now)
      @text_at = now
    }
    (:after_escape, '[') => {
      @parameters.clear()
      @state = :parameters
    }
    (:after_escape, ']' | 'P' | 'X' | '^' | '_') => @state = :string
    (:after_escape | :character_set, ' '..='/') => @state = :character_set
    (:after_escape, 'D' | 'E' | 'M' | '8' | 'c') => {
      @state = :text
      @position = none
      return true
    }
    (:after_escape | :character_set, _) => @state = :text
    (:parameters, ' '..='?') => if @parameters.size < max_line_bytes { @parameters.push(byte) }
    (:parameters, _) => {
      @state = :text
      return @control(byte, now)
    }
  }

  false
}

// Handles the letter at the end of a control sequence, and returns whether it ends the line. A move
// to the right is how consoles line up columns, so that's a blank. Any other move ends the line.
fn Scanner.control(edit self, letter: u8, now: Duration) -> Bool {
  (first, second) = @parameters.cut(';')
  is_move_right = match letter {
    'C' | 'I' => true
    'G' => coordinate(first) > 1
    'H' | 'f' => {
      (row, column) = (coordinate(first), coordinate(second else ""))
      before = replace(edit @position, (row, column))
      before is some((old_row, old_column)) and row == old_row and column > old_column
    }
    'A' | 'B' | 'D' | 'E' | 'F' | 'd' | 'u' => {
      @position = none
      false
    }
    else => return false
  }

  if is_move_right { @add(' ', now) }
  not is_move_right
}

// A row or a column that's left out is 1.
fn coordinate(parameter: [u8]) -> Int { parameter.to_int() else 1 }

fn Scanner.add(edit self, byte: u8, now: Duration) {
  if @line.text.size >= max_line_bytes {
    @is_too_long = true
    return
  }

  if @line.arrivals.last()?.at != now {
    @line.arrivals.push(Arrival { from: @line.text.size, at: now })
  }

  @line.text.push(byte)
}

fn Scanner.cut_line(edit self, size: Size) {
  @line.text.truncate(size)
  @line.known_size = min(@line.known_size, size)
  @line.arrivals.truncate(@line.arrivals.partition_point(arrival => arrival.from < size))
}
