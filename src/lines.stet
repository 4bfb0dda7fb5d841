// Picks the lines of plain text out of a console's output, which may arrive split anywhere.
//
// This reads the stream and not the screen, so a line that scrolls away between two frames is seen,
// and one that merely stays on the screen is seen only once.

// `at` is when the line's last character arrived. A status line that's redrawn with CR only ends
// when the next one begins, which may be much later.
pub data Line { text: List<u8>, at: Duration }

// A line that's longer than this is dropped whole, since a part of it could end inside a number.
const max_line_bytes = 65_536

const bell: u8 = 0x07
const backspace: u8 = 0x08
const escape: u8 = 0x1b

// Which part of an escape sequence comes next.
type State =
  | text
  | after_escape
  | character_set  // the last byte of a sequence such as ESC ( B
  | parameters     // of a control sequence, ESC [ … letter
  | string         // a window title or the like, up to BEL or ESC \

pub type Scanner {
  state: State = :text,
  line: List<u8> = [],
  line_at: Duration = 0s,
  is_too_long: Bool = false,
  parameters: List<u8> = [],
  // The row and column that the cursor was last sent to in this line.
  position: (Int, Int)? = none,
  has_rung: Bool = false,
}

pub fn Scanner.new() -> Scanner { Scanner {} }

// Returns the lines that this output completes, apart from empty ones.
pub fn Scanner.push(edit self, output: [u8], now: Duration) -> List<Line> {
  var lines = List<Line>()
  for byte in output {
    if not @read(byte, now) { continue }

    if not @is_too_long and not @line.is_empty() { lines.push(Line { text: @line, at: @line_at }) }
    @line.clear()
    @is_too_long = false
  }

  lines
}

// Returns whether the console has rung the bell since this was last called.
pub fn Scanner.take_bell(edit self) -> Bool { replace(edit @has_rung, false) }

// Returns whether the byte ends the line.
fn Scanner.read(edit self, byte: u8, now: Duration) -> Bool {
  match (@state, byte) {
    (_, lines.escape) => @state = :after_escape
    (:string, lines.bell) | (_, 0x18 | 0x1a) => @state = :text  // CAN and SUB cancel any sequence.
    (:string, _) => {}
    (_, '\n'..='\r') => {
      @position = none
      return true
    }
    (_, lines.bell) => @has_rung = true
    (_, '\t') => @add(' ')
    (_, lines.backspace) => { _ = @line.pop() }
    (_, 0..=0x1f | 0x7f) => {}
    (:text, _) => {
      @add(byte)
      @line_at = now
    }
    (:after_escape, '[') => {
      @parameters.clear()
      @state = :parameters
    }
    (:after_escape, ']' | 'P' | 'X' | '^' | '_') => @state = :string
    (:after_escape | :character_set, ' '..='/') => @state = :character_set
    (:after_escape, 'D' | 'E' | 'M' | '8' | 'c') => {
      @state = :text
      @position = none
      return true
    }
    (:after_escape | :character_set, _) => @state = :text
    (:parameters, ' '..='?') => if @parameters.size < max_line_bytes { @parameters.push(byte) }
    (:parameters, _) => {
      @state = :text
      return @control(byte)
    }
  }

  false
}

// Handles the letter at the end of a control sequence, and returns whether it ends the line. A move
// to the right is how consoles line up columns, so that's a blank. Any other move ends the line.
fn Scanner.control(edit self, letter: u8) -> Bool {
  (first, second) = @parameters.cut(';')
  is_move_right = match letter {
    'C' | 'I' => true
    'G' => coordinate(first) > 1
    'H' | 'f' => {
      (row, column) = (coordinate(first), coordinate(second else ""))
      before = replace(edit @position, (row, column))
      before is some((old_row, old_column)) and row == old_row and column > old_column
    }
    'A' | 'B' | 'D' | 'E' | 'F' | 'd' | 'u' => {
      @position = none
      false
    }
    else => return false
  }

  if is_move_right { @add(' ') }
  not is_move_right
}

// A row or a column that's left out is 1.
fn coordinate(parameter: [u8]) -> Int { parameter.to_int() else 1 }

fn Scanner.add(edit self, byte: u8) {
  if @line.size < max_line_bytes { @line.push(byte) } else { @is_too_long = true }
}
