// Finds panels' totals in a line, by a pattern such as "panel {panel}: {count}".

pub type Total = Int where it >= 0
pub data Reading { panel: Text, total: Total }

type Part =
  | literal(Text)  // matches in either case
  | blanks         // one or more
  | word           // written as *
  | panel
  | count

pub type Pattern { source: Text, parts: List<Part> }

const usual = `panel {panel}: {count}`

const name_bytes = ascii_set_where(c => c.is_letter() or c.is_digit() or c is '_' | '-' | '.' | '/')
const digits = ascii_set("0123456789")
const hex_digits = ascii_set("0123456789abcdefABCDEF")

pub Pattern is Shown, FromText {
  misfit = "must have one \{panel} and one \{count}, with something between them"

  fn text(self) -> Text { @source }

  fn read(text: Str) -> Pattern? {
    parts = try split_parts(text.trim())
    if parts.count(part => part is :panel) != 1 { return none }
    if parts.count(part => part is :count) != 1 { return none }
    if any i in 1..parts.size { is_field(parts[i - 1]) and is_field(parts[i]) } { return none }
    Pattern { source: text, parts }
  }
}

pub fn usual_pattern() -> Pattern { Pattern.read(usual) else panic("the usual pattern is valid") }

fn is_field(part: Part) -> Bool { part is :word | :panel | :count }

// Returns none if a brace begins anything but the two fields, which is likely to be a typo.
fn split_parts(text: Str) -> List<Part>? {
  var parts = List<Part>(), rest = text
  while not rest.is_empty() {
    (part, size): (Part, Int) = match rest[0] {
      '{' if rest.starts_with(`{panel}`) => (:panel, 7)
      '{' if rest.starts_with(`{count}`) => (:count, 7)
      '{' if rest.get(1) is some(next) and next.is_letter() => return none
      '*' => (:word, 1)
      ' ' | '\t' => (:blanks, rest.skip(0, ascii_set(" \t")))
      else => {
        end = 1 + (rest.bytes[1..].find_in(ascii_set("\{* \t")) else rest.size - 1)
        (:literal(rest[..end]), end)
      }
    }

    parts.push(part)
    rest = rest[size..]
  }

  parts
}

// Returns every match in the line, from left to right. A match can't begin in the middle of a word.
pub fn Pattern.readings(self, line: [u8]) -> List<Reading> {
  var found = List<Reading>(), at = 0
  while at < line.size {
    is_mid_word = at > 0 and is_name_byte(line[at - 1]) and is_name_byte(line[at])
    if not is_mid_word and @match_start(line[at..]) is some((reading, size)) {
      found.push(reading)
      at += size
    } else {
      at += 1
    }
  }

  found
}

fn is_name_byte(byte: u8) -> Bool { byte >= 0x80 or name_bytes.has(byte) }

// Returns the reading that the text starts with, and its size in bytes.
fn Pattern.match_start(self, text: [u8]) -> (Reading, Int)? {
  var rest = text, name = text[..0], total: Total = 0
  for index, part in @parts {
    // A field stops at the punctuation that follows it in the pattern.
    stop = if @parts.get(index + 1) is some(:literal(next)) { next.get(0) } else { none }
    size = match part {
      :literal(wanted) => {
        if not rest.first_items(wanted.size).equals_no_case_ascii(wanted) { return none }
        wanted.size
      }
      :blanks => try run_size(rest, byte => byte == ' ')
      :word => try run_size(rest, byte => byte != ' ' and byte != stop)
      :panel => {
        name = rest[..try run_size(rest, byte => is_name_byte(byte) and byte != stop)]
        name.size
      }
      :count => {
        rest = rest.trim_start()  // Numbers are often padded on the left.
        (number, number_size) = try number_at(rest, commas_group: not @source.has(','))
        total = number
        number_size
      }
    }

    rest = rest[size..]
  }

  (Reading { panel: name.utf8_lossy(), total }, text.size - rest.size)
}

// Returns how many bytes at the start pass the test, or none if the first doesn't.
fn run_size(text: [u8], accepts: fn(u8) -> Bool) -> Int? {
  size = text.find_where(byte => not accepts(byte)) else text.size
  if size > 0 { size } else { none }
}

// Reads 1234, 0x4d2 or 1,234 from the start of the text, and returns it with its size in bytes. It
// refuses the front of something longer, such as 12.5, 12:30 or 12k.
fn number_at(text: [u8], commas_group: Bool) -> (Total, Int)? {
  is_hex = text.first_items(2).equals_no_case_ascii("0x")
  var end = if is_hex { text.skip(2, hex_digits) } else { text.skip(0, digits) }
  while commas_group
      and end > 0
      and text.get(end) == ','
      and text.skip(end + 1, digits) == end + 4 {
    end += 4
  }

  match text[end..] {
    [next, ..] if next.is_letter() => return none
    ['.' | ':', next, ..] if next.is_digit() => return none
    [',', next, ..] if commas_group and next.is_digit() => return none
    else => {}
  }

  number = if is_hex {
    text[2..end].parse_digits(16)
  } else {
    text[..end].replace(",", "").parse_digits(10)
  }

  (try Total.of(try number), end)
}
