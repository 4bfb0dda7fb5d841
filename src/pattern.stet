// Finds panels' totals in a line, by a pattern such as "panel {panel}: {count}".
import unicode

pub type Total = Int where it >= 0

// `fields_end` is where the name or the total ends in the line, whichever is later.
pub data Match { panel: Text, total: Total, start: Size, fields_end: Size, end: Size }

type Part =
  | literal(Text)  // matches in either case
  | blanks         // one or more
  | word           // written as *
  | panel
  | count

pub type Pattern {
  source: Text,
  parts: List<Part>,
  // Whether 1,234 is one number. It's two if the pattern has a comma with no space after it.
  commas_group: Bool,
}

const usual = `panel {panel}: {count}`

const name_bytes = ascii_set_where(c => c.is_letter() or c.is_digit() or c is '_' | '-' | '.' | '/')
const digits = ascii_set("0123456789")
const hex_digits = ascii_set("0123456789abcdefABCDEF")

pub Pattern is Shown, FromText {
  misfit = "must have one \{panel} and one \{count}, with something between them"

  fn text(self) -> Text { @source }

  fn read(text: Str) -> Pattern? {
    parts = try split_parts(text.trim())
    if parts.count(part => part is :panel) != 1 { return none }
    if parts.count(part => part is :count) != 1 { return none }
    if any i in 1..parts.size { is_field(parts[i - 1]) and is_field(parts[i]) } { return none }
    Pattern { source: text, parts, commas_group: text.count(",") == text.count(", ") }
  }
}

pub fn usual_pattern() -> Pattern { Pattern.read(usual) else panic("the usual pattern is valid") }

fn is_field(part: Part) -> Bool { part is :word | :panel | :count }

// Returns none if a brace begins anything but the two fields, which is likely to be a typo.
fn split_parts(text: Str) -> List<Part>? {
  var parts = List<Part>(), rest = text
  while not rest.is_empty() {
    (part, size): (Part, Int) = match rest[0] {
      '{' if rest.starts_with(`{panel}`) => (:panel, 7)
      '{' if rest.starts_with(`{count}`) => (:count, 7)
      '{' if rest.get(1) is some(next) and next.is_letter() => return none
      '*' => (:word, 1)
      ' ' | '\t' => (:blanks, rest.skip(0, ascii_set(" \t")))
      else => {
        end = 1 + (rest.bytes[1..].find_in(ascii_set("\{* \t")) else rest.size - 1)
        (:literal(rest[..end]), end)
      }
    }

    parts.push(part)
    rest = rest[size..]
  }

  parts
}

// Returns every match in the line, from left to right. A match can't begin in the middle of a word
// or a number.
pub fn Pattern.matches(self, line: [u8]) -> List<Match> {
  var found = List<Match>(), at = 0, tried_to = 0, was_in_name = false
  while at < line.size {
    (is_in_name, char_size) = first_char(line[at..])
    is_inside = at < tried_to or (was_in_name and is_in_name) or @cuts_number(line[..at])
    if not is_inside and line[at] != ' ' {
      if @match_at(line, at) is some(next) {
        tried_to = next.end
        found.push(next)
      } else if @parts.first() is some(:word) {
        // A later start in this word would end it at the same place, and fail too.
        tried_to = at + (field_size(:word, @parts[1..], line[at..]) else 0)
      }
    }

    was_in_name = is_in_name
    at += char_size
  }

  found
}

// Returns whether a name may hold the first character, and its size in bytes. A byte that isn't
// UTF-8 is taken for a letter in some other encoding.
fn first_char(text: [u8]) -> (Bool, Int) {
  if text[0] < 0x80 { return (name_bytes.has(text[0]), 1) }
  (char, size) = text.decode_char(0) else return (true, 1)
  (not char.is_space() and not unicode.is_punctuation_or_symbol(char), size)
}

// Whether a match after this text would read only the end of a number, such as the 30 of 12:30.
fn Pattern.cuts_number(self, before: [u8]) -> Bool {
  if @parts.first() is not some(:count) { return false }
  [digit, mark] = before.last_items(2) else return false
  digit.is_digit() and (mark == ':' or (mark == ',' and @commas_group))
}

fn Pattern.match_at(self, line: [u8], start: Size) -> Match? {
  var rest = line[start..], name = line[..0], total: Total = 0, fields_end = start
  for index, part in @parts {
    size = match part {
      :literal(_) | :blanks => try fixed_size(part, rest)
      :word => try field_size(part, @parts[index + 1..], rest)
      :panel => {
        name = rest[..try field_size(part, @parts[index + 1..], rest)]
        name.size
      }
      :count => {
        rest = rest.trim_start()  // Numbers are often padded on the left.
        (number, number_size) = try number_at(rest, @commas_group)
        total = number
        number_size
      }
    }

    rest = rest[size..]
    if part is :panel | :count { fields_end = line.size - rest.size }
  }

  Match { panel: name.utf8_lossy(), total, start, fields_end, end: line.size - rest.size }
}

// The size of the literal or the blanks that the text starts with, if it does.
fn fixed_size(part: Part, text: [u8]) -> Int? {
  if part is :literal(wanted) {
    return if text.first_items(wanted.size).equals_no_case_ascii(wanted) {
      wanted.size
    } else {
      none
    }
  }

  size = text.skip(0, " ")
  if size > 0 { size } else { none }
}

// The size of the name or the word that the text starts with. It ends as soon as the pattern's text
// up to the next field follows.
fn field_size(field: Part, following: [Part], text: [u8]) -> Int? {
  fixed = following[..following.find_where(is_field) else following.size]
  var size = 0
  while size < text.size and text[size] != ' ' {
    (is_in_name, char_size) = first_char(text[size..])
    if field is :panel and not is_in_name { break }
    if not fixed.is_empty() and starts_with_parts(text[size..], fixed) { break }
    size += char_size
  }

  if size > 0 { size } else { none }
}

fn starts_with_parts(text: [u8], fixed: [Part]) -> Bool {
  var at = 0
  for part in fixed { at += fixed_size(part, text[at..]) else return false }
  true
}

// Reads 1234, 0x4d2 or 1,234 from the start of the text, and returns it with its size in bytes. It
// refuses the front of something longer, such as 12.5, 12:30 or 12k.
fn number_at(text: [u8], commas_group: Bool) -> (Total, Int)? {
  is_hex = text.first_items(2).equals_no_case_ascii("0x")
  var end = if is_hex { text.skip(2, hex_digits) } else { text.skip(0, digits) }
  while commas_group
      and end > 0
      and text.get(end) == ','
      and text.skip(end + 1, digits) == end + 4 {
    end += 4
  }

  match text[end..] {
    [next, ..] if next.is_letter() => return none
    ['.' | ':', next, ..] if next.is_digit() => return none
    [',', next, ..] if commas_group and next.is_digit() => return none
    else => {}
  }

  number = if is_hex {
    text[2..end].parse_digits(16)
  } else {
    text[..end].replace(",", "").parse_digits(10)
  }

  (try Total.of(try number), end)
}
