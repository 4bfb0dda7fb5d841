// In `output`, a ~ stands for ESC.
fn scanned(output: Str) -> List<Text> {
  var scanner = Scanner.new()
  scanner.push(output.replace("~", "\u{1b}"), 0s).map(line => line.text.utf8_lossy())
}

expect scanned("a 1\r\nb 2\rc 3\nd 4") == ["a 1", "b 2", "c 3"]
expect scanned("a\t19\u{8}2\u{7}\n") == ["a 12"]

test "colors, modes and titles don't break a line" {
  expect scanned("~[1;32ma~(B~[m~[K 1~[?25l2\n") == ["a 12"]
  expect scanned("~]0;a 1\n\u{7}b~]8;;x~\\ 2~Pa 3~\\\n") == ["b 2"]
}

test "a move to the right is a blank, and any other move ends the line" {
  expect scanned("a~[5C1~[30G2\n") == ["a 1 2"]
  expect scanned("~[3;1Ha~[3;20H1~[4;30Hb 2~[4;1Hc 3~[H") == ["a 1", "b 2", "c 3"]
  expect scanned("a 1~[Ab 2~[Gc 3~8d 4~[2D5\n") == ["a 1", "b 2", "c 3", "d 4", "5"]
}

test "each part of a line has the time of its last character" {
  var scanner = Scanner.new()
  expect scanner.push("\ra 19", 1s).is_empty()
  expect scanner.push("\u{8}2", 1.5s).is_empty()
  expect scanner.push("\ra 13", 90s) is [line]
    and line.text == "a 12".bytes
    and (line.time_of(3), line.time_of(4)) == (1s, 1.5s)
}

test "a line that hasn't ended is returned after a second, and again only if it has new text" {
  var scanner = Scanner.new()
  expect scanner.push("a 1", 1s).is_empty()
  expect scanner.push("\u{1b}[m", 1.999s).is_empty()
  expect scanner.push("", 2s) is [first] and first.known_size == 0 and not first.has_ended
  expect scanner.push("\u{8}2 b", 5s).is_empty()
  expect scanner.push("", 6s) is [grown] and grown.text == "a 2 b".bytes and grown.known_size == 2
  expect scanner.push("\n", 9s).is_empty()
}

test "a line that's too long is dropped, and the next one is read" {
  expect scanned("{"1".repeat(65_536)}\n").size == 1
  expect scanned("{"1".repeat(65_537)}\na 1\n") == ["a 1"]
}

table Piece | text: Str {
  digits    | "12"
  end       | "\n"
  escape    | "\u{1b}"
  control   | "\u{1b}["
  position  | "3;4H"
  title     | "\u{1b}]"
  bell      | "\u{7}"
}

test "it doesn't matter where the output is split" (pieces: List<(Piece, List<u8>)>) {
  output = pieces.flat_map(((piece, noise)) => concat([piece.text, noise]))
  var whole = Scanner.new(), split = Scanner.new(), lines = List<Line>()
  for byte in output { lines.append(split.push([byte], 0s)) }
  expect lines == whole.push(output, 0s)
  expect lines.all(line => line.text.all(byte => byte >= ' '))
}

// A panel requires this of its totals.
test "lines are timed in order, and not after they arrive" (writes: List<(u8, List<u8>, Bool)>) {
  var scanner = Scanner.new(), now = 0s, latest = 0s
  for (wait, output, ends_line) in writes {
    now += 10ms * Int(wait)
    for line in scanner.push(concat([output, if ends_line { "\n" } else { "" }]), now) {
      for size in line.known_size + 1..=line.text.size {
        expect latest <= line.time_of(size) <= now
        latest = line.time_of(size)
      }
    }
  }
}
