fn found(source: Str, line: Str) -> Text {
  pattern = Pattern.read(source) else panic("the pattern is valid")
  pattern.matches(line).map(one => "{one.panel}={one.total}").join(" ")
}

test "the usual pattern finds each total in a line" {
  expect found(usual, "panel A: 1234") == "A=1234"
  expect found(usual, "12:00:01 PANEL  top-2:     007 counts") == "top-2=7"
  expect found(usual, "Panel 1: 10, Panel 2: 20 | panel Süd: 30.") == "1=10 2=20 Süd=30"
  expect found(usual, "panel A: 1,234,567 panel B: 0xFf") == "A=1234567 B=255"
  expect found(usual, "panel A: 9223372036854775807") == "A=9223372036854775807"
}

test "what only looks like a total isn't one" {
  number =
    each("", "-5", "12.5", "12:30", "12k", "1,23", "1,2345", ",123", "0x", "9223372036854775808")
  expect found(usual, "panel A: {number}") == ""
}

expect found(usual, "subpanel A: 1, panels: 4, panel : 2") == ""

test "other patterns" {
  expect found(`{panel}={count}`, "t0=5 t1=  6") == "t0=5 t1=6"
  expect found(`ch{panel} hv=* total={count}`, "ch3 hv=71.5V total=88") == "3=88"
  expect found(`*,{panel},{count},*`, "12:00,A,123,456") == "A=123"
  expect found(`{count} hits on {panel}.`, "got 41 hits on west.") == "west=41"
  expect found(`{"id":"{panel}","n":{count}}`, `{"id":"A","n":3}`) == "A=3"
}

test "a pattern needs both fields, apart from each other" {
  source =
    each("", `{panel}`, `{count}`, `{panel}{count}`, `{panel} *{count}`, `{panel} {count} {n}`)
  expect Pattern.read(source) is none
}

test "any total reads back, wherever it is in a line" (total: Total, before: Text, after: Text) {
  text = each("{total}", total.with_commas(), "0x{total.hex(1)}")
  expect found(usual, "{before} ; panel A: {text} {after}").contains("A={total}")
}

test "no pattern or line causes a panic" (start: Text, middle: Text, end: Text, line: List<u8>) {
  pattern = Pattern.read("{start}\{panel}{middle}\{count}{end}") else return
  _ = pattern.matches(concat([line, start, "A", middle, "1", end, line]))
}

test "a comma elsewhere in the pattern doesn't cut a total short" {
  expect found(`panel {panel}, total {count}`, "panel A, total 1,234,567") == "A=1234567"
}

test "the end of a longer number isn't a total" {
  expect found(`{count} hits on {panel}`, "{each("12:30", "1,23")} hits on A") == ""
}

test "a name or a word may hold what follows it in the pattern" {
  expect found(`{panel}_total={count}`, "top_left_total=5 top_total=6") == "top_left=5 top=6"
  expect found(`{panel} *: {count}`, "A 12:00:01: 5") == "A=5"
  expect found(`ch{panel} hv=*V n={count}`, "ch1 hv=71v n=5") == "1=5"
}

test "a table's borders aren't letters" {
  expect found(usual, "│panel A: 5│panel B: 6│") == "A=5 B=6"
  expect found(`{panel}={count}`, "│t0=5│t1=6") == "t0=5 t1=6"
}

table Letter | text: Str {
  t          | "t"
  capital    | "V"
  digit      | "7"
  underscore | "_"
  dash       | "-"
  dot        | "."
  slash      | "/"
  umlaut     | "ü"
}

test "any name and total read back, whatever the pattern puts around them" (
  letters: List<Letter>,
  total: Total,
) {
  name = "a" + letters.map(letter => letter.text).join("")
  between = each(": ", ", total ", "_sum=", ".hits=", "/n ", "Total=", "→")
  (border, after) = each(("", ""), ("│", ""), ("⠋", ", ok"), ("\u{a0}", "."))
  number = each("{total}", total.with_commas())
  line = "{border}{name}{between.upper_ascii()}{number}{after}{border}"
  expect found("\{panel}{between}\{count}{after}", line) == "{name}={total}"
}

test "no part of a number is a total" (front: u16, back: u8) {
  number = "{front}{each(".", ":", ",")}{back % 100}"
  expect found(`{count} on {panel}`, "{number} on A") == ""
  expect found(`{panel}, n={count}`, "A, n={number}") == ""
}

test "a total is found at the end of the longest line" {
  expect found(`* {panel} {count}`, "{"=".repeat(65_000)} ! ? A 5") == "A=5"
  expect found(`{count} on {panel}`, "{" ".repeat(65_000)}! 5 on A") == "A=5"
}
