fn are_one(first: Str, second: Str) -> Bool {
  Channel(first, "Z", true).key == Channel(second, "Z", true).key
}

fn chars_with(property: Str) -> List<Char> {
  ranges = unicode.property_ranges(property) else panic("Unicode has that property")
  var chars = List<Char>()
  for range in ranges.chunks(2) {
    for code in range[0]..=range[1] { chars.push(Char.of(u32(code)) else panic("it's assigned")) }
  }

  chars
}

// Every space, underscore and dash that Unicode has.
fn all_marks() -> List<Char> {
  underscores = chars_with("Connector_Punctuation").filter(char => unicode.nfkc("{char}") == "_")
  chars_with("White_Space") + underscores + chars_with("Dash")
}

test "any space, underscore or dash counts for nothing inside a name, unless it parts digits" {
  for mark in all_marks() {
    expect are_one("V{mark}TAC{mark}1{mark}A", "VTAC1A")
    expect are_one("1{mark}1", "1 1") and not are_one("1{mark}1", "11")
  }
}

test "no other punctuation or symbol is passed over" {
  marks = all_marks()
  for char in chars_with("Punctuation") + chars_with("Symbol") {
    expect are_one("A{char}B", "AB") == marks.has(char)
  }
}

test "the digits of any script are kept apart" {
  for digit in chars_with("Decimal_Number") {
    expect are_one("1-{digit}", "1 {digit}") and not are_one("1-{digit}", "1{digit}")
    expect are_one("{digit}-1", "{digit} 1") and not are_one("{digit}-1", "{digit}1")
  }
}

test "at either end of a name, every underscore and dash counts" {
  ends = ["", "-", "--", "_", "\u{2013}", "-_", "_-", "- -"]
  var names: List<Text> = ["-", "---", "----", "- -", "-_-", "RPT -", "- RPT"]
  for start in ends {
    for end in ends { names.push("{start}RPT{end}") }
  }

  for first in names {
    for second in names {
      expect are_one(first, " {second}\u{200b}") == (first == second)
    }
  }
}

// What a name can have in it, and some ways to type each.
table Symbol | is_digit: Bool | first: Str | second: Str {
  plain      | false          | "a"        | "A"
  accented   | false          | "\u{e9}"   | "E\u{301}"
  dot        | false          | "."        | ".\u{200b}"
  one        | true           | "1"        | "1\u{ad}"
  two        | true           | "2"        | "\u{200b}2"
}

type Gap = Int where 0 <= it < 6

const gaps: [Str] = ["", " ", "_", "-", " \u{2013} ", "_\u{200b}\u{a0}\u{2212}"]

test "two names are one just if they have the same symbols, and the same digits are parted" (
  drawn: [(Symbol, Gap, Gap); 5],
  other: Symbol?,
) {
  var first = "X", second = "x", is_same = true, follows_digit = false
  for (symbol, first_gap, second_gap) in drawn {
    first.add("{gaps[first_gap]}{symbol.first}")
    second.add("{gaps[second_gap]}{symbol.second}")
    if follows_digit and symbol.is_digit and (first_gap == 0) != (second_gap == 0) {
      is_same = false
    }

    follows_digit = symbol.is_digit
  }

  expect are_one(first, second) == is_same
  if other is some(extra) { expect not are_one(first, "{second}{extra.second}") }
}
