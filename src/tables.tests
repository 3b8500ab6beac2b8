// How a table's columns are found by their headings, and its rows by their lines.
import unicode
import ./field { Cage }
import ./load { untidy, with_life_cycle }
import ./load_growing { leeks_and_beets }
import ./test_bank { File, TestBank }

// Columns that aren't needed

test "columns that aren't needed are ignored, even if they have the same heading" {
  bank =
    untidy.with_text(:cages, "notes,cage,area_m2,{each("notes", "Notes")}\nold,C1,20,torn").loaded()
  expect bank.field.cages == [Cage { name: "C1", area: 20 }]
}

pub table Heading | text: Str {
  notes           | "notes"
  capital         | "Notes"
  padded          | " notes "
  wrapped         | "\"more\nnotes\""
  empty           | ""
  blank           | " "
}

// Puts columns with these headings on either side of a file's own.
pub fn with_columns(text: Str, before: [Heading], after: [Heading]) -> Text {
  var widened = ""
  for at, line in text.trim_prefix("\u{feff}").lines() {
    is_blank = line.trim_chars(",").is_empty()
    cell = if is_blank { "" } else { "7" }
    for heading in before { widened.add("{if at == 0 { heading.text } else { cell }},") }
    widened.add(line)
    for heading in after { widened.add(",{if at == 0 { heading.text } else { cell }}") }
    widened.add("\n")
  }

  "\u{feff}{widened}"
}

test "other columns never change the bank" (before: List<Heading>, after: List<Heading>) {
  file = each(File.all.filter(each => untidy.has(each)))
  expect untidy.with_text(file, with_columns(untidy.text(file), before, after)).loaded()
    == untidy.loaded()
}

test "other columns never hide a mistake, or move it from its line" (others: List<Heading>) {
  line = 3 + others.count(heading => heading is :wrapped)
  expect untidy.with_text(:cages, with_columns("cage,area_m2\nC1,5\nC2,0", others, [])).mistake()
    == "cages, line {line}: area_m2: must be more than 0"

  twice = each("area_m2", " Area_M2")
  expect untidy.with_text(:cages, with_columns("cage,area_m2,{twice}\nC1,5,6", others, []))
      .mistake()
    == "cages, line 1: two columns have the same name"
}

test "the first mistake is the one that's named, even below blank lines" {
  expect untidy.with_text(:cages, "\r\n\ncage,area_m2,notes\r\nC1,0,\nC2,5,6\" wide").mistake()
    == "cages, line 4: area_m2: must be more than 0"
}

// Headings

// What can be typed or pasted into a heading without changing its column.
const fillers = " \t\n\u{a0}\u{2009}\u{202f}\u{3000}\u{ad}\u{200b}\u{200e}\u{2060}\u{feff}\u{7f}_-"

// Any of these makes it another heading.
const marks = "%.:/*2x\u{301}\u{2010}\u{2013}"

type Slip = capital(u8) | filler(at: u8, which: u8) | no_underscores

fn retyped(column: Str, slips: [Slip]) -> Text {
  var chars = column.char_list()
  for slip in slips {
    match slip {
      :capital(at) => {
        edit char = chars[Int(at) % chars.size]
        char = unicode.upper_char(char)
      }
      :filler(at, which) => {
        chars.insert(
          Int(at) % (chars.size + 1),
          fillers.char_list()[Int(which) % fillers.char_count()],
        )
      }
      :no_underscores => chars.retain(char => char != '_')
    }
  }

  chars.map(char => "{char}").join("")
}

// Each table, in a bank where it has rows and every column, even the one that may be missing.
const headed_tables: List<(TestBank, File)> = [
  (with_life_cycle("life_cycle", "biennial"), File.species),
  (
    untidy.with_text(
      :samples,
      untidy.text(:samples).replace("\u{feff}Sample, Species", "sample,species"),
    ),
    File.samples,
  ),
  (untidy, File.tests),
  (untidy, File.plots),
  (untidy, File.cages),
  (leeks_and_beets.with_more(:growing, "L1,P1,C1"), File.growing),
]

fn quoted_table(headings: [Text], rows: [Text]) -> Text {
  "{headings.map(heading => "\"{heading}\"").join(",")}\n{rows.join("\n")}"
}

test "a heading matches its column however it's typed, unless it has another mark" (
  column: u8,
  slips: List<Slip>,
  mark: u8,
) {
  (base, file) = each(headed_tables)
  text = base.text(file)
  plain = text.lines()[0].split(',').map(heading => "{heading}")
  rows = text.lines()[1..].map(row => "{row}")
  bank = base.with_text(file, quoted_table(plain, rows)).loaded()

  at = Int(column) % plain.size
  var typed = copy plain
  typed[at] = retyped(plain[at], slips)
  expect base.with_text(file, quoted_table(typed, rows)).loaded() == bank

  wider = rows.map(row => "{row},")
  marked = "{typed[at]}{marks.char_list()[Int(mark) % marks.char_count()]}"
  expect base.with_text(file, quoted_table(plain + [marked], wider)).loaded() == bank
  if plain[at] != "donor" {
    expect base.with_text(file, quoted_table(plain + [typed[at]], wider)).loaded() fails BadInput {
      message: "two columns have the same name",
      ..,
    }
  }
}
