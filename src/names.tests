// Which names match, in every table.
import ./field { no_cage }
import ./load { untidy }
import ./test_bank { File }

test "names have to be known, and to be listed once" {
  expect untidy.with_more(:species, "Leek,Onoin,insects,1,1,1,1,1,1,1,1").mistake()
    == `species, line 4: there's no species "Onoin"`
  expect untidy.with_more(:samples, "A3,leek,1,1,,,,").mistake()
    == `samples, line 5: there's no species "leek"`
  expect untidy.with_more(:samples, "a1,onion,1,1,,,,").mistake()
    == `samples, line 5: the sample "a1" is listed twice`
  expect untidy.with_more(:tests, "A3,2020-01-01,1,1").mistake()
    == `tests, line 3: there's no sample "A3"`
  expect untidy.with_more(:plots, "North,50,50,1,1").mistake()
    == `plots, line 3: the plot "North" is listed twice`
  expect untidy.with_more(:cages, " ,5").mistake() == "cages, line 3: the cage has no name"
}

test "a cage can't have the name that the plan prints for no cage" {
  expect untidy.with_more(:cages, each("-,5", " - ,5")).mistake()
    == `cages, line 3: a cage can't be named "-", which means no cage in the plan`
  expect untidy.with_more(:cages, "-1,5").mistake() == "no mistake"
}

test "what can't be seen doesn't make a name another name" {
  expect untidy.with_more(:samples, "A1\u{200e},onion,900,500,,,,").mistake()
    == "samples, line 5: the sample \"A1\u{200e}\" is listed twice"
  expect untidy.with_more(:plots, "north\u{200b},50,50,1,1").mistake()
    == "plots, line 3: the plot \"north\u{200b}\" is listed twice"
  expect untidy.with_more(:cages, each("-\u{a0},5", "\u{200e}-,5")).mistake()
    == `cages, line 3: a cage can't be named "-", which means no cage in the plan`
  expect untidy.with_more(:cages, "\u{200e},5").mistake() == "cages, line 3: the cage has no name"
  expect untidy.with_more(:species, "Leek,Onion;\u{a0},wind,1,1,1,1,1,1,1,1").mistake()
    == "no mistake"
  expect untidy.with_more(:tests, "\u{feff}A1,2020-01-01,5,5").mistake() == "no mistake"
}

// What a name may be made of, once it has been typed or pasted.
table Piece   | text: Str {
  small       | "a"
  capital     | "A"
  dash        | "-"
  space       | " "
  hard_space  | "\u{a0}"
  wide_space  | "\u{3000}"
  empty_space | "\u{200b}"
  joiner      | "\u{200d}"
  direction   | "\u{200e}"
  order_mark  | "\u{feff}"
}

type Typed = List<Piece> where it.size <= 4

fn text_of(name: Typed) -> Text { name.map(piece => piece.text).join("") }

// Returns the words that a reader sees when a table prints this name.
fn as_seen(name: Text) -> Text {
  var seen = ""
  for char in unicode.format_table([[name]], []).chars {
    if unicode.char_width(char) > 0 { seen.push_char(char) }
  }

  unicode.words(seen).join(" ").lower_ascii()
}

fn with_names(file: File, a: Text, b: Text) -> Text {
  rest = match file {
    :species => [",,wind,1,1,1,1,1,1,1,1", ",,wind,1,1,1,1,1,1,1,1"]
    :samples => [",onion,1,1,,,,", ",onion,1,1,,,,"]
    :plots => [",50,50,1,1", ",60,60,1,1"]
    :cages => [",5", ",5"]
    :tests | :growing => panic("its rows have no names of their own")
  }

  "{untidy.text(file)}{a}{rest[0]}\n{b}{rest[1]}\n"
}

test "two names are accepted exactly when a reader of the plan can tell what each one means" (
  first: Typed,
  second: Typed,
) {
  file = each(File.species, File.samples, File.plots, File.cages)
  a = text_of(first)
  b = text_of(second)
  is_clear = as_seen(a) != as_seen(b)
    and [a, b].all(name => as_seen(name) != "" and (file != :cages or as_seen(name) != no_cage))
  expect (untidy.with_text(file, with_names(file, a, b)).mistake() == "no mistake") == is_clear
}
