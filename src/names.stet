// Matches the names and headings in the tables, however they were typed or pasted.
import unicode
import ./mistakes { Place }

// Names that print alike have to mean the same thing, so a key leaves out case, invisible
// characters, and the kind and number of spaces.
pub fn name_key(name: Str) -> Text {
  visible = unicode.split_where(name, char => unicode.is_default_ignorable(char)).join("")
  unicode.name_key(unicode.words(visible).join(" "))
}

// A heading matches as a name does, but spaces, underscores and hyphens don't count at all. Nor do
// control characters, which a spreadsheet may not show.
pub fn heading_key(heading: Str) -> Text {
  unicode.split_where(name_key(heading), char => is_filler(char)).join("")
}

fn is_filler(char: Char) -> Bool {
  char is ' ' | '_' | '-' or unicode.category(char) is :control
}

// The names in one file, numbered from 0.
pub type Names { kind: Text, numbers: Map<Text, Size> }

pub fn Names.new(kind: Str) -> Names { Names { kind, numbers: Map() } }

pub fn Names.add(edit self, name: Str, place: Place) {
  key = name_key(name)
  if key.is_empty() { fail place.mistake("the {@kind} has no name") }
  if @numbers.has(key) { fail place.mistake("the {@kind} \"{name}\" is listed twice") }
  @numbers[key] = @numbers.size
}

pub fn Names.number_of(self, name: Str, place: Place) -> Size {
  @numbers.get(name_key(name)) else fail place.mistake("there's no {@kind} \"{name}\"")
}
