// Matches the names and headings in the tables, however they were typed or pasted.
import unicode
import ./mistakes { BadInput, Place }

// Names that print alike have to mean the same thing, so a key leaves out case, invisible
// characters, and the kind and number of spaces.
pub fn name_key(name: Str) -> Text {
  visible = unicode.split_where(name, char => unicode.is_default_ignorable(char)).join("")
  unicode.name_key(unicode.words(visible).join(" "))
}

// A heading matches as a name does, but spaces, underscores and hyphens don't count at all. Nor do
// control characters, which a spreadsheet may not show.
pub fn heading_key(heading: Str) -> Text {
  unicode.split_where(name_key(heading), char => is_filler(char)).join("")
}

fn is_filler(char: Char) -> Bool {
  char is ' ' | '_' | '-' or unicode.category(char) is :control
}

// The names in one file, numbered from 0.
pub type Names { kind: Text, numbers: Map<Text, Size> }

pub fn Names.new(kind: Str) -> Names { Names { kind, numbers: Map() } }

pub fn Names.add(edit self, name: Str, place: Place) {
  key = name_key(name)
  if key.is_empty() { fail place.mistake("the {@kind} has no name") }
  if @numbers.has(key) { fail place.mistake("the {@kind} \"{name}\" is listed twice") }
  @numbers[key] = @numbers.size
}

pub fn Names.number_of(self, name: Str, place: Place) -> Size {
  @numbers.get(name_key(name)) else fail place.mistake("there's no {@kind} \"{name}\"")
}

// A table's rows as they were loaded, in order, each of which can be found by its name.
pub type NamedList<T: Owned> { pub readonly items: List<T>, names: Names }

pub fn NamedList.new<T: Owned>(kind: Str) -> NamedList<T> {
  NamedList { items: [], names: Names(kind) }
}

// The item is only made once its name has been accepted, so a mistake in the name comes first.
// `make` is given the items above it.
pub fn NamedList.add(edit self, name: Str, place: Place, make: fn([T]) -> T fails BadInput) {
  @names.add(name, place)
  item = make(@items)
  @items.push(item)
}

pub fn NamedList.number_of(self, name: Str, place: Place) -> Size { @names.number_of(name, place) }

pub fn NamedList.get(self, name: Str, place: Place) -> edit T fails BadInput {
  @items[@number_of(name, place)]
}

// Returns a list with the same names, for what each item becomes.
pub fn NamedList.map<T: Owned, U: Owned>(self, change: fn(T) -> U fails BadInput) -> NamedList<U> {
  NamedList { items: @items.map(change), names: @names }
}

pub fn NamedList.into_items(take self) -> List<T> { take @items }
