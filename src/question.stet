// Turns what the user asks, by the names of categories, into a choice for each level of a cube.
import ./cube { Cube }
import ./descent { Choice }
import ./key_set { KeySet }
import ./pages { BadCube }
import ./selection { Selection }

pub data Question {
  choices: List<Choice>,
  // The levels that make the groups, in the order that the user named them.
  listed: List<Size> = [],
  // Lines for standard error, such as warnings of what may be typing mistakes.
  notes: List<Text> = [],
}

// Whether a group may be made of several of the cube's subtotals.
pub fn Question.has_parts(self) -> Bool {
  for depth, choice in @choices {
    if choice is :only(kept) and kept.has_several() and not @listed.has(depth) { return true }
  }

  false
}

pub type BadQuestion =
  | not_a_filter(Text)
  | unknown_category(name: Text, known: List<Text>)
  | unknown_word(Text)

pub BadQuestion is Shown {
  fn text(self) -> Text {
    match self {
      :not_a_filter(text) => "expected CATEGORY=VALUE, but got \"{text}\""
      :unknown_category(name, known) => "there's no category \"{name}\", only {known.join(", ")}"
      :unknown_word(name) => "there's no filter \"{name}\", only :not"
    }
  }
}

// Each filter is like "country=US" or "country:not=US". A category that's in neither list is added
// up. `split_by` has no name twice.
pub fn ask(edit source: Cube, filters: [Text], split_by: [Text] = []) -> Question {
  var question = Question { choices: List.filled(source.levels.size, Choice.all) }
  var selections = Map<Size, Selection>(), absent = Set<Text>()
  for filter in filters.map(text => read_filter(source, text)) {
    value_count = u32.of(source.levels[filter.depth].value_count()) else fail BadCube.damaged
    edit own = selections.get_or_insert(filter.depth, Selection { end: value_count })
    if not apply(filter, edit source, edit own) {
      absent.add("{source.levels[filter.depth].category}={filter.value}")
    }
  }

  question.notes = absent.map(value => "no row has {value}")
  for depth, own in selections { question.keep(source, depth, own) }
  for name in split_by {
    depth = depth_of(source, name) else fail unknown_category(source, name)
    if question.choices[depth] is :all { question.choices[depth] = :split }
    question.listed.push(depth)
  }

  question
}

data Filter { depth: Size, kind: Kind, value: Text }
type Kind = plain | exception

table kind_of(word: Str) -> Kind? {
  "not" => :exception
  else  => none
}

fn read_filter(source: Cube, text: Str) -> Filter fails BadQuestion {
  (name, some(value)) = text.cut('=') else fail :not_a_filter(text)
  if depth_of(source, name) is some(depth) { return Filter { depth, kind: :plain, value } }

  (category, some(word)) = name.cut_last(':') else fail unknown_category(source, name)
  depth = depth_of(source, category) else fail unknown_category(source, name)
  Filter { depth, kind: kind_of(word) else fail :unknown_word(name), value }
}

fn depth_of(source: Cube, name: Str) -> Size? {
  Size(try source.levels.find_where(level => level.category == name))
}

fn unknown_category(source: Cube, name: Str) -> BadQuestion {
  :unknown_category(name, source.levels.map(level => level.category).sorted())
}

// Returns false if the filter names a value that no row has.
fn apply(filter: Filter, edit source: Cube, edit own: Selection) -> Bool {
  match filter.kind {
    :plain => {
      if own.named is none { own.named = Set() }
      key = source.key_of(filter.depth, filter.value) else return false
      if edit own.named is some(keys) { keys.add(key) }
    }
    :exception => own.excepted.add(source.key_of(filter.depth, filter.value) else return false)
  }

  true
}

fn Question.keep(edit self, source: Cube, depth: Size, own: Selection) {
  (keys, level) = (own.kept_keys(), source.levels[depth])

  // If every value is kept, ALL already has their sum.
  if keys.size < level.value_count() { @choices[depth] = :only(KeySet.of(keys)) }

  // If no row has any of the plain values, their own warnings have said why.
  if keys.is_empty() and own.named?.is_empty() != true {
    @notes.push("the filters on {level.category} keep no value")
  }
}
