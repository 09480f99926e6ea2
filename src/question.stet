// Turns what the user asks, by the names of categories, into a choice for each level of a cube.
import ./cube { Cube }
import ./descent { Choice }
import ./key_set { KeySet }

pub data Question {
  choices: List<Choice>,
  // The levels that make the groups, in the order that the user named them.
  listed: List<Size> = [],
  absent: List<Text> = [],  // The filters that no row matches, which may be typing mistakes.
}

// Whether a group may be made of several of the cube's subtotals.
pub fn Question.has_parts(self) -> Bool {
  for depth, choice in @choices {
    if choice is :only(kept) and kept.has_several() and not @listed.has(depth) { return true }
  }

  false
}

pub type BadQuestion =
  | not_a_filter(Text)
  | unknown_category(name: Text, known: List<Text>)
  | repeated(Text)

pub BadQuestion is Shown {
  fn text(self) -> Text {
    match self {
      :not_a_filter(text) => "expected CATEGORY=VALUE, but got \"{text}\""
      :unknown_category(name, known) => "there's no category \"{name}\", only {known.join(", ")}"
      :repeated(name) => "the category \"{name}\" is named twice"
    }
  }
}

// Each filter is like "country=US". A category that's in neither list is added up.
pub fn ask(edit source: Cube, filters: [Text], split_by: [Text] = []) -> Question {
  var question = Question { choices: List.filled(source.levels.size, Choice.all) }
  for filter in filters {
    (name, some(value)) = filter.cut('=') else fail BadQuestion.not_a_filter(filter)
    depth = question.free_level(source, name)
    key = source.key_of(depth, value)
    if key is none { question.absent.push(filter) }
    question.choices[depth] = :only(KeySet.of(if key is some(it) { [it] } else { [] }))
  }

  for name in split_by {
    depth = question.free_level(source, name)
    question.choices[depth] = :split
    question.listed.push(depth)
  }

  question
}

// Returns the level of a category that the question hasn't named yet.
fn Question.free_level(self, source: Cube, name: Str) -> Size fails BadQuestion {
  depth = source.levels.find_where(level => level.category == name)
    else fail :unknown_category(name, source.levels.map(level => level.category).sorted())
  if @choices[depth] is not :all { fail :repeated(name) }
  depth
}
