// Turns what the user asks, by the names of categories, into a choice for each level of a cube.
import system
import ./cube { Cube }
import ./descent { Choice }
import ./key_set { KeySet }
import ./naming { AmbiguousName, Naming }
import ./pages { BadCube }
import ./ranking
import ./regions { Regions }
import ./selection { Selection }

pub data Question {
  choices: List<Choice>,
  // The levels that make the groups, in the order that the user named them.
  listed: List<Size> = [],
  // If a category is listed by region, its position in `listed`, and the names for its values.
  by_region: (Size, Naming)? = none,
  // Lines for standard error, such as warnings of what may be typing mistakes.
  notes: List<Text> = [],
}

// Whether a group may be made of several of the cube's subtotals.
pub fn Question.has_parts(self) -> Bool {
  if @by_region is not none { return true }
  for depth, choice in @choices {
    if choice is :only(kept) and kept.has_several() and not @listed.has(depth) { return true }
  }

  false
}

// How many keys the groups may have in one of the listed categories.
pub fn Question.key_count(self, source: Cube, column: Int) -> Size {
  if @by_region is some((own, naming)) and own == column { return naming.names.size }
  source.levels[@listed[column]].value_count()
}

// The value or the region that such a key stands for.
pub fn Question.text_of(self, edit source: Cube, column: Int, key: u32) -> Text {
  if @by_region is some((own, naming)) and own == column { return naming.names[key] }
  source.value_of(@listed[column], key)
}

pub type BadQuestion =
  | not_a_filter(Text)
  | unknown_category(name: Text, known: List<Text>)
  | unknown_word(Text)
  | bad_count(name: Text)
  | repeated(name: Text)
  | backward(from: Text, to: Text)
  | not_listed(category: Text)
  | ambiguous_region(category: Text, name: Text)

pub BadQuestion is Shown {
  fn text(self) -> Text {
    match self {
      :not_a_filter(text) => "expected CATEGORY=VALUE, but got \"{text}\""
      :unknown_category(name, known) => "there's no category \"{name}\", only {known.join(", ")}"
      :unknown_word(name) => "there's no filter \"{name}\", only :not, :from, :to and :last"
      :bad_count(name) => "{name} has to be an integer that's at least 1 and fits in 64 bits"
      :repeated(name) => "{name} was given twice"
      :backward(from, to) => "{from} is later than {to}"
      :not_listed(category) => "--regions is for \"{category}\", which isn't in --by"
      :ambiguous_region(category, name) =>
        "the region \"{name}\" couldn't be told from {category}={name}, which is in no region"
    }
  }
}

// Each filter is like "country=US" or "country:not=US". A category that's in neither list is added
// up. `split_by` has no name twice.
pub fn ask(edit source: Cube, filters: [Text], split_by: [Text] = []) -> Question {
  var question = Question { choices: List.filled(source.levels.size, Choice.all) }
  var selections = Map<Size, Selection>(), absent = Set<Text>()
  for filter in read_filters(source, filters) {
    value_count = u32.of(source.levels[filter.depth].value_count()) else fail BadCube.damaged
    edit own = selections.get_or_insert(filter.depth, Selection { end: value_count })
    if not apply(filter, edit source, edit own) {
      absent.add("{source.levels[filter.depth].category}={filter.value}")
    }
  }

  question.notes = absent.map(value => "no row has {value}")
  for depth, own in selections { question.keep(edit source, depth, own) }
  for name in split_by {
    depth = depth_of(source, name) else fail unknown_category(source, name)
    if question.choices[depth] is :all { question.choices[depth] = :split }
    question.listed.push(depth)
  }

  question
}

// Lists a category's regions in place of their values. The filters still go by the values.
pub fn Question.list_by_region(edit self, edit source: Cube, given: Regions) {
  category = given.category[..]
  column = @listed.find_where(depth => source.levels[depth].category == category)
    else fail BadQuestion.not_listed(category)
  depth = @listed[column]
  values = List.filled_by(source.levels[depth].value_count(), key => source.value_of(depth, key))
  names = Naming.of(values, given) catch AmbiguousName(e) {
    fail BadQuestion.ambiguous_region(category, e.name)
  }

  @by_region = (column, names)
  absent = naming.absent_from(values, given)
  if absent.first() is some(first) {
    count = absent.size.with_commas()
    @notes.push("no row has {count} of the values in --regions, starting with {category}={first}")
  }
}

// The name and the value are what's before and after the first =.
data Filter { name: Text, value: Text, depth: Size, kind: Kind }
type Kind = plain | exception | from | to | last

// The value as it was typed, since a bound needn't be UTF-8.
fn Filter.bound(self) -> List<u8> { system.raw_name_bytes(@value) }

table kind_of(word: Str) -> Kind? {
  "not"  => :exception
  "from" => :from
  "to"   => :to
  "last" => :last
  else   => none
}

// Refuses filters that make no sense, alone or together.
fn read_filters(source: Cube, texts: [Text]) -> List<Filter> fails BadQuestion {
  filters = texts.map(text => read_filter(source, text))
  limits = filters.filter(filter => filter.kind is not :plain | :exception)
  for a in limits {
    if limits.count(b => b.name == a.name) > 1 { fail :repeated(a.name) }
    for b in limits {
      if a.depth == b.depth and a.kind is :from and b.kind is :to and a.bound() > b.bound() {
        fail :backward("{a.name}={a.value}", "{b.name}={b.value}")
      }
    }
  }

  filters
}

fn read_filter(source: Cube, text: Str) -> Filter fails BadQuestion {
  (name, some(value)) = text.cut('=') else fail :not_a_filter(text)
  if depth_of(source, name) is some(depth) { return Filter { name, value, depth, kind: :plain } }

  (category, some(word)) = name.cut_last(':') else fail unknown_category(source, name)
  depth = depth_of(source, category) else fail unknown_category(source, name)
  Filter { name, value, depth, kind: kind_of(word) else fail :unknown_word(name) }
}

fn depth_of(source: Cube, name: Str) -> Size? {
  Size(try source.levels.find_where(level => level.category == name))
}

fn unknown_category(source: Cube, name: Str) -> BadQuestion {
  :unknown_category(name, source.levels.map(level => level.category).sorted())
}

// Returns false if the filter names a value that no row has.
fn apply(filter: Filter, edit source: Cube, edit own: Selection) -> Bool {
  match filter.kind {
    :plain => {
      if own.named is none { own.named = Set() }
      key = source.key_of(filter.depth, filter.value) else return false
      if edit own.named is some(keys) { keys.add(key) }
    }
    :exception => own.excepted.add(source.key_of(filter.depth, filter.value) else return false)
    :from => own.start = source.first_key(filter.depth, value => value.bytes < filter.bound())
    :to => own.end = source.first_key(filter.depth, value => value.bytes <= filter.bound())
    :last => own.last = count_of(filter.value) else fail BadQuestion.bad_count(filter.name)
  }

  true
}

fn count_of(text: Str) -> ranking.Top? { ranking.Top.of(try text.to_int()) }

fn Question.keep(edit self, edit source: Cube, depth: Size, own: Selection) {
  (keys, category) = (own.kept_keys(), source.levels[depth].category)

  // If every value is kept, ALL already has their sum.
  if keys.size < source.levels[depth].value_count() { @choices[depth] = :only(KeySet.of(keys)) }

  // If no row has any of the plain values, their own warnings have said why.
  if keys.is_empty() and own.named?.is_empty() != true {
    @notes.push("the filters on {category} keep no value")
  }

  if own.last is some(count) and not keys.is_empty() {
    (first, last) = (source.value_of(depth, keys[keys.size - 1]), source.value_of(depth, keys[0]))
    kept = keys.size.with_noun("value", "values")
    @notes.push("{category}:last={count} keeps {kept}, from {first} to {last}")
  }
}
