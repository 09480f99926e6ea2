// The names of categories, as they're given on the command line.
import ./rows

pub const usual = "country,campaign,device,week"

pub type BadCategory = repeated(Text) | is_a_figure(Text) | unusable(Text)

pub BadCategory is Shown {
  fn text(self) -> Text {
    match self {
      :repeated(name) => "the category \"{name}\" is named twice"
      :is_a_figure(name) => "\"{name}\" is added up, so it can't be a category"
      :unusable(name) => "\"{name}\" can't be a category, since it's empty or has an ="
    }
  }
}

// Reads a list such as "week,country".
pub fn parse(list: Str) -> List<Text> fails BadCategory {
  var names = Set<Text>()
  for name in list.split(',') {
    if name.is_empty() or name.has('=') { fail :unusable(name) }
    if name == rows.installs_column or name == rows.spend_column { fail :is_a_figure(name) }
    if names.has(name) { fail :repeated(name) }
    names.add(name)
  }

  names.keys()
}

test "a list keeps its order" { expect parse("week,ad set") == ["week", "ad set"] }

test "a name that couldn't be asked about is refused" {
  expect parse(each("", "week,", "a=b")) fails :unusable(_)
  expect parse("week,spend") fails :is_a_figure("spend")
  expect parse("week,country,week") fails :repeated("week")
}
