// Decides the name that each of a category's values is listed under, given some regions.
must not panic

import ./pages { BadCube }
import ./regions { Regions }

// The names get keys of their own, which are in the order of the names, so that ties go by those.
pub type Naming {
  pub readonly names: List<Text>,
  pub readonly keys: List<u32>,  // For each value, the position of its name.
}
  claim rise(@names)
  claim every key in @keys { key < @names.size }

spec fn rise(texts: [Text]) -> Bool { texts.strictly_sorted((a, b) => a < b) }

// A region has the name of a value that's still listed as itself.
pub data AmbiguousName { name: Text }

// `values` are all that the category has in the cube, in order.
pub fn Naming.of(values: [Text], given: Regions) -> Naming fails AmbiguousName | BadCube {
  // A value is listed under its region's name, or else as itself.
  claim if succeeds {
    result.keys.size == values.size and every i, value in values {
      result.names[result.keys[i]] == (given.region_of.get(value) else value)
    }
  }

  // For values that a build could have written, it fails just when a name would be ambiguous.
  claim if rise(values) and values.size <= u32.max_value() {
    fails == any _, name in given.region_of { values.has(name) and not given.region_of.has(name) }
  }

  // Two values are added together just when the file puts both in the same region.
  claim if succeeds and rise(values) {
    every i in 0..values.size, j in 0..i {
      region = given.region_of.get(values[i])
      (result.keys[i] == result.keys[j])
        == (region is not none and region == given.region_of.get(values[j]))
    }
  }

  for _, name in given.region_of {
    if has(values, name) and not given.region_of.has(name) { fail AmbiguousName { name } }
  }

  Naming.numbering(values.map(value => Text(given.region_of.get(value) else value)))
}

// `listed` has a name for each value.
fn Naming.numbering(listed: [Text]) -> Naming fails BadCube {
  claim succeeds or listed.size > u32.max_value()
  claim if succeeds {
    result.keys.size == listed.size
      and every i, name in listed { result.names[result.keys[i]] == name }
  }

  var names = listed.sorted()
  names.dedup()
  prove rise(names)
  keys = listed.map(name => u32.of(position(names, name)) else fail BadCube.damaged)
  Naming { names, keys }
}

// Returns the key of the name that a value is listed under.
pub fn Naming.key_for(self, value_key: u32) -> u32 fails BadCube {
  @keys.get(value_key) else fail :damaged
}

// Returns the file's values that aren't among these, in the order of the file.
pub fn absent_from(values: [Text], given: Regions) -> List<Text> {
  given.region_of.keys().filter(value => not has(values, value))
}

fn has(sorted: [Text], text: Str) -> Bool {
  claim if rise(sorted) { result == sorted.has(text) }

  sorted.get(position(sorted, text)) is some(found) and found == text
}

fn position(sorted: [Text], text: Str) -> Int {
  claim 0 <= result <= sorted.size
  claim if rise(sorted) and sorted.has(text) { result < sorted.size and sorted[result] == text }

  sorted.partition_point(other => other < text)
}
