// Decides the name that each of a category's values is listed under, given some regions.
must not panic

import ./pages { BadCube }
import ./regions { Regions }

// The names get keys of their own, which are in the order of the names, so that ties go by those.
pub type Naming {
  pub readonly names: List<Text>,
  keys: List<u32>,  // For each value, the position of its name.
}

// A region has the name of a value that's still listed as itself.
pub data AmbiguousName { name: Text }

// `values` are all that the category has in the cube, in order.
pub fn Naming.of(values: [Text], given: Regions) -> Naming fails AmbiguousName | BadCube {
  for _, name in given.region_of {
    if has(values, name) and not given.region_of.has(name) { fail AmbiguousName { name } }
  }

  listed = values.map(value => Text(given.region_of.get(value) else value))
  var names = listed.sorted()
  names.dedup()
  keys = listed.map(name => u32.of(position(names, name)) else fail BadCube.damaged)
  Naming { names, keys }
}

// Returns the key of the name that a value is listed under.
pub fn Naming.key_for(self, value_key: u32) -> u32 fails BadCube {
  @keys.get(value_key) else fail :damaged
}

// Returns the file's values that aren't among these, in the order of the file.
pub fn absent_from(values: [Text], given: Regions) -> List<Text> {
  given.region_of.keys().filter(value => not has(values, value))
}

fn has(sorted: [Text], text: Str) -> Bool {
  sorted.get(position(sorted, text)) is some(found) and found == text
}

fn position(sorted: [Text], text: Str) -> Int { sorted.partition_point(other => other < text) }
