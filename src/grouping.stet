// Adds up the parts of a drill-down's groups.
//
// The cube has a subtotal for one value of a category and for all of them, but not for some. So if
// a category keeps several values and isn't listed, a group has a part for each. A region has one
// for each of its values.
must not panic

import ./pages { BadCube }
import ./totals { Totals }

// A group's name is its key in each listed category.
pub type Groups { pub readonly by_name: Map<List<u32>, Totals> }

pub fn Groups.new() -> Groups { Groups { by_name: Map() } }

pub fn Groups.add(edit self, name: [u32], part: Totals) fails BadCube {
  // The part counts once in its own group, and in no other.
  spec before = (old @by_name).get(name) else Totals {}
  claim if succeeds {
    @by_name.get(name) is some(after)
      and after.installs == before.installs + part.installs
      and after.spend.units == before.spend.units + part.spend.units
  }

  claim every other: List<u32> {
    other == name or @by_name.get(other) == (old @by_name).get(other)
  }

  claim succeeds == (before.plus(part) is not none)

  edit sum = @by_name.get_or_insert(name, Totals {})

  // A build refuses rows whose sums could overflow.
  sum = sum.plus(part) else fail :damaged
}
