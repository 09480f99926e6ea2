// Writes a Dwarf in the format that cube.stet describes.
import ./column
import ./dwarf { Dwarf }
import ./pages
import ./rows { Category }
import ./texts

// Returns the contents of the file.
pub fn encode(categories: [Category], tree: Dwarf) -> List<u8> {
  require categories.size == tree.levels.size

  var words = List<u64>()
  texts.pack(edit words, categories.map(category => category.name))
  column.pack(edit words, tree.subtotals, subtotal => subtotal.installs)
  column.pack(edit words, tree.subtotals, subtotal => subtotal.spend.units)
  for depth, level in tree.levels {
    texts.pack(edit words, categories[depth].values)
    column.pack(edit words, level.starts, start => Int(start))
    column.pack(edit words, level.keys, key => Int(key))
    column.pack(edit words, level.children, child => Int(child))
  }

  pages.encode(words)
}
