// Builds a cube, and writes it in the format that cube.stet describes.
import ./blocks { Packed }
import ./builder
import ./directory { Entry }
import ./pages
import ./rows { Rows }
import ./texts

pub data Summary { row_count: Size, node_count: Int, subtotal_count: Int, file_size: Int }

// Passes the contents of the file to `add`, a piece at a time.
pub fn write<E>(
  take source: Rows,
  sizes: builder.Sizes,
  add: nonblocking fn([u8]) fails E,
) -> Summary fails builder.TooLarge | E {
  (row_count, categories, layout) = (source.count, copy source.categories, copy source.layout)
  var levels = List.filled(categories.size, Listing {}), fresh = Listing {}, alls = Listing {}
  var offset: Size = pages.blocks_magic.size
  add(pages.blocks_magic)
  builder.build(layout, source.into_facts(), sizes, (kind, block) => {
    edit listing = match kind {
      :cells(depth) => levels[depth]
      :fresh_subtotals => fresh
      :all_subtotals => alls
    }

    listing.add(offset, block)
    add(block.bytes)
    offset += block.bytes.size
  })

  var words = List<u64>()
  texts.pack(edit words, categories.map(category => category.name))
  for category in categories { texts.pack(edit words, category.values) }
  for level in levels {
    directory.pack(edit words, u32(level.node_count), u32(level.fresh_count), level.entries)
  }

  shift = u32(fresh.node_count)
  subtotal_count = fresh.node_count + alls.node_count
  entries = fresh.entries + alls.entries.map(entry => {
    Entry { ..entry, first_node: entry.first_node + shift, last_node: entry.last_node + shift }
  })

  directory.pack(edit words, u32(subtotal_count), 0, entries)
  index = pages.encode(words)
  add(index)
  add(u64(offset).le_bytes())
  Summary {
    row_count,
    node_count: levels.sum(level => level.node_count),
    subtotal_count,
    file_size: offset + index.size + 8,
  }
}

// A directory that's being written.
type Listing {
  entries: List<Entry> = [],
  node_count: Int = 0,
  fresh_count: Int = 0,
  all_count: Int = 0,
}

fn Listing.add(edit self, offset: Size, block: Packed) {
  @entries.push(Entry {
    offset,
    body_checksum: block.body_checksum,
    keys_checksum: block.keys_checksum,
    body_size: u32(block.body_size),
    keys_size: u32(block.bytes.size - block.body_size),
    first_node: u32(@node_count),
    last_node: u32(@node_count + block.node_count - Int(block.ends_node)),
    first_fresh: u32(@fresh_count),
    first_all: u32(@all_count),
    least_key: block.least_key,
    most_key: block.most_key,
  })

  @node_count += block.node_count
  @fresh_count += block.fresh_count
  @all_count += block.all_count
}
