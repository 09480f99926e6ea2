// Builds a Dwarf cube a level at a time, on all cores.
//
// There's a level of nodes for each category. A node has a cell for each value among its rows, in
// order of key. A cell leads to a node of the next level, or from the last level to a subtotal. A
// node with several cells also has a child for ALL. In a node with one, ALL covers the same rows,
// so it follows that cell.
//
// A level has exactly one node for each set of rows that a walk can reach. Its label (labels.stet)
// has ALL for just those categories above in which its rows differ. A node with no ALL is made from
// the facts, and any other by merging its parts: the nodes that split its rows by its last ALL. In
// a merge, each key leads to one of three kinds of child:
//
//   - If only one part has the key, the cell points to that part's child.
//   - If the rows still differ wherever the node has ALL, the child is *fresh*, and it's merged in
//     turn on the next level.
//   - Otherwise the child is *repeated*: an earlier cell's, whose label has fewer ALLs.
//
// Fresh children are numbered in the order of their cells, and the children for ALL come after
// them, in the order of their nodes. So the file only names the other children. It also follows
// that a level's nodes are in the order that `labels.find_all` searches, and that they come in
// *rounds*, by their last ALL. A round's parts are all in earlier rounds, so its nodes can be made
// side by side.
import parallel
import ./blocks { Packed }
import ./facts { Facts }
import ./frames
import ./labels { Layout }
import ./merging { Parts, Span }
import ./shelf { Shelf }
import ./stretches { Merges, Place, Stretch }

pub data TooLarge {}

pub TooLarge is Shown {
  fn text(self) -> Text { "a level of the cube has more cells than 32 bits can number" }
}

// Where a block belongs. The blocks of each kind come in order.
pub type Kind = cells(depth: Size) | fresh_subtotals | all_subtotals

// A span is sorted in the cache, a stretch is one core's job, and a wave is kept in memory at once.
// The first two are in cells, and the third in stretches.
pub data Sizes {
  span: Size = 4096,
  stretch: Size = 1 << 15,
  wave: Size = 32,
  block: frames.Count = frames.capacity,
  most_cells: u32 = u32.max_value(),  // On one level. Only tests ask for fewer.
}

// Passes each block of the cube to `emit`.
pub fn build<E>(
  layout: Layout,
  take source: Facts,
  sizes: Sizes,
  emit: nonblocking fn(Kind, Packed) fails E,
) fails TooLarge | E {
  var rounds = List<List<Merges>>()
  room = facts.room_for(source.size())
  for depth, field in layout.fields {
    is_last = depth + 1 == layout.fields.size
    var level = Level {
      place: Place { layout, depth, field, is_last },
      sizes,
      parts: Parts { starts: Shelf.new(u32(0), room), cells: Shelf.new(u64(0), room) },
      below: if is_last {
        replace(edit source, Facts.new(0, :two_words, 0))
      } else {
        Facts.new(layout.word_count, source.form, room)
      },
    }

    level.parts.starts.add_all([[u32(0)]])
    level.add_facts(source, has_more: depth > 0, emit)
    for number, edit round in rounds { level.add_round(round.take(), number + 1 < depth, emit) }
    for (kind, block) in level.unwritten { emit(kind, block) }
    rounds = take level.next_rounds
    rounds.push(take level.alls)
  }
}

type Level {
  place: Place,
  sizes: Sizes,
  parts: Parts,
  below: Facts,  // The fresh children so far. Only those on the last level have amounts.
  fresh_count: Size = 0,
  cell_count: Size = 0,  // With one for each child for ALL.
  // The next level's merges.
  next_rounds: List<List<Merges>> = [],
  alls: List<Merges> = [],
  unwritten: List<(Kind, Packed)> = [],
}

// In these two, `has_more` says whether another round follows, and so needs the nodes as parts.
fn Level.add_facts<E>(
  edit self,
  source: Facts,
  has_more: Bool,
  emit: nonblocking fn(Kind, Packed) fails E,
) fails TooLarge | E {
  var ranges = List<(Int, Int)>(), start = 0
  while start < @facts_in(source).size() {
    end = stretches.next_node_start(@place, @facts_in(source), start + @sizes.stretch)
    ranges.push((start, end))
    start = end
  }

  for wave in ranges.chunks(@sizes.wave) {
    var made = @make(wave, emit, (level, range) => {
      known = level.facts_in(source)
      var work = level.work(stretches.of_facts(level.place, known, range.0, range.1))
      if level.place.is_last {
        own = known.words().map(word => word[range.0..range.1])
        work.packed = level.pack_subtotals(:fresh_subtotals, own) + work.packed.take()
      }

      work
    })

    @add_wave(edit made, has_more)
  }
}

fn Level.facts_in(self, source: Facts) -> read Facts {
  from self, source

  if @place.is_last { @below } else { source }
}

fn Level.add_round<E>(
  edit self,
  take round: List<Merges>,
  has_more: Bool,
  emit: nonblocking fn(Kind, Packed) fails E,
) fails TooLarge | E {
  spans =
    parallel.filled_by(round.size, i => merging.spans_of(i, round[i], @parts, @place, @sizes.span))
  var next_round = List<Merges>()
  for wave in jobs_of(spans.flatten(), @sizes.stretch).chunks(@sizes.wave) {
    var made = @make(wave, emit, (level, job) => {
      level.work(merging.merge(job, round, level.parts, level.below, level.place))
    })

    @add_wave(edit made, has_more)
    if @place.is_last { continue }
    for edit work in made {
      next_round.push(replace(edit work.stretch.merges, Merges { labels: [] }))
    }
  }

  @next_rounds.push(next_round)
}

// Groups spans into jobs of about `size` cells.
fn jobs_of(spans: [Span], size: Size) -> List<List<Span>> {
  var jobs = List<List<Span>>(), cost = size
  for span in spans {
    if cost >= size {
      jobs.push([])
      cost = 0
    }

    jobs[jobs.size - 1].push(span)
    cost += span.cost
  }

  jobs
}

// A stretch, and its blocks so far.
type Work { stretch: Stretch, packed: List<(Kind, Packed)> = [] }

fn Level.work(self, take stretch: Stretch) -> Work {
  var packed = @pack_subtotals(:fresh_subtotals, stretch.fresh_amounts.map(word => word[..]))
  packed.append(@pack_subtotals(:all_subtotals, stretch.all_amounts.map(word => word[..])))
  Work { stretch, packed }
}

fn Level.pack_subtotals(self, kind: Kind, words: [[Int]]) -> List<(Kind, Packed)> {
  var packed = List<(Kind, Packed)>()
  for start in 0..words[0].size by @sizes.block {
    end = min(start + @sizes.block, words[0].size)
    (installs, cents) = @below.form.figures(words, start, end)
    packed.push((kind, blocks.pack_subtotals(installs, cents)))
  }

  packed
}

// Makes a wave's stretches, while one core emits the blocks of the wave before.
fn Level.make<J, E>(
  edit self,
  jobs: [J],
  emit: nonblocking fn(Kind, Packed) fails E,
  make: pure fn(Level, J) -> Work,
) -> List<Work> {
  earlier = @unwritten.take()
  (_, made) = parallel.both_complete(
    () => {
      for (kind, block) in earlier { emit(kind, block) }
    },
    () => parallel.map(jobs, job => make(self, job)),
  )

  made
}

fn Level.add_wave(edit self, edit made: [Work], has_more: Bool) fails TooLarge {
  var first_fresh = List<Int>()
  for work in made {
    first_fresh.push(@fresh_count)
    @fresh_count += work.stretch.fresh_count
    @cell_count += work.stretch.keys.size
  }

  if @cell_count > @sizes.most_cells { fail TooLarge {} }
  for i, edit word in @below.labels {
    word.add_all(made.map(work => work.stretch.merges.labels[i][..]))
  }

  known = @below.labels.map(word => word.items())
  made.parallel_each((k, edit work) => {
    work.stretch.link(@place, first_fresh[k], known, has_more)
    for block in work.stretch.pack(@sizes.block) { work.packed.push((:cells(@place.depth), block)) }
  })

  if has_more { @keep_as_parts(made) }
  for edit work in made {
    @cell_count += work.packed.sum(packed => packed.1.all_count)
    @unwritten.append(work.packed.take())
    if not @place.is_last {
      @alls.push(replace(edit work.stretch.alls, Merges { labels: [] }))
    }
  }

  if @cell_count > @sizes.most_cells { fail TooLarge {} }
}

fn Level.keep_as_parts(edit self, made: [Work]) {
  var first_cells: List<Int> = [@parts.cells.size]
  for k, work in made { first_cells.push(first_cells[k] + work.stretch.keys.size) }
  @parts.starts.add_parts(made.map(work => work.stretch.node_ends.size), (k, edit starts) => {
    (first, ends) = (u32(first_cells[k]), made[k].stretch.node_ends[..starts.size])
    for i, edit start in starts { start = first + ends[i] }
  })

  @parts.cells.add_parts(made.map(work => work.stretch.keys.size), (k, edit cells) => {
    (keys, children) = (made[k].stretch.keys[..cells.size], made[k].stretch.children[..cells.size])
    for i, edit cell in cells { cell = merging.cell_of(keys[i], children[i]) }
  })

  for i, edit word in @below.amounts {
    word.add_all(made.map(work => work.stretch.fresh_amounts[i][..]))
  }
}
