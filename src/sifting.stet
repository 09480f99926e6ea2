// Offers a block's marked subtotals to a ranking. Those that are below the minimum or cost less
// than the bar can't be listed, and so are only counted, 64 at a time.
part proofs/sifting

import masks
import ./bits
import ./blocks { Figures }
import ./marks { Marks }
import ./ranking { Offer, Ranking, is_cheaper }
import ./totals { Money, Totals }

// A block's subtotals have the ids from `first` on.
spec fn offer_at(figures: Figures, first: u32, index: Int) -> Offer {
  Offer { id: first + index, installs: figures.installs_at(index), cents: figures.cents_at(index) }
}

// Whether it's one of the block's subtotals `start..end`.
spec fn is_among(offer: Offer, figures: Figures, first: u32, start: Int, end: Int) -> Bool {
  start <= offer.id - first < end and offer == offer_at(figures, first, offer.id - first)
}

// Whether it's one of the 64 from `start` on, and its bit is set.
spec fn is_chosen(offer: Offer, figures: Figures, first: u32, start: Int, chosen: u64) -> Bool {
  is_among(offer, figures, first, start, start + 64) and has_bit(chosen, offer.id - first - start)
}

// Fewer groups than this among 64 subtotals are quicker to offer one at a time.
const few_groups = 4

pub simd fn rank_block(figures: Figures, first: u32, marked: Marks, edit groups: Ranking) {
  // The ranking gets each marked subtotal just once, with its own figures, and nothing else.
  claim if succeeds {
    every offer: Offer {
      is_due = is_among(offer, figures, first, 0, figures.count) and marked.has(offer.id)
      groups.offers.count_of(offer) == (old groups.offers).count_of(offer) + Int(is_due)
    }
  }

  most_unranked = u32.of(groups.minimum - 1) else u32.max_value()
  var unranked = Unranked {}
  for word in 0..figures.count.ceil_div(64) {
    invariant every offer: Offer {
      is_due =
        is_among(offer, figures, first, 0, min(64 * word, figures.count)) and marked.has(offer.id)
      groups.offers.count_of(offer) + unranked.offers.count_of(offer)
        == (old groups.offers).count_of(offer) + Int(is_due)
    }

    rank_word(
      figures,
      first,
      64 * word,
      marked_in(figures, first, word, marked),
      most_unranked,
      edit unranked,
      edit groups,
    )
  }

  groups.count_unranked(unranked.count, unranked.sum(), unranked.offers)
}

inline fn marked_in(figures: Figures, first: u32, word: Int, marked: Marks) -> u64 {
  require 0 <= word < figures.count.ceil_div(64)

  claim every k in 0..64 {
    has_bit(result, k) == (64 * word + k < figures.count and marked.has(first + 64 * word + k))
  }

  marked.bits_from(first + 64 * word) & blocks.present(figures.count, word)
}

type Start = Int where 0 <= it <= 64 * (blocks.word_count - 1)

inline fn rank_word(
  figures: Figures,
  first: u32,
  start: Start,
  chosen: u64,
  most_unranked: u32,
  edit unranked: Unranked,
  edit groups: Ranking,
) {
  proved require unranked.count <= start
    and most_unranked == min(groups.minimum - 1, u32.max_value())
  proved require every offer in unranked.offers { offer.installs <= most_unranked }

  claim groups.minimum == old groups.minimum and unranked.count <= start + 64
  claim every offer in unranked.offers { offer.installs <= most_unranked }
  claim if succeeds {
    every offer: Offer {
      groups.offers.count_of(offer) + unranked.offers.count_of(offer)
        == (old groups.offers).count_of(offer)
          + (old unranked.offers).count_of(offer)
          + Int(is_chosen(offer, figures, first, start, chosen))
    }
  }

  var rest = chosen
  if chosen.count_ones() >= few_groups and not figures.is_wide() {
    rest = unranked.sift(figures, first, start, rest, most_unranked)
    rest = sift_cheaper(figures, first, start, rest, edit groups)
  }

  offer_each(figures, first, start, rest, edit groups)
}

// A block's groups that are below the minimum, added up in vector lanes.
type Unranked {
  count: Size = 0,
  installs: [Int; lanes] = [0; lanes],
  cents: [Int; lanes] = [0; lanes],  // With `cents_bias` added for each group.
  offers: ProofOnly<List<Offer>> = proof_only([]),
}
  claim @count == @offers.size
  claim lanes_hold(@installs, @offers.sum(offer => offer.installs))
  claim lanes_hold(@cents, @offers.sum(offer => offer.cents) + @count * Int(blocks.cents_bias))
  claim @installs.sum() <= @count << 32 and @cents.sum() <= @count << 32

inline fn Unranked.sum(self) -> Totals {
  claim result.installs == @offers.sum(offer => offer.installs)
  claim result.spend.units == @offers.sum(offer => offer.cents)

  spend = Money.units(@cents.sum() - @count * Int(blocks.cents_bias))
  Totals { installs: @installs.sum(), spend }
}

// Adds the chosen groups that have at most `most` installs, and returns the others.
inline fn Unranked.sift(
  edit self,
  figures: Figures,
  first: u32,
  start: Start,
  chosen: u64,
  most: u32,
) -> u64 {
  proved require not figures.is_wide() and @count <= start
  proved require every offer in @offers { offer.installs <= most }

  claim @count <= start + 64 and every offer in @offers { offer.installs <= most }
  claim every k in 0..64 { not has_bit(result, k) or figures.installs[start + k] > most }
  claim are_added(@offers, old @offers, figures, first, start, chosen, result)

  (installs, cents) = (figures.installs[start..start + 64], figures.cents[start..start + 64])
  (small, rest) = split(chosen, masks.bitmask_x64(k => installs[k] <= most))
  spec found = chosen_offers(figures, first, start, small, 64)
  proof chosen_are_counted(figures, first, start, small)
  proof chosen_add_up(figures, first, start, small, 64)
  if small != 0 {
    add_chosen(installs, small, edit @installs)
    add_chosen(cents, small, edit @cents)
    @count += small.count_ones()
    @offers = proof_only(@offers + found)
  }

  rest
}

// Whether the offers gained just the groups that are chosen and aren't among the rest.
spec fn are_added(
  after: [Offer],
  before: [Offer],
  figures: Figures,
  first: u32,
  start: Int,
  chosen: u64,
  rest: u64,
) -> Bool {
  every offer: Offer {
    after.count_of(offer) + Int(is_chosen(offer, figures, first, start, rest))
      == before.count_of(offer) + Int(is_chosen(offer, figures, first, start, chosen))
  }
}

// Returns the bits of `chosen` that are in `mask`, and the others.
inline fn split(chosen: u64, mask: u64) -> (u64, u64) {
  claim every k in 0..64 {
    has_bit(result.0, k) == (has_bit(chosen, k) and has_bit(mask, k))
      and has_bit(result.1, k) == (has_bit(chosen, k) and not has_bit(mask, k))
  }

  (chosen & mask, chosen & ~mask)
}

// Counts the chosen groups that cost less than the bar, and returns the others.
inline fn sift_cheaper(
  figures: Figures,
  first: u32,
  start: Start,
  chosen: u64,
  edit groups: Ranking,
) -> u64 {
  proved require not figures.is_wide()
  proved require every k in 0..64 {
    not has_bit(chosen, k) or figures.installs[start + k] >= groups.minimum
  }

  claim groups.minimum == old groups.minimum
  claim are_added(groups.offers, old groups.offers, figures, first, start, chosen, result)

  if chosen == 0 { return chosen }
  bar = groups.bar else return chosen
  (installs, cents) = (figures.installs[start..start + 64], figures.cents[start..start + 64])
  (cheaper, rest) = split(chosen, cheaper_than(bar, installs, cents))
  proof chosen_are_counted(figures, first, start, cheaper)
  prove every k in 0..64 {
    not has_bit(cheaper, k) or is_cheaper(offer_at(figures, first, start + k), bar)
  }

  groups.count_cheaper(
    cheaper.count_ones(),
    proof_only(chosen_offers(figures, first, start, cheaper, 64)),
  )
  rest
}

inline fn offer_each(
  figures: Figures,
  first: u32,
  start: Start,
  chosen: u64,
  edit groups: Ranking,
) {
  claim groups.minimum == old groups.minimum
  claim if succeeds {
    are_added(groups.offers, old groups.offers, figures, first, start, chosen, 0)
  }

  for k in bits.ones(chosen) {
    invariant groups.minimum == old groups.minimum
    invariant are_added(groups.offers, old groups.offers, figures, first, start, chosen, _rest.rest)

    groups.offer(u32(first + start + k), figures.get(start + k))
  }
}

const lanes = 8
const lane_bits: [u64; lanes] = [1, 2, 4, 8, 16, 32, 64, 128]

// The sum of those of the first `count` numbers whose bits are set.
spec fn chosen_sum(numbers: [u32], chosen: u64, count: Int) -> Int {
  require count <= numbers.size

  claim 0 <= result <= max(count, 0) * (1 << 32)

  if count <= 0 { return 0 }
  chosen_sum(numbers, chosen, count - 1)
    + if has_bit(chosen, count - 1) { Int(numbers[count - 1]) } else { 0 }
}

spec fn lanes_hold(sums: [Int; lanes], total: Int) -> Bool {
  sums.sum() == total and every sum in sums { sum >= 0 }
}

// A block has too few numbers for these sums to wrap.
inline fn add_chosen(numbers: [u32], chosen: u64, edit sums: [Int; lanes]) {
  require numbers.size == 64
  proved require lanes_hold(sums, sums.sum()) and sums.sum() <= 1 << 50

  claim lanes_hold(sums, (old sums).sum() + chosen_sum(numbers, chosen, 64))

  for row in 0..64 / lanes {
    invariant lanes_hold(sums, (old sums).sum() + chosen_sum(numbers, chosen, lanes * row))

    add_row(numbers, chosen, row, edit sums)
  }
}

inline fn add_row(numbers: [u32], chosen: u64, row: Int, edit sums: [Int; lanes]) {
  require numbers.size == 64, 0 <= row < 64 / lanes
  proved require every sum in sums { 0 <= sum <= 1 << 60 }

  claim lanes_hold(
    sums,
    (old sums).sum()
      + chosen_sum(numbers, chosen, lanes * row + lanes)
      - chosen_sum(numbers, chosen, lanes * row),
  )

  own = chosen >> (lanes * row)
  prove every k in 0..8 {
    (own & lane_bits[k] != 0) == has_bit(chosen, lanes * row + k)
  }

  var wide = [0; lanes]
  for k in 0..lanes { wide[k] = numbers[lanes * row + k] }
  for k in 0..lanes {
    sums[k] +%= if own & lane_bits[k] != 0 { wide[k] } else { 0 }
  }

  proof lanes_add_up(old sums, sums, numbers, chosen, lanes * row)
}

// This is `costs_more_than` for 64 groups. It finds none unless the products fit in 64 bits.
inline fn cheaper_than(bar: Totals, installs: [u32], cents: [u32]) -> u64 {
  require installs.size == 64, cents.size == 64

  claim every k in 0..64 {
    own_cents = Int(cents[k]) - Int(blocks.cents_bias)
    has_bit(result, k)
      == (bar.installs < 1 << 31
        and -(1 << 31) <= bar.spend.units < 1 << 31
        and bar.spend.units * installs[k] > own_cents * bar.installs)
  }

  bar_installs = i32.of(bar.installs) else return 0
  bar_cents = i32.of(bar.spend.units) else return 0
  masks.bitmask_x64(k => {
    Int(bar_cents) * installs[k] > (Int(cents[k]) - Int(blocks.cents_bias)) * bar_installs
  })
}
