// Why counting and adding up by a word's bits accounts for just the groups that they stand for.
part of sifting

proof fn lanes_add_up(before: [Int], after: [Int], numbers: [u32], chosen: u64, first: Int) {
  require before.size == after.size, 0 <= first <= numbers.size - after.size
  require every k, sum in after {
    sum == before[k] + if has_bit(chosen, first + k) { Int(numbers[first + k]) } else { 0 }
  }

  claim after.sum() - before.sum()
    == chosen_sum(numbers, chosen, first + after.size) - chosen_sum(numbers, chosen, first)

  if after.size > 0 {
    lanes_add_up(before[..after.size - 1], after[..after.size - 1], numbers, chosen, first)
  }
}

// Those of the `count` subtotals from `start` on whose bits are set.
spec fn chosen_offers(
  figures: Figures,
  first: u32,
  start: Int,
  chosen: u64,
  count: Int,
) -> [Offer] {
  opaque
  if count <= 0 { return [] }
  earlier = chosen_offers(figures, first, start, chosen, count - 1)
  if has_bit(chosen, count - 1) {
    earlier + [offer_at(figures, first, start + count - 1)]
  } else {
    earlier
  }
}

proof fn chosen_are_counted(figures: Figures, first: u32, start: Int, chosen: u64) {
  spec found = chosen_offers(figures, first, start, chosen, 64)

  claim found.size == chosen.count_ones()
  claim every offer in found { is_chosen(offer, figures, first, start, chosen) }
  claim every offer: Offer {
    found.count_of(offer) == Int(is_chosen(offer, figures, first, start, chosen))
  } by {
    each_is_chosen_once(figures, first, start, chosen, 64, offer)
  }

  bits_are_counted(figures, first, start, chosen, 64)
  only_chosen_are_found(figures, first, start, chosen, 64)
}

proof fn only_chosen_are_found(figures: Figures, first: u32, start: Int, chosen: u64, count: Int) {
  claim every offer in chosen_offers(figures, first, start, chosen, count) {
    is_chosen(offer, figures, first, start, chosen)
  }

  if count > 0 {
    only_chosen_are_found(figures, first, start, chosen, count - 1)
  }
}

proof fn each_is_chosen_once(
  figures: Figures,
  first: u32,
  start: Int,
  chosen: u64,
  count: Int,
  offer: Offer,
) {
  claim chosen_offers(figures, first, start, chosen, count).count_of(offer)
    == Int(is_chosen(offer, figures, first, start, chosen) and offer.id < first + start + count)

  if count > 0 {
    each_is_chosen_once(figures, first, start, chosen, count - 1, offer)
  }
}

proof fn bits_are_counted(figures: Figures, first: u32, start: Int, chosen: u64, count: Int) {
  require 0 <= count <= 64

  claim chosen_offers(figures, first, start, chosen, count).size
    == chosen.count_ones() - ones_from(chosen, count)

  if count > 0 {
    bits_are_counted(figures, first, start, chosen, count - 1)
    one_more_bit(chosen, count - 1)
  }
}

spec fn ones_from(word: u64, at: Int) -> Int {
  if 0 <= at < 64 { (word >> at).count_ones() } else { 0 }
}

proof fn one_more_bit(word: u64, at: Int) {
  require 0 <= at < 64

  claim ones_from(word, at) == ones_from(word, at + 1) + Int(has_bit(word, at))
}

proof fn chosen_add_up(figures: Figures, first: u32, start: Start, chosen: u64, count: Int) {
  spec found = chosen_offers(figures, first, start, chosen, count)
  spec installs = chosen_sum(figures.installs[start..start + 64], chosen, count)
  spec cents = chosen_sum(figures.cents[start..start + 64], chosen, count)

  require not figures.is_wide(), 0 <= count <= 64

  claim installs == found.sum(offer => offer.installs)
  claim cents == found.sum(offer => offer.cents) + found.size * Int(blocks.cents_bias)
  claim installs <= found.size << 32 and cents <= found.size << 32

  if count > 0 { chosen_add_up(figures, first, start, chosen, count - 1) }
}
