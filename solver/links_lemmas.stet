// Why the essential links are enough, and how `essential` keeps sets of nodes as bits.
part of links

pub proof fn essential_is_enough(kept: [List<Size>], after: [List<Size>], times: Timetable) {
  require are_ordered(after), are_essential(kept, after), times.keeps(kept)
  claim times.keeps(after)

  prove every node in 0..after.size {
    every need in after[node] { times.at(need).end <= times.at(node).start }
  } by {
    ancestor_ends_first(kept, after, times, need, node)
  }
}

proof fn ancestor_ends_first(
  kept: [List<Size>],
  after: [List<Size>],
  times: Timetable,
  earlier: Int,
  node: Int,
) {
  require are_ordered(after),
    are_essential(kept, after),
    times.keeps(kept),
    is_ancestor(after, earlier, node)
  claim times.at(earlier).end <= times.at(node).start
  decreases node - earlier

  if after[node].first_where(need => is_ancestor(after, earlier, need)) is some(between) {
    ancestor_ends_first(kept, after, times, earlier, between)
    ancestor_ends_first(kept, after, times, between, node)
  }
}

spec fn has_ancestor_bits(bits: u64, after: [List<Size>], node: Int, first: Int) -> Bool {
  every other in first..first + 64 {
    has_bit(bits, other - first) == is_ancestor(after, other, node)
  }
}

proof fn lowest_bit(bits: u64) {
  require bits != 0
  claim has_bit(bits, bits.trailing_zeros())
  claim every bit in 0..64 {
    if has_bit(bits, bit) { bit >= bits.trailing_zeros() }
  }

  claim every bit in 0..64 {
    has_bit(bits & (bits - 1), bit) == (has_bit(bits, bit) and bit != bits.trailing_zeros())
  }
}
