import random

expect essential([[], [0, 0], [1, 0]]) == [[], [0], [1]]
expect followers([[], [0], [0, 1]]) == [[1, 2], [2], []]

test "a link is kept exactly if no longer route replaces it" (seed: u16) {
  var rng = random.new(seed), after = Links(), ancestors = List<Set<Size>>()
  for node in 0..rng.below(150) {
    var needs = List<Size>(), indirect = Set<Size>()
    for _ in 0..min(node, rng.below(4)) { needs.push(rng.below(node)) }
    for need in needs { indirect.add_all(ancestors[need]) }
    ancestors.push(indirect.union(Set.of(needs)))
    after.push(needs)
  }

  for node, kept in essential(after) {
    needs = after[node]
    expected = needs.filter(need => not needs.any(other => ancestors[other].has(need)))
    expect kept == Set.of(expected).keys().sorted()
  }
}
