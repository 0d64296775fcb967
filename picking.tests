// Each number stands for a rival, and its bits say which of the four bundles rule it out.
type Against = Int where 1 <= it <= 15
type SmallCost = Int where 0 <= it <= 4

test "the best buy rules out the most rivals for its cost" (
  costs: [SmallCost; 4],
  first: Against,
  rest: List<Against>,
) {
  positions: List<Size> = [0, 1, 2, 3]
  sample = (rest + [first]).map(bits => positions.filter(at => (bits >> at) & 1 == 1))
  hits = positions.map(at => sample.count(against => against.has(at)))

  // Free bundles come first. Every other cost divides 12, so its ratio is a whole number.
  expected = positions.filter(at => hits[at] > 0).min_by(at => {
    (costs[at] != 0, if costs[at] == 0 { 0 } else { -12 * hits[at] / costs[at] }, -hits[at], at)
  })

  bundles = costs.map(cost => Bundle { members: [], cost })
  expect best_buy(bundles, count_hits(bundles.size, sample)) == expected
}
