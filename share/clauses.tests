// Returns clauses that have these numbers of options.
pub fn clauses_of(option_counts: [Int]) -> List<Clause> {
  List.filled_by(option_counts.size, i => Clause {
    id: i,
    title: "Clause {i}",
    options: List.filled_by(option_counts[i], j => Option {
      id: 10 * i + j,
      wording: "Option {j}",
    }),
  })
}

test "packages come in the mediator's order" {
  expect all_packages(clauses_of([2, 3])) == [[0, 0], [0, 1], [0, 2], [1, 0], [1, 1], [1, 2]]
}

test "the largest dispute has 3,125 packages, all different" {
  packages = all_packages(clauses_of([5, 5, 5, 5, 5]))
  expect packages.size == 3_125 and Set.of(packages).size == 3_125
}
