// Chooses the package to propose. This is Nash's bargaining solution.
import ../share/clauses { Clause, Package }
import ../share/conflicts { Conflict, is_possible, possible_packages }
import ../share/scoring { Sheet }

// Returns none if there's no deal.
pub fn best_package(clauses: [Clause], conflicts: [Conflict], a: Sheet, b: Sheet) -> Package? {
  // A total counts a missing number as 0, so a sheet for other clauses would get a wrong result.
  require a.fits(clauses) and b.fits(clauses)

  // A proposal is a possible package, crosses no red line, and meets both minimums.
  claim if result is some(best) {
    is_considered(best, clauses, conflicts, a, b)
      and a.total(best) >= a.minimum
      and b.total(best) >= b.minimum
  }

  // Nobody is offered an option that they marked "Never".
  claim every line in a.red_lines + b.red_lines {
    if result is some(best) { best.get(line.clause) != line.option }
  }

  // If any of those meets both minimums there's a proposal, and none has a greater product of
  // gains.
  claim every other: Package {
    if is_considered(other, clauses, conflicts, a, b)
        and a.total(other) >= a.minimum
        and b.total(other) >= b.minimum {
      result is some(best) and product_of_gains(a, b, other) <= product_of_gains(a, b, best)
    }
  }

  // Of those that tie for the greatest product, none has a greater sum.
  claim every other: Package {
    if is_considered(other, clauses, conflicts, a, b)
        and a.total(other) >= a.minimum
        and b.total(other) >= b.minimum
        and result is some(best)
        and product_of_gains(a, b, other) == product_of_gains(a, b, best) {
      a.total(other) + b.total(other) <= a.total(best) + b.total(best)
    }
  }

  // Nothing is wasted: none that's considered is better for one side and as good for the other.
  claim every other: Package {
    if is_considered(other, clauses, conflicts, a, b) and result is some(best) {
      not (a.total(other) > a.total(best) and b.total(other) >= b.total(best))
        and not (b.total(other) > b.total(best) and a.total(other) >= a.total(best))
    }
  }

  var packages = possible_packages(clauses, conflicts)
  packages.retain(package => a.allows(package) and b.allows(package))
  packages[try position_of_best(packages.map(package => gains(a, b, package)))]
}

pub spec fn is_considered(
  package: [Int],
  clauses: [Clause],
  conflicts: [Conflict],
  a: Sheet,
  b: Sheet,
) -> Bool {
  is_possible(clauses, conflicts, package) and a.allows(package) and b.allows(package)
}

pub spec fn product_of_gains(a: Sheet, b: Sheet, package: [Int]) -> Int {
  (a.total(package) - a.minimum) * (b.total(package) - b.minimum)
}

// How far a package is above each side's minimum.
data Gains { a: i32, b: i32 }

fn gains(a: Sheet, b: Sheet, package: [Int]) -> Gains {
  claim a.minimum + result.a == a.total(package) and b.minimum + result.b == b.total(package)
  claim result.product() == product_of_gains(a, b, package)

  Gains { a: i32(a.total(package) - a.minimum), b: i32(b.total(package) - b.minimum) }
}

fn Gains.suit_both(self) -> Bool { @a >= 0 and @b >= 0 }

fn Gains.product(self) -> Int {
  claim result == @a * @b

  Int(@a) * @b
}

// The sum settles ties. It matters most when one side can only just reach its minimum, since every
// product is then 0, however well the other side does.
fn Gains.beat(self, other: Gains) -> Bool {
  (@product(), Int(@a) + @b) > (other.product(), Int(other.a) + other.b)
}

spec fn Gains.dominate(self, other: Gains) -> Bool {
  @a >= other.a and @b >= other.b and (@a > other.a or @b > other.b)
}

// Of those that suit both sides, this finds the first that no other beats.
fn position_of_best(choices: [Gains]) -> Int? {
  claim if result is some(found) { 0 <= found < choices.size and choices[found].suit_both() }
  claim every other in choices {
    if other.suit_both() { result is some(found) and not other.beat(choices[found]) }
  }

  claim every other in choices {
    if result is some(found) { not other.dominate(choices[found]) }
  }

  var best: Int? = none
  for i, choice in choices {
    invariant if best is some(found) { 0 <= found < i and choices[found].suit_both() }
    invariant every j in 0..i {
      if choices[j].suit_both() { best is some(found) and not choices[j].beat(choices[found]) }
    }

    if not choice.suit_both() { continue }
    if best is some(leader) and not choice.beat(choices[leader]) { continue }
    best = i
  }

  best
}
