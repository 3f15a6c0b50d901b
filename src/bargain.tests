import ../share/clauses { Position, clauses_of }
import ../share/scoring { Minimum, Points }

// Settles a dispute that has one clause.
fn best_option(a: List<Points>, a_minimum: Minimum, b: List<Points>, b_minimum: Minimum) -> Int? {
  best = try best_package(
    clauses_of([a.size]),
    [],
    Sheet { points: [a], minimum: a_minimum },
    Sheet { points: [b], minimum: b_minimum },
  )
  best[0]
}

test "the greatest product wins, and not the greatest sum" {
  expect best_option([100, 50], 0, [10, 50], 0) == 1
}

test "gains count from the minimums" { expect best_option([100, 50], 48, [10, 50], 0) == 0 }

test "a total that equals the minimum is enough, and one point less isn't" {
  expect best_option([0, 40], 40, [90, 60], 60) == 1
  expect best_option([0, 40], 41, [90, 60], 60) is none
  expect best_option([0, 40], 40, [90, 60], 61) is none
}

test "a side that gains nothing doesn't cost the other its best package" {
  expect best_option([40, 40, 40], 40, [10, 90, 50], 0) == 1
  expect best_option([10, 90, 50], 0, [40, 40, 40], 40) == 1
}

test "an exact tie goes to the option that's listed first, whichever side that suits" {
  expect best_option([20, 30], 0, [30, 20], 0) == 0
  expect best_option([30, 20], 0, [20, 30], 0) == 0
}

// Small numbers make ties common.
type Few = Int where 0 <= it <= 4

// It counts through the five options, or the six packages, so a higher number rules out nothing.
type Mark = Int where 0 <= it <= 11

data SmallSheet { payment: [Few; 3], liability: [Few; 2], minimum: Few, ruled_out: [Mark; 3] }

fn SmallSheet.sheet(self) -> Sheet {
  Sheet {
    points: [@payment.map(n => Points(n)), @liability.map(n => Points(n))],
    minimum: @minimum,
    red_lines: [0, 1, 2, 3, 4]
      .filter(n => @ruled_out.has(n))
      .map(n => Position { clause: n / 3, option: n % 3 }),
  }
}

test "it matches a plain search, whichever side is named first" (
  a: SmallSheet,
  b: SmallSheet,
  clashes: [Mark; 3],
) {
  var conflicts = List<Conflict>()
  var expected: Package? = none, best = (-1, -1)
  for i in 0..3 {
    for j in 0..2 {
      if clashes.has(2 * i + j) {
        (first, second) = if i == 1 { (10 + j, i) } else { (i, 10 + j) }
        conflicts.push(Conflict { id: conflicts.size, first, second })
        continue
      }

      if (a.ruled_out[..] + b.ruled_out).any(n => n == i or n == 3 + j) { continue }
      x = a.payment[i] + a.liability[j] - a.minimum
      y = b.payment[i] + b.liability[j] - b.minimum
      if x >= 0 and y >= 0 and (x * y, x + y) > best {
        best = (x * y, x + y)
        expected = [i, j]
      }
    }
  }

  expect best_package(clauses_of([3, 2]), conflicts, a.sheet(), b.sheet()) == expected
  expect best_package(clauses_of([3, 2]), conflicts, b.sheet(), a.sheet()) == expected
}
