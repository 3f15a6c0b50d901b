// What packages are worth to one side.
import ./clauses { Clause, Package, Position }

pub const max_points = 100

pub type Points = Int where 0 <= it <= max_points, "Give from 0 to 100 points."

pub type Minimum = Int
  where 0 <= it <= clauses.max_clauses * max_points, "Enter a total from 0 to 500."

// A lawyer's secret. It has a row of points for each clause, with a number for each option.
// `red_lines` are the options that they've marked "Never".
pub data Sheet { points: List<List<Points>>, minimum: Minimum, red_lines: List<Position> = [] }

pub fn Sheet.blank(scored: [Clause]) -> Sheet {
  Sheet { points: scored.map(clause => List.filled(clause.options.size, Points(0))), minimum: 0 }
}

// Whether it has a number for each option of these clauses and no others, and each red line is on a
// different one of those options.
pub fn Sheet.fits(self, scored: [Clause]) -> Bool {
  claim result
    == (@points.size == scored.size
      and (every i in 0..scored.size { @points[i].size == scored[i].options.size })
      and every i in 0..@red_lines.size {
        @red_lines[i].is_in(scored) and not @red_lines[..i].has(@red_lines[i])
      })

  for i, line in @red_lines {
    if not line.is_in(scored) or @red_lines[..i].has(line) { return false }
  }

  @points.map(row => row.size) == scored.map(clause => clause.options.size)
}

// The sum of the points for the options that a package picks.
pub fn Sheet.total(self, package: [Int]) -> Int {
  claim result == range_list(0, package.size).sum(i => @points_for(i, package[i]))

  var total = 0
  for clause, option in package { total += @points_for(clause, option) }
  total
}

// An option that the sheet doesn't have is worth nothing.
pub fn Sheet.points_for(self, clause: Int, option: Int) -> Points {
  claim if 0 <= clause < @points.size and 0 <= option < @points[clause].size {
    result == @points[clause][option]
  }

  row = @points.get(clause) else return 0
  row.get(option) else 0
}

// Whether a package crosses none of this side's red lines.
pub fn Sheet.allows(self, package: [Int]) -> Bool {
  claim result == every i in 0..package.size {
    not @red_lines.has(Position { clause: i, option: package[i] })
  }

  @red_lines.all(line => package.get(line.clause) != line.option)
}

// The total of this side's favorite among these packages. It's none if its red lines leave none.
pub fn Sheet.best_total(self, packages: [Package]) -> Int? {
  // No package that's left is worth more, and one is worth as much.
  claim every package in packages {
    if @allows(package) { result is some(best) and @total(package) <= best }
  }

  claim if result is some(best) {
    any package in packages { @allows(package) and @total(package) == best }
  }

  var best: Int? = none
  for package in packages {
    if @allows(package) { best = max(@total(package), best else 0) }
  }

  best
}

pub fn Sheet.accepts(self, package: [Int]) -> Bool {
  @allows(package) and @total(package) >= @minimum
}
