// What packages are worth to one side.
import ./clauses { Clause, Package }

pub const max_points = 100

pub type Points = Int where 0 <= it <= max_points, "Give from 0 to 100 points."

pub type Minimum = Int
  where 0 <= it <= clauses.max_clauses * max_points, "Enter a total from 0 to 500."

// A lawyer's secret. It has a row of points for each clause, with a number for each option.
pub data Sheet { points: List<List<Points>>, minimum: Minimum }

pub fn Sheet.blank(scored: [Clause]) -> Sheet {
  Sheet { points: scored.map(clause => List.filled(clause.options.size, Points(0))), minimum: 0 }
}

// Whether it has a number for each option of these clauses, and no others.
pub fn Sheet.fits(self, scored: [Clause]) -> Bool {
  claim result
    == (@points.size == scored.size
      and every i in 0..scored.size { @points[i].size == scored[i].options.size })

  @points.map(row => row.size) == scored.map(clause => clause.options.size)
}

// The sum of the points for the options that a package picks.
pub fn Sheet.total(self, package: [Int]) -> Int {
  claim result == range_list(0, package.size).sum(i => @points_for(i, package[i]))

  var total = 0
  for clause, option in package { total += @points_for(clause, option) }
  total
}

// An option that the sheet doesn't have is worth nothing.
pub fn Sheet.points_for(self, clause: Int, option: Int) -> Points {
  claim if 0 <= clause < @points.size and 0 <= option < @points[clause].size {
    result == @points[clause][option]
  }

  row = @points.get(clause) else return 0
  row.get(option) else 0
}

// The total of this side's favorite package.
pub fn Sheet.best_total(self) -> Int {
  // No package is worth more, and one is worth as much. A seal's minimum is judged by this.
  claim every package: Package {
    if package.size == @points.size { @total(package) <= result }
  }

  claim any package: Package { package.size == @points.size and @total(package) == result }

  spec favorite = @points.map(row => Int(row.find(row.max() else 0) else 0))
  prove @total(favorite) == @points.sum(row => row.max() else 0)
  @points.sum(row => row.max() else 0)
}

pub fn Sheet.accepts(self, package: [Int]) -> Bool { @total(package) >= @minimum }
