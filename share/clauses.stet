// The clauses in dispute, and the packages that they can be combined into.

pub const max_clauses = 5
pub const min_options = 2
pub const max_options = 5

pub type ClauseTitle = Text
  where not it.is_blank() and it.char_count() <= 80, "Name the clause, in up to 80 characters."

pub type Wording = Text
  where not it.is_blank() and it.char_count() <= 240, "Word the option, in up to 240 characters."

// The ids let a form tell its rows apart, and a conflict name its options.
pub data Option { key id: Int, wording: Wording }

pub type Options = List<Option>
  where min_options <= it.size <= max_options, "Give each clause two to five options."

pub data Clause { key id: Int, title: ClauseTitle, options: Options }

pub type Clauses = List<Clause> where it.size <= max_clauses, "List at most five clauses."

// For each clause, the position of the option that's picked.
pub type Package = List<Int>

pub fn is_package(clauses: [Clause], package: [Int]) -> Bool {
  claim result
    == (package.size == clauses.size
      and every i in 0..clauses.size { 0 <= package[i] < clauses[i].options.size })

  if package.size != clauses.size { return false }
  for i, clause in clauses {
    if not (0 <= package[i] < clause.options.size) { return false }
  }

  true
}

// Where an option is listed, counting from 0.
pub data Position { clause: Int, option: Int }

pub fn Position.is_in(self, clauses: [Clause]) -> Bool {
  claim result == (0 <= @clause < clauses.size and 0 <= @option < clauses[@clause].options.size)

  clauses.get(@clause)?.options.get(@option) is not none
}

pub data Term { title: Text, wording: Text }

pub fn Position.term(self, clauses: [Clause]) -> Term {
  claim if @is_in(clauses) {
    result.title == clauses[@clause].title
      and result.wording == clauses[@clause].options[@option].wording
  }

  Term { title: clauses[@clause].title, wording: clauses[@clause].options[@option].wording }
}

// Puts a package into words.
pub fn terms_of(clauses: [Clause], package: [Int]) -> List<Term> {
  require is_package(clauses, package)

  // The lawyers accept these words, so they have to be the ones that were scored.
  claim result.map(term => term.title) == clauses.map(clause => Text(clause.title))
  claim every i in 0..clauses.size { result[i].wording == clauses[i].options[package[i]].wording }

  List.filled_by(clauses.size, i => Position { clause: i, option: package[i] }.term(clauses))
}

// There are at most 3,125. They come in the mediator's order, as words do in a dictionary.
pub fn all_packages(clauses: [Clause]) -> List<Package> {
  claim terminates
  claim every package in result { is_package(clauses, package) }
  claim every package: Package {
    if is_package(clauses, package) { result.has(package) }
  }

  last = clauses.last() else return [[]]

  // allow(deep-input): It goes one call deeper for each clause, and a round has at most five.
  extended(all_packages(clauses[..clauses.size - 1]), last.options.size)
}

// Follows each of `starts` with each option of one more clause.
fn extended(starts: [Package], option_count: Int) -> List<Package> {
  claim every package: Package {
    result.has(package)
      == (package.last() is some(option)
        and 0 <= option < option_count
        and starts.has(package[..package.size - 1]))
  }

  var packages = List<Package>()
  for start in starts {
    for option in 0..option_count { packages.push(start + [option]) }
  }

  packages
}
