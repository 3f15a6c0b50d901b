// The two sides of a dispute, and the people at the table.

pub type Side = first | second

pub table Side.other(self) -> Side {
  :first  => :second
  :second => :first
}

// One value for each side.
pub data Both<T> { first: T, second: T }

pub fn Both.of(self, side: Side) -> edit T {
  match side {
    :first => @first
    :second => @second
  }
}

// What someone is in one matter. The same person may mediate one and act as a lawyer in another.
pub type Capacity = mediator | lawyer(Side)
