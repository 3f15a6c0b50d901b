// A matter is one dispute, with a mediator and a seat for each side's lawyer.
import ../share/clauses { Clauses }
import ../share/conflicts { Agenda, Conflicts }
import ../share/sides { Both, Capacity, Side }

// A form shows the message that follows each `where`.
pub type Title = Text
  where not it.is_blank() and it.char_count() <= 120, "Enter a title of up to 120 characters."

pub type Background = Text where it.char_count() <= 1_000, "Keep this to 1,000 characters."

pub type PartyName = Text
  where not it.is_blank() and it.char_count() <= 60, "Enter a name of up to 60 characters."

pub data Heading { title: Title, background: Background = "" }

pub type Holder = invited | declined | lawyer(id: Text)

// `email` is where the invitation went, in lower case.
pub data Seat { party: PartyName, email: Text, holder: Holder = :invited, times_invited: Int = 1 }

pub fn Seat.is_held_by(self, user_id: Str) -> Bool { @holder is :lawyer(id) and id == user_id }

fn Seat.is_offered_to(self, address: Str) -> Bool { @holder is :invited and @email == address }

// Three saved fields hold the agenda for the next round, which only the mediator may know of. Two
// of their names mislead: `agenda` is only its clauses, and `drafted_at` is when it last changed,
// which has nothing to do with a lawyer's draft.
pub data Matter {
  heading: Heading,
  mediator_id: Text,
  seats: Both<Seat>,
  opened_at: Moment,
  agenda: Clauses = [],
  conflicts: Conflicts = [],
  drafted_at: Moment? = none,
  is_closed: Bool = false,
} where are_different_people(mediator_id, seats.first, seats.second)

fn are_different_people(mediator_id: Str, first: Seat, second: Seat) -> Bool {
  if first.is_held_by(mediator_id) or second.is_held_by(mediator_id) { return false }
  not (first.holder is :lawyer(id) and second.is_held_by(id))
}

pub fn Matter.whole_agenda(self) -> Agenda { Agenda { clauses: @agenda, conflicts: @conflicts } }

// When the agenda last changed. It's none for anyone but the mediator.
pub fn Matter.agenda_time_for(self, user_id: Str) -> Moment? {
  if user_id == @mediator_id { @drafted_at } else { none }
}

// Returns none for anyone who isn't at the table, including a lawyer who has only been invited.
pub fn Matter.capacity_of(self, user_id: Str) -> Capacity? {
  // The rules and the code both call this, so only these claims would notice a mistake in it.
  claim (result == some(:mediator)) == (user_id == @mediator_id)
  claim every side: Side {
    (result == some(:lawyer(side))) == (@seats.of(side).holder is :lawyer(id) and id == user_id)
  }

  if user_id == @mediator_id { return :mediator }
  if @seats.first.is_held_by(user_id) { return :lawyer(:first) }
  if @seats.second.is_held_by(user_id) { return :lawyer(:second) }
  none
}

pub fn Matter.side_offered_to(self, email: Str) -> Side? {
  if @is_closed { return none }
  if @seats.first.is_offered_to(email) { return :first }
  if @seats.second.is_offered_to(email) { return :second }
  none
}

pub fn Matter.is_seated(self) -> Bool {
  claim result == every side: Side { @seats.of(side).holder is :lawyer(_) }

  @seats.first.holder is :lawyer(_) and @seats.second.holder is :lawyer(_)
}

test "nobody has two places at the table" {
  ann = Seat { party: "Acme", email: "ann@example.com", holder: :lawyer("ann") }
  bo = Seat { party: "Bolt", email: "bo@example.com", holder: :lawyer("bo") }
  expect are_different_people("mia", ann, bo)
  expect not are_different_people(each("ann", "bo"), ann, bo)
  expect not are_different_people("mia", ann, Seat { ..bo, holder: :lawyer("ann") })
}
