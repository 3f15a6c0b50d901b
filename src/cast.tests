// The people and the matter that most scenes use. Mia mediates, Ann acts for Acme, and Bo for Bolt.
import calls { Edit, ExportCall, Seen }
import email { Email }
import test_tabs { BrowserTab }
import time
import server/scenarios { TestClient, wait }
import ../share/clauses { Clause, Clauses, Option, Position }
import ../share/conflicts { Agenda, Conflict, Conflicts }
import ../share/scoring { Sheet }
import ./account { joined }
import ./agenda
import ./invitations
import ./matter { Heading }
import ./matters { Invitee }
import ./overview { RoundView }
import ./proposals
import ./round { Stage, Standing }
import ./rounds
import ./sheets

pub fn invitee(party: Str, name: Str) -> Invitee {
  Invitee { party, email: Email.read("{name}@example.com") else panic("not an address") }
}

pub fn opening(
  first: Str = "ann",
  second: Str = "bo",
  title: Str = "Supply deal",
) -> ExportCall<Text> {
  Server.matters.open(Heading { title }, invitee("Acme", first), invitee("Bolt", second))
}

// Returns the words that a call is refused with, or none if it goes through.
pub fn refusal<T: Owned>(client: TestClient, call: ExportCall<T>) -> Text? {
  _ = client.send(call) catch error { return copy error.message }
  none
}

// `id` is their matter's.
pub data Cast { mia: TestClient, ann: TestClient, bo: TestClient, id: Text }

// Both lawyers have accepted.
pub fn seated() -> Cast {
  seated_in("Supply deal", joined("mia"), joined("ann"), joined("bo"))
}

// The same three people, in another matter.
pub fn Cast.seated_again(self, title: Str) -> Cast { seated_in(title, @mia, @ann, @bo) }

fn seated_in(title: Str, mia: TestClient, ann: TestClient, bo: TestClient) -> Cast {
  id = mia.send(opening(title: title))
  accept_invitation(ann)
  accept_invitation(bo)
  Cast { mia, ann, bo, id }
}

pub fn accept_invitation(lawyer: TestClient) {
  lawyer.send(Server.invitations.answer(Seen.of(lawyer.send(Server.invitations.list())[0]), true))
}

// Round 1 has been opened, on `sample_clauses`.
pub fn in_round(deadline: Moment? = none) -> Cast {
  in_round_on(sample_clauses(), deadline: deadline)
}

pub fn in_round_on(
  listed: Clauses,
  conflicts: Conflicts = [],
  note: Str = "",
  deadline: Moment? = none,
) -> Cast {
  cast = seated()
  cast.open_round_on(listed, conflicts: conflicts, note: note, deadline: deadline)
  cast
}

pub fn clause(id: Int, title: Str, wordings: [Str]) -> Clause {
  options = List.filled_by(wordings.size, i => Option { id: 10 * id + i, wording: wordings[i] })
  Clause { id, title, options }
}

pub fn sample_clauses() -> Clauses {
  [
    clause(1, "Payment", ["30 days", "45 days", "60 days"]),
    clause(2, "Liability", ["Capped", "Uncapped"]),
  ]
}

pub fn sample_agenda() -> Agenda { Agenda { clauses: sample_clauses() } }

pub fn Cast.saving_agenda(self, listed: Clauses, conflicts: Conflicts = []) -> ExportCall<Agenda> {
  saved = @mia.send(Server.overview.get(@id)).agenda
  Server.agenda.save(@id, Edit.of(saved, Agenda { clauses: listed, conflicts }))
}

pub fn Cast.set_agenda(self, listed: Clauses, conflicts: Conflicts = []) {
  _ = @mia.send(@saving_agenda(listed, conflicts: conflicts))
}

pub fn Cast.opening_round(self, note: Str = "", deadline: Moment? = none) -> ExportCall<()> {
  Server.rounds.open(@id, Seen.of(@mia.send(Server.overview.get(@id)).agenda), note, deadline)
}

pub fn Cast.open_round_on(
  self,
  listed: Clauses,
  conflicts: Conflicts = [],
  note: Str = "",
  deadline: Moment? = none,
) {
  @set_agenda(listed, conflicts: conflicts)
  @mia.send(@opening_round(note: note, deadline: deadline))
}

pub fn Cast.round(self, number: Int) -> RoundView {
  copy @mia.send(Server.overview.get(@id)).rounds[number - 1]
}

// These two sheets are for `sample_clauses`, whose packages are worth this much. The minimums are
// 45 and 30, so the proposal is 45 days and capped, although 60 days and capped has the greater
// sum.
//
//   Package             Ann   Bo   Product of gains
//   30 days, capped     100    5
//   30 days, uncapped    40   30
//   45 days, capped      85   55   40 × 25 = 1,000
//   45 days, uncapped    25   80
//   60 days, capped      60   85   15 × 55 = 825
//   60 days, uncapped     0  110
pub fn anns_sheet(minimum: Int = 45) -> Sheet { Sheet { points: [[40, 25, 0], [60, 0]], minimum } }

pub fn bos_sheet(minimum: Int = 30) -> Sheet { Sheet { points: [[0, 50, 80], [5, 30]], minimum } }

pub fn Cast.change(self, lawyer: TestClient, sheet: Sheet, number: Int = 1) -> Edit<Sheet> {
  Edit.of(lawyer.send(Server.sheets.mine(@id, number)).sheet, sheet)
}

pub fn Cast.save(self, lawyer: TestClient, sheet: Sheet, number: Int = 1) {
  _ = lawyer.send(Server.sheets.save(@id, number, @change(lawyer, sheet, number)))
}

pub fn Cast.sealing(self, lawyer: TestClient, sheet: Sheet, number: Int = 1) -> ExportCall<Sheet> {
  Server.sheets.seal(@id, number, @change(lawyer, sheet, number))
}

pub fn Cast.seal(self, lawyer: TestClient, sheet: Sheet, number: Int = 1) {
  _ = lawyer.send(@sealing(lawyer, sheet, number))
}

pub fn Cast.keeping(self, lawyer: TestClient, sheet: Sheet, number: Int = 1) -> ExportCall<Sheet> {
  Server.sheets.keep(@id, number, @change(lawyer, sheet, number))
}

// From a page that shows the round at this stage, with no answers.
pub fn Cast.calling_off(self, number: Int = 1, stage: Stage = :scoring) -> ExportCall<()> {
  Server.rounds.call_off(@id, number, Seen.of(Standing { stage }))
}

pub fn Cast.call_off(self, number: Int = 1) {
  @mia.send(Server.rounds.call_off(@id, number, Seen.of(@round(number).standing)))
}

// Each round before this one has been called off.
pub fn in_later_round(number: Int) -> Cast {
  cast = in_round()
  for earlier in 1..number {
    cast.mia.send(cast.calling_off(earlier))
    cast.mia.send(cast.opening_round())
  }

  cast
}

// Round 1 has proposed 45 days and capped.
pub fn with_proposal() -> Cast {
  cast = in_round()
  cast.seal(cast.ann, anns_sheet())
  cast.seal(cast.bo, bos_sheet())
  cast
}

pub fn Cast.answering(self, accepts: Bool, number: Int = 1) -> ExportCall<()> {
  Server.proposals.answer(@id, number, accepts)
}

pub fn Cast.open_tab(self, person: TestClient) -> BrowserTab { person.open_tab("/matters/{@id}") }

// ## A dispute with three clauses

pub fn insured_clauses() -> Clauses {
  [
    clause(1, "Payment", ["30 days", "45 days", "60 days"]),
    clause(2, "Liability", ["Capped at the insured sum", "Uncapped"]),
    clause(3, "Insurance", ["Required", "None"]),
  ]
}

pub const days_30 = Position { clause: 0, option: 0 }
pub const days_45 = Position { clause: 0, option: 1 }
pub const days_60 = Position { clause: 0, option: 2 }
pub const capped = Position { clause: 1, option: 0 }
pub const uncapped = Position { clause: 1, option: 1 }
pub const insured = Position { clause: 2, option: 0 }
pub const uninsured = Position { clause: 2, option: 1 }

// These are the ids that `clause` gives the options of clauses 1, 2 and so on.
pub fn conflict(first: Position, second: Position) -> Conflict {
  (a, b) = (10 * (first.clause + 1) + first.option, 10 * (second.clause + 1) + second.option)
  Conflict { id: 100 * a + b, first: a, second: b }
}

// With no red lines or conflicts, these two sheets lead to 60 days, capped and no insurance.
pub fn anns_insured_sheet(red_lines: List<Position> = [], minimum: Int = 45) -> Sheet {
  Sheet { points: [[40, 25, 0], [60, 0], [0, 30]], minimum, red_lines }
}

pub fn bos_insured_sheet(red_lines: List<Position> = [], minimum: Int = 30) -> Sheet {
  Sheet { points: [[0, 50, 80], [5, 30], [20, 0]], minimum, red_lines }
}

// Round 1 has been opened, on `insured_clauses`.
pub fn in_insured_round(conflicts: Conflicts = []) -> Cast {
  in_round_on(insured_clauses(), conflicts: conflicts)
}

// ## The time

// A scene starts on Monday 1 March, just after 9:00.
pub fn at(hour: Int, minute: Int = 0, day: Int = 1) -> Moment {
  first = time.parse("2027-03-01T00:00:00Z") else panic("not a time")
  first + 24h * (day - 1) + 1h * hour + 1m * minute
}

pub fn wait_until(moment: Moment) { wait(moment - Clock.now() + 1s) }
