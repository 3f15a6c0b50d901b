// A round is one try at a settlement. Everyone at the table may see all of it, since the lawyers'
// points are kept elsewhere.
import ../share/clauses { Clauses, Package }
import ../share/conflicts { Conflicts }
import ../share/sides { Both, Side }

// A matter's id, and the round's number in it, counting from 1.
pub type RoundKey = (Text, Int)

// Every round is kept for good, and is sent to whoever looks at its matter.
pub const max_rounds = 20

pub type Note = Text where it.char_count() <= 1_000, "Keep the note to 1,000 characters."

// `no_deal` holds nothing, so there's nothing to tell about how close it was.
pub type Outcome = no_deal | proposal(package: Package)

pub data Answer { accepts: Bool, at: Moment }

// What one side has done in a round.
pub data Progress { sealed_at: Moment? = none, answer: Answer? = none }

pub data Round {
  clauses: Clauses,
  conflicts: Conflicts = [],
  note: Note,
  opened_at: Moment,
  deadline: Moment? = none,
  deadline_changes: Int = 0,
  sides: Both<Progress> = Both { first: Progress {}, second: Progress {} },
  outcome: Outcome? = none,
  is_called_off: Bool = false,
} where not clauses.is_empty()

pub type Stage = scoring | no_deal | proposed | declined | agreed | called_off

pub fn Round.stage(self) -> Stage {
  // Nobody is held to a package that they haven't accepted.
  claim if result is :agreed {
    @outcome is some(:proposal(_))
      and @sides.first.answer?.accepts == true
      and @sides.second.answer?.accepts == true
  }

  claim (result is :scoring) == (@outcome is none and not @is_called_off)
  claim (result is :called_off) == @is_called_off
  claim (result is :no_deal) == (@outcome is some(:no_deal) and not @is_called_off)

  // Two acceptances settle a proposal, and one decline ends it.
  claim if @outcome is some(:proposal(_)) and not @is_called_off {
    (result is :agreed) == (every side: Side { @sides.of(side).answer?.accepts == true })
      and (result is :declined) == (any side: Side { @sides.of(side).answer?.accepts == false })
  }

  if @is_called_off { return :called_off }
  outcome = @outcome else return :scoring
  if outcome is :no_deal { return :no_deal }
  match (@sides.first.answer?.accepts, @sides.second.answer?.accepts) {
    (some(true), some(true)) => :agreed
    (some(false), _) | (_, some(false)) => :declined
    else => :proposed
  }
}

pub fn Stage.is_under_way(self) -> Bool { self is :scoring | :proposed }

// All that a call-off would undo. At most one side has accepted a round that's still under way.
pub data Standing { stage: Stage, accepted_by: Side? = none }

pub fn Round.standing(self) -> Standing {
  accepted_by = Side.all.first_where(side => @sides.of(side).answer?.accepts == true)
  Standing { stage: @stage(), accepted_by }
}

pub fn Round.is_overdue(self, now: Moment) -> Bool {
  @stage() is :scoring and @deadline is some(deadline) and now >= deadline
}

// The rules and the code both call these two, so only their claims would notice a mistake in them.
pub fn Round.is_sealed_by(self, side: Side) -> Bool {
  claim if side is :first { result == (@sides.first.sealed_at is not none) }
  claim if side is :second { result == (@sides.second.sealed_at is not none) }

  @sides.of(side).sealed_at is not none
}

pub fn Round.is_fully_sealed(self) -> Bool {
  claim result == every side: Side { @is_sealed_by(side) }

  @is_sealed_by(:first) and @is_sealed_by(:second)
}
