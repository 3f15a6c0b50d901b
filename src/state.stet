// What the server saves, and the rules that it follows. Rows are held in memory, and each change is
// synced to a log on disk before the reply is sent.
import server/members
import server/private_rows { Private }
import server/saved_state
import server/store
import ../share/scoring { Sheet }
import ../share/sides { Side }
import ./matter { Matter }
import ./records
import ./roles { Role }
import ./round { Round, RoundKey }
import ./rules

// A form shows the message that follows each `where`.
pub type UserName = Text
  where not it.is_blank() and it.char_count() <= 100, "Enter a name of up to 100 characters."

// `email` is the address that they sign in with, in lower case. Invitations go by it.
pub data Profile { name: UserName, email: Text }

// A matter is found by the id of anyone at its table, and by any address that's still invited.
pub data MatterIndexes { member: store.Index<Text>, invited: store.Index<Text> }

pub MatterIndexes is store.Indexes<Text, Matter> {
  fn add_keys(edit self, _id: Text, matter: Matter) {
    @member.add(matter.mediator_id)
    for side in Side.all {
      seat = matter.seats.of(side)
      match seat.holder {
        :lawyer(id) => @member.add(id)
        :invited => @invited.add(seat.email)
        :declined => {}
      }
    }
  }
}

// A matter's id, a round's number and a lawyer's id.
pub type SheetKey = (Text, Int, Text)

// That a sheet was saved is as secret as its points, so the time is kept in with them. It's none
// for one that was saved before such times were kept.
pub data Envelope { sheet: Sheet, saved_at: Moment? = none }

pub type State {
  pub profiles: store.Table<Text, Profile> = store.Table(),  // by user id
  pub matters: store.Table<Text, Matter, store.InMemory, MatterIndexes> = store.Table(),
  pub rounds: store.Table<RoundKey, Round> = store.Table(),
  pub sheets: store.Table<SheetKey, Private<Envelope>> = store.Table(),
  pub activity: store.Table<Text, Moment> = store.Table(),  // by matter id
}

pub State is store.Tables

pub fn State.round_count(self, matter_id: Str) -> Int { @rounds.count_under(matter_id) }

pub fn State.latest_round(self, matter_id: Str) -> Round? {
  count = @round_count(matter_id)
  if count == 0 { return none }
  @rounds.get((matter_id, count)) else panic("rounds are numbered from 1, with no gaps")
}

pub const database = saved_state.Database<State>.new()

// Users sign in with an email address that they've shown is theirs. Their session is in a cookie.
pub const store_options: saved_state.Options = saved_state.Options {
  members: members.Options {
    token_transport: :cookie,
    names: :confirmed_emails,
    // Any admin can demote or disable the rest, so that one who leaves can be removed.
    top_role: Role.admin.rank(),
  },
}

pub State is saved_state.Stored {
  keeps_members = true
  keeps_jobs = true
  staff_role = Role.staff.rank()  // The lowest rank for an export that takes `Staff`.

  // This runs after every change, whichever mutation, job or sign-up made it. If a rule is broken,
  // nothing is saved. rules.stet spells each one out.
  fn rules(before: State, after: State, edit tx: saved_state.Tx) {
    // A new table won't compile until it's listed here, so that it gets its rules.
    State { profiles: _, matters: _, rounds: _, sheets: _, activity: _ } = after

    // Profiles
    rules.profile_is_set_by_owner_or_staff(before, after, edit tx)
    rules.profile_has_accounts_address(before, after, edit tx)

    // Matters
    rules.mediator_is_opener(before, after, edit tx)
    rules.lawyer_is_never_replaced(before, after, edit tx)
    rules.only_invitee_answers(before, after, edit tx)
    rules.only_mediator_edits_matter(before, after, edit tx)
    rules.matter_waits_for_disabled_mediator(before, after, edit tx)
    rules.heading_is_fixed_by_first_round(before, after, edit tx)
    rules.matter_closes_between_rounds_for_good(before, after, edit tx)

    // Rounds
    rules.mediator_opens_blank_round(before, after, edit tx)
    rules.rounds_are_limited(before, after, edit tx)
    rules.round_keeps_its_record(before, after, edit tx)
    rules.only_mediator_runs_round(before, after, edit tx)
    rules.only_lawyer_acts_for_side(before, after, edit tx)
    rules.seal_stays_after_result(before, after, edit tx)
    rules.no_seal_after_deadline(before, after, edit tx)
    rules.answer_follows_proposal_for_good(before, after, edit tx)
    rules.result_comes_from_sheets(before, after, edit tx)
    has_sheets = rules.sealed_side_has_sheet(before, after, edit tx)
    has_result = rules.result_comes_with_second_seal(before, after, edit tx)

    // Sheets
    rules.only_lawyer_edits_unsealed_sheet(before, after, edit tx)

    // Last activity
    rules.change_counts_as_activity(before, after, edit tx)
    rules.time_only_moves_forward(before, after, edit tx)
    rules.private_work_leaves_time_alone(before, after, edit tx)

    // The proof of these two rests on the invariant below. Having a `proved require` here also
    // passes those in rules.stet on, to be proved of each mutation.
    if not tx.skips_proof {
      proved require if records.are_sound(before) { has_sheets and has_result }
    }
  }

  // This also runs at a start, if another release may have saved the rows. `before` is empty then,
  // so each round is audited, and from there on the proof covers every change.
  fn invariants(before: State, after: State, edit checks: saved_state.Checks) {
    is_audited = before.rounds.size() > 0 or records.all_pass_audit(after)
    checks.guard_rule("a round agrees with its sheets", is_audited)
    proved require if records.are_sound(before) and is_audited and checks.have_passed() {
      records.are_sound(after)
    }
  }
}
