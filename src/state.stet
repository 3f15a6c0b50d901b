// What the server saves, and the rules that it follows. Rows are held in memory, and each change is
// synced to a log on disk before the reply is sent.
import server/members
import server/private_rows { Private }
import server/saved_state
import server/store
import ../share/scoring { Sheet }
import ../share/sides { Side }
import ./activity
import ./envelopes
import ./matter { Matter }
import ./records
import ./roles { Role }
import ./round { Round, RoundKey, max_rounds }
import ./rules

// A form shows the message that follows each `where`.
pub type UserName = Text
  where not it.is_blank() and it.char_count() <= 100, "Enter a name of up to 100 characters."

// `email` is the address that they sign in with, in lower case. Invitations go by it.
pub data Profile { name: UserName, email: Text }

// A matter is found by the id of anyone at its table, and by any address that's still invited.
pub data MatterIndexes { member: store.Index<Text>, invited: store.Index<Text> }

pub MatterIndexes is store.Indexes<Text, Matter> {
  fn add_keys(edit self, _id: Text, matter: Matter) {
    @member.add(matter.mediator_id)
    for side in Side.all {
      seat = matter.seats.of(side)
      match seat.holder {
        :lawyer(id) => @member.add(id)
        :invited => @invited.add(seat.email)
        :declined => {}
      }
    }
  }
}

// A matter's id, a round's number and a lawyer's id.
pub type SheetKey = (Text, Int, Text)

// That a sheet was saved is as secret as its points, so the time is kept in with them. It's none
// for one that was saved before such times were kept.
pub data Envelope { sheet: Sheet, saved_at: Moment? = none }

pub type State {
  pub profiles: store.Table<Text, Profile> = store.Table(),  // by user id
  pub matters: store.Table<Text, Matter, store.InMemory, MatterIndexes> = store.Table(),
  pub rounds: store.Table<RoundKey, Round> = store.Table(),
  pub sheets: store.Table<SheetKey, Private<Envelope>> = store.Table(),
  pub activity: store.Table<Text, Moment> = store.Table(),  // by matter id
}

pub State is store.Tables

pub fn State.round_count(self, matter_id: Str) -> Int { @rounds.count_under(matter_id) }

pub fn State.latest_round(self, matter_id: Str) -> Round? {
  count = @round_count(matter_id)
  if count == 0 { return none }
  @rounds.get((matter_id, count)) else panic("rounds are numbered from 1, with no gaps")
}

pub const database = saved_state.Database<State>.new()

// Users sign in with an email address that they've shown is theirs. Their session is in a cookie.
pub const store_options: saved_state.Options = saved_state.Options {
  members: members.Options {
    token_transport: :cookie,
    names: :confirmed_emails,
    // So that an admin who leaves can be removed by another. Any admin can then demote or disable
    // the rest, so say that in your README.
    top_role: Role.admin.rank(),
  },
}

pub State is saved_state.Stored {
  keeps_members = true
  keeps_jobs = true
  staff_role = Role.staff.rank()  // The lowest rank for an export that takes `Staff`.

  // This runs after every change, whichever mutation, job or sign-up made it. If a rule is broken,
  // nothing is saved. Each `proved require` has `stet prove` show that no mutation breaks its rule.
  fn rules(before: State, after: State, edit tx: saved_state.Tx) {
    State { profiles, matters, rounds, sheets, activity: times } = after

    only_own_profile = profiles.all_changes(before.profiles, (id, _, _) => id == tx.user_id)
    tx.guard_rule(
      "only staff can set someone else's name or address",
      only_own_profile or tx.role >= Role.staff.rank(),
    )

    // Otherwise, someone could take a seat by putting the invited address in their own profile.
    has_own_address = profiles.all_changes(before.profiles, (id, _, now) => {
      now is none or now?.email == tx.members.get(id)?.name.lower_ascii()
    })

    tx.guard_rule("a profile has the address that its account signs in with", has_own_address)

    is_opener = matters.all_changes(before.matters, (_, was, now) => {
      now?.mediator_id == (was?.mediator_id else tx.user_id)
    })

    kept_mediator = tx.keeps_rule("a matter's mediator is whoever opened it", is_opener)
    proved require kept_mediator

    kept_seats = tx.keeps_rule(
      "a lawyer takes their own seat, and is never replaced",
      matters.all_changes(
        before.matters,
        (_, was, now) => rules.seats_are_kept(was, now, tx.user_id),
      ),
    )
    proved require kept_seats

    kept_invitations = tx.keeps_rule(
      "only the invited address takes or declines a seat",
      matters.all_changes(before.matters, (_, was, now) => {
        rules.invitation_is_kept(before, was, now, :first, tx.user_id)
          and rules.invitation_is_kept(before, was, now, :second, tx.user_id)
      }),
    )
    proved require kept_invitations

    kept_matter = tx.keeps_rule(
      "only the mediator changes a matter, apart from the answers to its invitations",
      matters.all_changes(before.matters, (_, was, now) => {
        was?.mediator_id == tx.user_id or rules.changes_only_holders(was, now)
      }),
    )
    proved require kept_matter

    is_attended = matters.all_old_rows(before.matters, was => {
      was.mediator_id == tx.user_id or tx.members.get(was.mediator_id)?.disabled != true
    })

    kept_waiting = tx.keeps_rule("nobody else changes a disabled mediator's matter", is_attended)
    proved require kept_waiting

    kept_heading = tx.keeps_rule(
      "a matter's heading is fixed from its first round",
      matters.all_changes(before.matters, (id, was, now) => {
        was is none or was?.heading == now?.heading or not rounds.has((id, 1))
      }),
    )
    proved require kept_heading

    kept_closing = tx.keeps_rule(
      "a matter closes only with no round under way or agreed, and then never changes",
      matters.all_changes(
        before.matters,
        (id, was, now) => rules.closing_is_kept(after, id, was, now),
      ),
    )
    proved require kept_closing

    kept_opening = tx.keeps_rule(
      "the mediator opens a blank round, once both lawyers are seated and the last one has failed",
      rounds.all_changes(before.rounds, (key, was, now) => {
        was is not none or rules.may_open(before, key, now, tx.user_id)
      }),
    )
    proved require kept_opening

    kept_count = tx.keeps_rule(
      "a matter gets no more rounds than its limit",
      rounds.all_changes(before.rounds, (key, was, _) => was is not none or key.1 <= max_rounds),
    )
    proved require kept_count

    kept_record = tx.keeps_rule(
      "a round's clauses, conflicts, note and result never change, and nothing does once it has ended",
      rounds.all_changes(before.rounds, (_, was, now) => rules.record_is_kept(was, now)),
    )
    proved require kept_record

    kept_running = tx.keeps_rule(
      "only the mediator moves a deadline or calls a round off",
      rounds.all_changes(before.rounds, (key, was, now) => {
        rules.is_mediator(before, key.0, tx.user_id)
          or (was?.deadline == now?.deadline and was?.is_called_off == now?.is_called_off)
      }),
    )
    proved require kept_running

    kept_sheets = tx.keeps_rule(
      "only its lawyer changes a sheet, and only while it isn't sealed",
      sheets.all_changes(before.sheets, (key, _, now) => {
        now?.owner == tx.user_id and rules.may_score(before, key, tx.user_id)
      }),
    )
    proved require kept_sheets

    kept_sides = tx.keeps_rule(
      "only a side's lawyer seals or answers for it",
      rounds.all_changes(before.rounds, (key, was, now) => {
        rules.acts_for_own_side(before.matters.get(key.0), was, now, tx.user_id)
      }),
    )
    proved require kept_sides

    kept_seals = tx.keeps_rule(
      "a seal stays on once there's a result",
      rounds.all_changes(before.rounds, (_, was, now) => rules.seals_are_kept(was, now)),
    )
    proved require kept_seals

    kept_deadline = tx.keeps_rule(
      "no seal goes on once the deadline has passed",
      rounds.all_changes(before.rounds, (_, was, now) => {
        rules.seal_is_in_time(was, now, :first, tx.now)
          and rules.seal_is_in_time(was, now, :second, tx.now)
      }),
    )
    proved require kept_deadline

    kept_answers = tx.keeps_rule(
      "an answer follows a proposal, and never changes",
      rounds.all_changes(before.rounds, (_, was, now) => {
        rules.answer_is_kept(was, now, :first) and rules.answer_is_kept(was, now, :second)
      }),
    )
    proved require kept_answers

    kept_outcome = tx.keeps_rule(
      "a round's result comes from its two sealed sheets",
      rounds.all_changes(before.rounds, (key, was, now) => {
        was?.outcome == now?.outcome or now?.outcome == envelopes.outcome(after, key.0, key.1)
      }),
    )
    proved require kept_outcome

    kept_activity = tx.keeps_rule(
      "a change to a matter or its rounds counts as activity",
      matters.all_changes(
        before.matters,
        (id, was, now) => rules.same_but_for_agenda(was, now) or rules.is_active(after, id, tx.now),
      ) and rounds.all_changes(before.rounds, (key, _, _) => rules.is_active(after, key.0, tx.now)),
    )
    proved require kept_activity

    kept_time = tx.keeps_rule(
      "a matter's time only moves to that of the change, and never backward",
      times.all_changes(before.activity, (id, _, now) => {
        now == max(activity.shared_time(before, id) else tx.now, tx.now)
      }),
    )
    proved require kept_time

    // Everyone at the table is shown this time, so a change to a sheet or an agenda isn't enough.
    kept_quiet = tx.keeps_rule(
      "only a change to a matter or its rounds moves its time",
      times.all_changes(before.activity, (id, _, _) => rules.is_changed(before, after, id)),
    )
    proved require kept_quiet

    has_sheets = rounds.all_changes(before.rounds, (key, _, now) => {
      now is some(saved) and records.seals_have_sheets(after, key, saved)
    })

    tx.guard_rule("a side that has sealed has a sheet", has_sheets)

    has_result = rounds.all_changes(before.rounds, (_, _, now) => {
      now is some(saved) and records.result_follows_seals(saved)
    })

    tx.guard_rule("a round has a result exactly when both sides have sealed", has_result)

    // The proof of those two rests on the invariant below.
    if not tx.skips_proof {
      proved require if records.are_sound(before) { has_sheets and has_result }
    }
  }

  // This also runs at a start, if another release may have saved the rows. `before` is empty then,
  // so each round is audited, and from there on the proof covers every change.
  fn invariants(before: State, after: State, edit checks: saved_state.Checks) {
    is_audited = before.rounds.size() > 0 or records.all_pass_audit(after)
    checks.guard_rule("a round agrees with its sheets", is_audited)
    proved require if records.are_sound(before) and is_audited and checks.have_passed() {
      records.are_sound(after)
    }
  }
}
