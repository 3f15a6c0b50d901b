// A proposed package, to answer, copy or print.
import icons { Icon }
import widgets/dialog
import widgets/toasts
import ../../share/clauses { Package, terms_of }
import ../../src/overview { Overview, RoundView }
import ../../src/proposals
import ./term_label { copied_label }

pub view TermSheet(matter: Overview, round: RoundView, package: Package) {
  live terms = terms_of(round.clauses, package)

  action copy_terms() {
    skip if running

    if await Clipboard.write(@terms.map(copied_label).join("\n")) {
      toasts.show("The terms are copied.", kind: :success)
    } else {
      toasts.show("Your browser didn't allow copying.", kind: :error)
    }
  }

  <dl
    class="terms card package"
    class.lapsed={round.stage is :declined | :called_off}
    aria-label="The package"
  >
    for i, term in @terms key i {
      <div><dt>"{i + 1}. {term.title}"</dt><dd>{term.wording}</dd></div>
    }
  </dl>
  if round.stage is :proposed | :agreed {
    <div class="row screen-only">
      if matter.capacity is :lawyer(side) and round.sides.of(side).answer is none {
        <AnswerButtons id={matter.id} round={round} client={matter.seats.of(side).party}/>
      }
      <button class="ghost end" on.click={copy_terms()}>
        <Icon name={icons.copy_icon}/>"Copy"
      </button>
      <button class="ghost" on.click={Window.print()}><Icon name={icons.printer}/>"Print"</button>
    </div>
  }
}

view AnswerButtons(id: Text, round: RoundView, client: Text) {
  action answer(accepts: Bool) {
    skip if running

    verb = if accepts { "Accept" } else { "Decline" }
    detail = if accepts {
      "You can't take this back. The matter is settled once both sides have accepted."
    } else if round.is_last_allowed {
      "That ends this round for both sides, and it's the last that this matter can have."
    } else {
      "That ends this round for both sides. The mediator may open another."
    }

    if await dialog.confirm(
      "{verb} this package for {client}?",
      detail: detail,
      accept: verb,
      is_destructive: not accepts,
    ) {
      await Server.proposals.answer(id, round.number, accepts)
    }
  }

  <button class="primary" on.click={answer(true)}>"Accept this package"</button>
  <button on.click={answer(false)}>"Decline it"</button>
}
