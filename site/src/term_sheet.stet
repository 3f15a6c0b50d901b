// A proposed package, to answer, copy or print.
import icons { Icon }
import unicode
import widgets/dialog
import widgets/toasts
import ../../share/clauses { Package, Term, terms_of }
import ../../src/overview { Overview, RoundView }
import ../../src/proposals

// An option's second line would pass for a clause of its own.
fn copied_line(term: Term) -> Text { "{single_spaced(term.title)}: {single_spaced(term.wording)}" }

// `unicode.words` would also split a word at U+FEFF, which the proposal doesn't draw.
fn single_spaced(text: Str) -> Text {
  unicode.split_where(text, it => it.is_space()).filter(word => not word.is_empty()).join(" ")
}

// A round that an early release saved may have these breaks, which are now refused.
expect single_spaced("a\u{b}b\u{c}c\u{85}d") == "a b c d"

pub view TermSheet(matter: Overview, round: RoundView, package: Package) {
  live terms = terms_of(round.clauses, package)

  action copy_terms() {
    skip if running

    if await Clipboard.write(@terms.map(copied_line).join("\n")) {
      toasts.show("The terms are copied.", kind: :success)
    } else {
      toasts.show("Your browser didn't allow copying.", kind: :error)
    }
  }

  <dl
    class="terms card package"
    class.lapsed={round.stage is :declined | :called_off}
    aria-label="The package"
  >
    for i, term in @terms key i {
      <div><dt>"{i + 1}. {term.title}"</dt><dd>{term.wording}</dd></div>
    }
  </dl>
  if round.stage is :proposed | :agreed {
    <div class="row screen-only">
      if matter.capacity is :lawyer(side) and round.sides.of(side).answer is none {
        <AnswerButtons id={matter.id} round={round} client={matter.seats.of(side).party}/>
      }
      <button class="ghost end" on.click={copy_terms()}>
        <Icon name={icons.copy_icon}/>"Copy"
      </button>
      <button class="ghost" on.click={Window.print()}><Icon name={icons.printer}/>"Print"</button>
    </div>
  }
}

view AnswerButtons(id: Text, round: RoundView, client: Text) {
  action answer(accepts: Bool) {
    skip if running

    verb = if accepts { "Accept" } else { "Decline" }
    detail = if accepts {
      "You can't take this back. The matter is settled once both sides have accepted."
    } else if round.is_last_allowed {
      "That ends this round for both sides, and it's the last that this matter can have."
    } else {
      "That ends this round for both sides. The mediator may open another."
    }

    if await dialog.confirm(
      "{verb} this package for {client}?",
      detail: detail,
      accept: verb,
      is_destructive: not accepts,
    ) {
      await Server.proposals.answer(id, round.number, accepts)
    }
  }

  <button class="primary" on.click={answer(true)}>"Accept this package"</button>
  <button on.click={answer(false)}>"Decline it"</button>
}
