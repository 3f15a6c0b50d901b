// The question that a lawyer is asked before they seal.
import widgets/dialog
import ../../share/clauses { Term }
import ../../share/scoring { Sheet }
import ../../share/sides { Side }
import ../../src/overview { Overview, RoundView }
import ./carried_notices { loss_notice }
import ./term_label { plain_label }

// `reach` is how many packages the sheet accepts, as in "3 of 6". The detail has plain labels, so
// the view that asks has to mount `keep_marks_out_of_copies`.
pub fn confirm_seal(
  matter: Overview,
  round: RoundView,
  opponent: Side,
  sheet: Sheet,
  reach: Str,
  lost_red_lines: [Term],
) -> Bool {
  red_lines = sheet.red_lines.map(line => line.term(round.clauses))
  detail = """
    With a minimum of {sheet.minimum}, you'd accept {reach} packages. You can unseal only until the other side has sealed.

    {red_lines_in_words(red_lines, lost_red_lines)}

    Check that the other side's lawyer is {matter.seats.of(opponent).email}, and that the mediator is {matter.mediator_email}.

    A proposal can reveal which options you prefer, and the other side may still decline it.
    """
  await dialog.confirm("Seal your points?", detail: detail, accept: "Seal")
}

fn red_lines_in_words(marked: [Term], lost: [Term]) -> Text {
  var words = if marked.is_empty() { "You have no red lines." } else { "Your red lines are:" }
  for term in marked { words += "\n• {plain_label(term)}" }
  if not lost.is_empty() { words += "\n\n" + lost.map(loss_notice).join("\n") }
  words
}

test "each red line has a line, and the lost ones a paragraph" {
  terms = ["30 days", "45 days"].map(wording => Term { title: "Payment", wording })
  expect red_lines_in_words(terms, terms) == """
    Your red lines are:
    • Payment: 30 days
    • Payment: 45 days

    Your red line on “Payment: 30 days” wasn't carried over, since it was reworded or removed.
    Your red line on “Payment: 45 days” wasn't carried over, since it was reworded or removed.
    """
}
