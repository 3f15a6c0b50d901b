// What a lawyer is told of a sheet that was carried from an earlier round, until they save it.
import ../../share/clauses { Term }
import ../../src/sheets { Worksheet }
import ./term_label { TermLabel, plain_label }

pub view CarriedNotices(worksheet: Worksheet) {
  if worksheet.carried_from is some(earlier) {
    <p>"These start from your points in round {earlier}."</p>
  }
  for i, term in worksheet.lost_red_lines key i {
    <p class="alert warning lost screen-only"><LossNotice term={term}/></p>
  }
}

view LossNotice(term: Term) {
  <span>
    "Your red line on “"
    <TermLabel term={term}/>
    "” wasn't carried over, since it was reworded or removed."
  </span>
}

// The same sentence for the seal's confirmation, which takes only plain text.
pub fn loss_notice(term: Term) -> Text {
  "Your red line on “{plain_label(term)}” wasn't carried over, since it was reworded or removed."
}

pub view RevisionNotice(worksheet: Worksheet) {
  if worksheet.carried_from is some(earlier) and worksheet.revision is some(revision) {
    <p class="alert warning revision screen-only">
      "The options or conflicts have changed since round {earlier}, so check your minimum of {worksheet.sheet.minimum}. "
      match revision.earlier_best {
        some(best) => "Your best in round {earlier} was worth {best}."
        none => "Your red lines left no possible package in round {earlier}."
      }
    </p>
  }
}
