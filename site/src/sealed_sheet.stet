// A lawyer's own points, once they've sealed them.
import ../../share/conflicts { possible_packages }
import ../../share/scoring { Sheet }
import ../../src/overview { RoundView }
import ../../src/sheets
import ./layout { PrivateLabel }
import ./term_label { TermLabel }

// This is left off a printout, which may be handed to the other side.
pub view SealedSheet(id: Text, round: RoundView) {
  live worksheet = Server.sheets.mine(id, round.number)

  if @worksheet is some(worksheet) {
    <div class="private stack screen-only">
      <PrivateLabel/>
      <Figures round={round} sheet={worksheet.sheet}/>
      <RedLines round={round} sheet={worksheet.sheet}/>
      <details>
        <summary>"Your points"</summary>
        for i, clause in round.clauses key i {
          <h4>{clause.title}</h4>
          <dl class="figures">
            for j, option in clause.options key j {
              <div><dt>{option.wording}</dt><dd>"{worksheet.sheet.points_for(i, j)}"</dd></div>
            }
          </dl>
        }
      </details>
      if round.stage is :scoring {
        <button on.click={await Server.sheets.unseal(id, round.number)}>"Unseal and revise"</button>
      }
    </div>
  }
}

view Figures(round: RoundView, sheet: Sheet) {
  <dl class="figures totals">
    <div><dt>"Your minimum"</dt><dd>"{sheet.minimum}"</dd></div>
    if round.outcome is some(:proposal(package)) {
      <div><dt>"This package"</dt><dd>"{sheet.total(package)}"</dd></div>
      <div><dt>"Your gain"</dt><dd>"+{sheet.total(package) - sheet.minimum}"</dd></div>
    }
    if sheet.best_total(possible_packages(round.clauses, round.conflicts)) is some(best) {
      <div><dt>"Your best package"</dt><dd>"{best}"</dd></div>
    }
  </dl>
}

view RedLines(round: RoundView, sheet: Sheet) {
  <div class="red-lines">
    if sheet.red_lines.is_empty() {
      <p>"You have no red lines."</p>
    } else {
      <h4>"Your red lines"</h4>
      <ul>
        for i, line in sheet.red_lines key i {
          <li><TermLabel term={line.term(round.clauses)}/></li>
        }
      </ul>
    }
  </div>
}
