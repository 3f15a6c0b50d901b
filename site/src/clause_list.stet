// Clauses with all of their options, and their conflicts, to read.
import ../../share/clauses { Clause }
import ../../share/conflicts { Conflict }
import ./term_label { TermLabel }

pub view ClauseList(listed: List<Clause>) {
  <dl class="terms" aria-label="Clauses and options">
    for i, clause in listed key i {
      <div>
        <dt>"{i + 1}. {clause.title}"</dt>
        <dd>
          <ol type="a">
            for j, option in clause.options key j { <li>{option.wording}</li> }
          </ol>
        </dd>
      </div>
    }
  </dl>
}

pub view ConflictList(listed: List<Clause>, conflicts: List<Conflict>) {
  if not conflicts.is_empty() {
    <div class="conflicts">
      <h3>"Options that can't go together"</h3>
      <ul>
        for i, conflict in conflicts key i {
          terms = conflict.terms(listed)
          <li>"“" <TermLabel term={terms[0]}/> "” with “" <TermLabel term={terms[1]}/> "”"</li>
        }
      </ul>
    </div>
  }
}
