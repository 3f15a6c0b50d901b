// Clauses with all of their options, to read.
import ../../share/clauses { Clause }

pub view ClauseList(listed: List<Clause>) {
  <dl class="terms" aria-label="Clauses and options">
    for i, clause in listed key i {
      <div>
        <dt>"{i + 1}. {clause.title}"</dt>
        <dd>
          <ol type="a">
            for j, option in clause.options key j { <li>{option.wording}</li> }
          </ol>
        </dd>
      </div>
    }
  </dl>
}
