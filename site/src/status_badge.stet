import ../../src/docket { Status }

pub table status_label(status: Status) -> Str {
  :inviting       => "Waiting for lawyers"
  :preparing      => "Preparing"
  :scoring        => "Scoring"
  :overdue        => "Deadline passed"
  :proposed       => "Proposal made"
  :between_rounds => "Between rounds"
  :out_of_rounds  => "Round limit reached"
  :settled        => "Settled"
  :closed         => "Closed"
}

pub view StatusBadge(status: Status) {
  <span
    class="badge"
    class.primary={status is :scoring | :proposed}
    class.warning={status is :overdue | :out_of_rounds}
    class.success={status is :settled}
  >
    {status_label(status)}
  </span>
}
