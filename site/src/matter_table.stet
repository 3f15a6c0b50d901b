// The table of someone's matters.
import fields
import locale
import extra/data_table { DataTable, column }
import ../../src/docket { Entry, Move }
import ./status_badge { StatusBadge, status_label }

// The table searches and sorts these fields, so they hold the words that it shows.
data Row {
  id: Text,
  title: Text,
  parties: Text,
  role: Text,
  status: docket.Status,
  standing: Text,
  your_move: Text,
  rounds: Int,
  opened_at: Moment,
  last_activity: Moment,
}

Row is fields.Fields

fn Row.new(entry: Entry) -> Row {
  Row {
    id: entry.id,
    title: entry.title,
    parties: entry.parties,
    role: if entry.client is some(client) { "Lawyer for {client}" } else { "Mediator" },
    status: entry.status,
    standing: status_label(entry.status),
    your_move: if entry.your_move is some(move) { move_label(move) } else { "" },
    rounds: entry.round_count,
    opened_at: entry.opened_at,
    last_activity: entry.last_activity,
  }
}

table move_label(move: Move) -> Str {
  :invite_again     => "Invite another lawyer"
  :list_clauses     => "List the clauses"
  :revise_conflicts => "Revise the conflicts"
  :open_round       => "Open a round"
  :extend_deadline  => "Extend the deadline"
  :close            => "Close the matter"
  :score            => "Score and seal"
  :answer           => "Answer the proposal"
}

pub view MatterTable(entries: List<Entry>) {
  live rows = entries.map(entry => Row(entry))
  live columns = [
    column("title", "Matter", also_shows: ["parties"]),
    column("role", "You are"),
    column("standing", "Status", filter: true),
    column("your_move", "Your move"),
    column("rounds", "Rounds", numeric: true),
    column("opened_at", "Opened", searchable: false),
    column("last_activity", "Last activity", searchable: false),
  ]
  live table = data_table.table(@rows, row => row.id, @columns)

  <DataTable table={@table} label="Matters" class="matters">
    view cell(row, field) {
      match field {
        "title" => {
          <div class="matter">
            <a class="row-link" href="/matters/{row.id}">{row.title}</a>
            <small class="muted">{row.parties}</small>
          </div>
        }
        "standing" => <StatusBadge status={row.status}/>
        "your_move" => <strong class="primary">{row.your_move}</strong>
        "opened_at" => "{locale.moment_date(row.opened_at)}"
        "last_activity" => "{locale.date_time(row.last_activity)}"
        else => "{@table.cell_text(row, field)}"
      }
    }
  </DataTable>
}
