// Each issue's moves. They keep names and not ids, so that a label or a status can be deleted
// later.
import error
import json { Json }
import sql { Row }
import server/db { Tx }
import server/row
import ./access { Lead, OnFormerKey, OnIssue }
import ./catalog { Kind }
import ./issue_key { Key }
import ./mapping { Fields }
import ./plan { Step }

pub data Snapshot {
  status: Text,
  status_kind: Kind,
  labels: List<Text>,
  milestone: Text?,
  assignee: Text?,
}

pub Snapshot is Json {
  is_saved = true
  writes_null = true
}

fn snapshot(fields: Fields) -> json.AsText<Snapshot> {
  json.AsText(Snapshot {
    status: fields.status.name,
    status_kind: fields.status.kind,
    labels: fields.labels.map(label => copy label.name),
    milestone: fields.milestone?.name,
    assignee: fields.assignee,
  })
}

data NewMove is Row {
  issue_id: Int,
  from_key: Key,
  to_key: Key,
  moved_by: Text,
  moved_at: Moment,
  before: json.AsText<Snapshot>,
  after: json.AsText<Snapshot>,
}

// It writes in batches, since a large move's snapshots would take too much memory all at once.
pub fn record(edit tx: Tx, lead: Lead, steps: [Step]) {
  // The column's default is when the transaction began, which is before it waited for its locks.
  moved_at = row.required(tx.one<Moment>("select clock_timestamp()"))
  for batch in steps.chunks(200) {
    moves = batch.map(step => NewMove {
      issue_id: step.issue_id,
      from_key: step.from_key,
      to_key: step.to_key,
      moved_by: lead.member.account,
      moved_at,
      before: snapshot(step.before),
      after: snapshot(step.after),
    })

    _ = tx.insert_all(lead.new_moves(), moves)
  }
}

pub data Move {
  from_key: Key,
  to_key: Key,
  moved_by: Text,
  moved_at: Moment,
  before: json.AsText<Snapshot>,
  after: json.AsText<Snapshot>,
}

pub Move is Row
pub Move is Json

// `next` is only there if more moves follow. It's the last one's `from_key`, since a cursor with
// its id would tell how many moves other projects have made.
pub data MovesPage { moves: List<Move>, next: Key? }
pub MovesPage is Json

const page_size = 100

// Returns the oldest moves, or those that follow the one from the key `after`.
pub fn moves_of(edit tx: Tx, on: OnIssue, after: Key?) -> MovesPage {
  after_id = after.map(key => {
    id = tx.one<Int>("select id from {on.moves()} where from_key = {key}")
    error.check_field("after", id, "isn't a former key of this issue")
  })

  var moves = tx.all<Move>(
    "select * from {on.moves()} where id > {after_id else 0} order by id limit {page_size + 1}"
  )
  if moves.size <= page_size { return MovesPage { moves, next: none } }

  moves.truncate(page_size)
  MovesPage { next: moves[page_size - 1].from_key, moves }
}

// All that the project an issue has left is told about it.
pub data Departure { to_key: Key, moved_by: Text, moved_at: Moment }
pub Departure is Row
pub Departure is Json

pub fn departure(edit tx: Tx, on: OnFormerKey) -> Departure {
  row.required(tx.one<Departure>("select to_key, moved_by, moved_at from {on.move()}"))
}
