# Moving issues between projects

An issue tracker with an HTTP API, which keeps its data in Postgres. A lead can move issues to a
project that has other statuses, labels and members. Each issue gets a new key there, and its old
keys keep working.

## Running it
Build it with `stet build`, and start it on an empty database in Postgres 14 or later. It creates
its own tables, and several copies can share them. HOST and PORT default to 127.0.0.1 and 8080.
SQL_POOL is each copy's number of connections, 16 by default. During a move, reads may wait if it's
under 4, and other projects' writes if it's under 10.

    export ADMIN_TOKEN=$(openssl rand -hex 16)
    DATABASE_URL=postgres://localhost/issues tmp/main &

Then add an account and two projects, file an issue, and move it:

    api() { curl -s "127.0.0.1:8080$1" -H "Authorization: Bearer $TOKEN" ${2:+--json "$2"}; }
    field() { sed "s/.*\"$1\":\"\([^\"]*\)\".*/\1/"; }

    TOKEN=$ADMIN_TOKEN
    TOKEN=$(api /accounts '{"name": "ann"}' | field token)
    api /projects '{"prefix": "WEB", "name": "Website"}'
    api /projects '{"prefix": "APP", "name": "Apps", "statuses": [{"name": "Inbox", "kind": "todo"}]}'
    api /projects/WEB/issues '{"title": "Dark mode", "assignee": "ann"}'

    PREVIEW=$(api /projects/WEB/moves/preview '{"to": "APP", "issues": ["WEB-1"]}')
    echo "$PREVIEW"     # "To do" will become "Inbox".
    DIGEST=$(echo "$PREVIEW" | field digest)
    api /projects/WEB/moves '{"to": "APP", "issues": ["WEB-1"], "digest": "'$DIGEST'"}'
    api /issues/WEB-1   # This is APP-1 now, and has one move.

## Routes
| Route | Who | Body |
|-|-|-|
| `POST /accounts` | Admin | `name`. It returns a `token` |
| `POST /accounts/:name/token` | Admin | None. It replaces the token. For the admin's own, change ADMIN_TOKEN |
| `GET /projects` | Anyone signed in, who sees their own | |
| `POST /projects` | Anyone signed in, who becomes its lead | `prefix`, `name`, and optionally `statuses` |
| `GET /projects/:project`, `…/members`, `…/issues` | Member | |
| `PUT /projects/:project/members/:account` | Lead | `role`: `member` or `lead` |
| `POST /projects/:project/statuses` | Lead | `name`, and `kind`: `todo`, `in_progress`, `done` or `canceled` |
| `POST /projects/:project/labels`, `…/milestones` | Lead | `name` |
| `DELETE /projects/:project/members/:account`, `…/statuses/:id`, `…/labels/:id`, `…/milestones/:id` | Lead | |
| `POST /projects/:project/issues` | Member | `title`, and optionally `description`, `status`, `labels`, `milestone`, `assignee` and `parent` |
| `GET /issues/:key` | Member | None. Any former key works, and the reply has the issue's first 100 `moves`. For more, pass its `next` as `after` |
| `PATCH /issues/:key` | Member | Any of the fields that it's filed with, except `parent` |
| `DELETE /issues/:key/parent` | Member | None. It detaches a subtask |
| `POST /projects/:project/moves/preview` | Lead | `to`, `issues`, and optionally `statuses`, `labels` and `milestones` |
| `POST /projects/:project/moves` | Lead | The same, and the preview's `digest` |

Lists take `limit` and `after`, which is the last page's `next`. To retry a write to a project or
an issue safely, send it with an `idempotency-key` header. `GET /healthz` needs no token.

## What a move does
- Subtasks go with their parent, at any depth.
- A status becomes the target's of the same name and kind, or else its first of that kind.
- A label or a milestone becomes the target's of the same name, or else is dropped.
- To choose a match yourself, send a map such as `"labels": {"bug": "defect"}`. A status can only be
  matched to one of its own kind.
- Anyone in the preview's `assignees_without_access` is unassigned.
- A commit gets 409 `blocked` if the preview has `blockers`: a subtask whose parent would stay, or a
  kind of status that the target lacks. It gets 409 `stale_preview` if the preview would now differ.

## What's proved, checked and tested
**Proved,** of the code that works out a move from the issues and the target that it's given:
- Each issue gets one of the target's statuses, of the kind that it had. So finished work isn't
  reopened, and unfinished work isn't closed.
- That status is the one that the lead chose, or else the one of the same name, or else the first.
- An issue gets the target's match for each of its labels, once, and for its milestone, and nothing
  else. The match is the lead's choice, or else has the same name.
- If a request's choices are accepted, none is dropped or made up, and none changes a status's kind.
- No subtask leaves without its parent. That and a missing kind are all that block a move, and
  each blocker that a preview lists is real.
- The issues get consecutive numbers in the target, so no two of them get the same key.
- An issue's assignee is kept if they're a member of the target, and otherwise it has none.
- A preview lists just the statuses, labels and milestones that the issues use, each with its match
  and its count, and just the issues that would be unassigned.
- A move does what its preview showed, to the issues that it listed (src/as_previewed.stet). This
  assumes that a project's keys and names are unique, which the database checks.

It's also proved that a commit reads the issues after the call that takes its locks, and hands over
for saving only a move whose preview has the digest that the lead quoted. That move is the one that
it read, and has the numbers that it took, one for each issue.

The proofs stop there, and don't rule out a panic, which would undo the request. These are only
tested: reading the issues and the target, finding subtasks, looking up a name without regard to
case, accepting valid choices, that a changed preview has another digest, taking the locks and the
numbers in the right projects, and saving the result.

**Checked by the database on every write,** whichever route makes it:
- A key that has been given out is never changed, deleted or given to a second issue.
- A subtask is in its parent's project.
- An issue's status, labels, milestone and assignee belong to its project.
- A move keeps the kind of the issue's status, and leaves a record that can't be changed or deleted.
- The admin has no token but ADMIN_TOKEN.

**Only tested:**
| Rule | Where |
|-|-|
| Former keys find their issue and its moves, and what's saved is what was previewed | src/against_model.tests compares the server with a plain model |
| A move is all or nothing, whatever fails or races with it | src/moves.tests, in some of the possible faults and orders |
| Who may use each route, even if their access or their token ends while they wait | src/main.tests and src/turns.tests |
| Replies tell an outsider nothing about an issue, apart from the gaps in ids (see NOTES.md) | src/hidden.tests |
| Reads don't wait for a move, or behind the writes that do | src/turns.tests and slow/largest_move.py |
| The limits on sizes and counts | src/limits.tests and slow/largest_move.py |
| A lookup or a list works however many moves, issues, members or projects there are | src/growth.tests |
| Long names or deep subtasks don't multiply a move's memory or the rows that it reads | test/costly_moves.py, which needs psql |

slow/largest_move.py moves 5,000 issues with 20 labels each, which takes 5 to 10 seconds, while 600
writes wait.

Filing those takes about a minute, so `stet test --scripts` leaves it out. After `stet build`, run:

    DATA=$(mktemp -d) PORT=8090 PROGRAM=tmp/main kit/bin/with-database slow/largest_move.py
