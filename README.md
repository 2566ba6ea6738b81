# Moving issues between projects

An issue tracker with an HTTP API, which keeps its data in Postgres. A lead can move issues to a
project that has other statuses, labels and members. Each issue gets a new key there, and its old
keys keep working.

## Running it
Build it with `stet build`, and start it on an empty database in Postgres 14 or later. It creates
its own tables, and several copies can share them. HOST and PORT default to 127.0.0.1 and 8080.
SQL_POOL is each copy's number of connections, 16 by default. During a move, reads may wait if it's
under 4, and other projects' writes if it's under 10.

    export ADMIN_TOKEN=$(openssl rand -hex 16)
    DATABASE_URL=postgres://localhost/issues tmp/main &

Then add an account and two projects, file an issue, and move it:

    api() { curl -s "127.0.0.1:8080$1" -H "Authorization: Bearer $TOKEN" ${2:+--json "$2"}; }
    field() { sed "s/.*\"$1\":\"\([^\"]*\)\".*/\1/"; }

    TOKEN=$ADMIN_TOKEN
    TOKEN=$(api /accounts '{"name": "ann"}' | field token)
    api /projects '{"prefix": "WEB", "name": "Website"}'
    api /projects '{"prefix": "APP", "name": "Apps", "statuses": [{"name": "Inbox", "kind": "todo"}]}'
    api /projects/WEB/issues '{"title": "Dark mode", "assignee": "ann"}'

    PREVIEW=$(api /projects/WEB/moves/preview '{"to": "APP", "issues": ["WEB-1"]}')
    echo "$PREVIEW"     # "To do" will become "Inbox".
    DIGEST=$(echo "$PREVIEW" | field digest)
    api /projects/WEB/moves '{"to": "APP", "issues": ["WEB-1"], "digest": "'$DIGEST'"}'
    api /issues/WEB-1   # This is APP-1 now, and has one move.

## Routes
| Route | Who | Body |
|-|-|-|
| `POST /accounts` | Admin | `name`. It returns a `token` |
| `POST /accounts/:name/token` | Admin | None. It replaces the token. For the admin's own, change ADMIN_TOKEN |
| `GET /projects` | Anyone signed in, who sees their own | |
| `POST /projects` | Anyone signed in, who becomes its lead | `prefix`, `name`, and optionally `statuses` |
| `GET /projects/:project`, `…/members`, `…/issues` | Member | |
| `PUT /projects/:project/members/:account` | Lead | `role`: `member` or `lead` |
| `POST /projects/:project/statuses` | Lead | `name`, and `kind`: `todo`, `in_progress`, `done` or `canceled` |
| `POST /projects/:project/labels`, `…/milestones` | Lead | `name` |
| `DELETE /projects/:project/members/:account`, `…/statuses/:id`, `…/labels/:id`, `…/milestones/:id` | Lead | |
| `POST /projects/:project/issues` | Member | `title`, and optionally `description`, `status`, `labels`, `milestone`, `assignee` and `parent` |
| `GET /issues/:key` | Member | None. Any former key works, and the reply has the issue's first 100 `moves`. For more, pass its `next` as `after` |
| `GET /issues/:key` | Member of a former key's project, who can't see the issue | None. The reply has only `moved`: the `to_key`, `moved_by` and `moved_at` of the move from that key |
| `PATCH /issues/:key` | Member | Any of the fields that it's filed with, except `parent` |
| `DELETE /issues/:key/parent` | Member | None. It detaches a subtask |
| `POST /projects/:project/moves/preview` | Lead | `to`, either `issues` or `select`, and optionally `statuses`, `labels`, `milestones`, `assignees`, `bring` and `keep_numbers` |
| `POST /projects/:project/moves` | Lead | The same, and the preview's `digest` |

Lists take `limit` and `after`, which is the last page's `next`. To retry a write to a project or
an issue safely, send it with an `idempotency-key` header. `GET /healthz` needs no token.

## What a move does
- Subtasks go with their parent, at any depth.
- A status becomes the target's of the same name and kind, or else its first of that kind.
- A label or a milestone becomes the target's of the same name, or else is dropped.
- To choose a match yourself, send a map such as `"labels": {"bug": "defect"}`. A status can only be
  matched to one of its own kind. Null drops a label or a milestone, even if the target has it.
- `"assignees": {"bo": "dee"}` hands Bo's moving issues to Dee, and null hands them to nobody. It
  applies once, so two people can swap. The preview lists these in `reassigned`.
- A choice has to name what the source has and, unless it's null, what the target already has.
- Anyone in the preview's `assignees_without_access` is unassigned.
- A commit gets 409 `blocked` if the preview has `blockers`: a named subtask whose parent would
  stay (`parent_stays`), a kind of status that the target lacks (`no_status_of_kind`), no issues
  (`nothing_to_move`), or additions that would pass one of the target's limits (`too_many`). It gets
  409 `stale_preview` if the preview would now differ.

## Handing over an area of work
    {"to": "APP", "select": {"labels": ["checkout"], "kinds": ["todo", "in_progress"]},
     "bring": ["statuses", "labels", "milestones", "members"]}

`select` may have the lists `statuses`, `kinds`, `labels`, `milestones` and `assignees`. An issue
matches if it fits some value in every list given, so `{}` matches all. Matching issues that have no
parent move, with all their subtasks. Other matching subtasks stay, and the preview lists them in
`left_behind`. A commit selects afresh.

`bring` needs a lead of both projects. For each sort that it lists, the target gains those that the
moving issues use, that you made no choice for, and whose name it lacks. The preview lists them in
`adds`. They keep the source's spelling and order, and come after the target's own. A status isn't
added if the target has its name under another kind. The members brought are assignees, and join as
plain members. The source keeps all its own.

## Keeping numbers
With `"keep_numbers": true`, WEB-412 becomes APP-412, unless APP has ever given out that key, even
to an issue that has since left. The preview lists the issues that would keep their numbers in
`numbers_kept`, but reserves nothing. The others block nothing, and take the numbers after the
target's highest, counting those kept. Filing goes on from the highest too, and doesn't fill the
gaps. A commit's reply is always in the order of the old numbers.

## What's proved, checked and tested
**Proved,** of the code that works out a move from the issues, the target and the options that it's
given:
- Each issue gets one of the target's statuses, of the kind that it had. So finished work isn't
  reopened, and unfinished work isn't closed.
- That status is the one that the lead chose, or else the one of the same name, or else the first of
  its kind.
- Each label and milestone becomes the one that the lead chose, or else the target's of the same
  name. It's dropped if the lead chose null or there's no match. An issue gains no others, and gets no
  label twice.
- An issue goes to whoever the lead chose for its assignee, or else keeps that assignee. It's
  unassigned if the lead chose nobody, or that person isn't a member of the target.
- If the lead's choices are accepted, none is dropped or made up, and none changes a status's kind.
- A move is blocked just when it has no issues, a subtask would leave without its parent, the target
  lacks a kind of status that's needed, or additions would take the target past 100 statuses, 1,000
  labels or 1,000 milestones. Each blocker that a preview lists is real.
- With `keep_numbers`, `numbers_kept` lists just the issues whose numbers are free in the target, and
  each of those keeps its number. The others get consecutive numbers.
- No two of the issues get the same key, and none gets one that was given out before
  (src/as_numbered.stet).
- `bring` adds just what the issues use, the lead made no choice for and the target lacks. A moved
  issue uses each addition.
- If statuses, labels, milestones or members are brought, each issue keeps its own. The exceptions are
  one that the lead made a choice for, and a status whose name the target has under another kind
  (src/as_brought.stet).
- A preview lists just the statuses, labels and milestones that the issues use, each with its match
  and its count. It also lists just the issues that would be unassigned or reassigned.
- A move takes the issues that its preview lists, changes them as it shows, and adds what's in its
  `adds` (src/as_previewed.stet).

**Proved,** of a commit:
- It asks for its locks, and only then reads the issues and works out the move afresh.
- It passes that move on to be saved only if its preview has the digest that the lead quoted.
- It asks for one new number for each issue that doesn't keep its own, above the highest that's kept,
  and the move uses those numbers.
- It asks to add to the target only if it found the caller to be a lead there.

A preview counts the issues that have each status, label and milestone, but doesn't name them. So if
a label goes from one moving issue to another after the preview, the commit may still go ahead.

**The proofs stop there.** They assume that a project's keys and names are unique, which the database
checks. They don't rule out a panic, which would undo the request. These are only tested:
- **Reading:** selecting the issues, finding all their subtasks and those left behind, and reading
  them, the target and the caller's role.
- **Options:** accepting valid choices, comparing names without regard to case, and giving the proved
  code the options that were sent and the target with its additions.
- **Numbers:** finding which are free in the target, and that the database's new ones are above all
  that were given out or kept.
- **Previews:** the order of their lists, and that a changed preview has another digest.
- **Saving:** locking the right projects and writing the result. That includes the order of
  additions, and that people who are brought join as plain members.

**Checked by the database on every write,** whichever route makes it:
- A key that has been given out is never changed, deleted or given to a second issue.
- A subtask is in its parent's project.
- An issue's status, labels, milestone and assignee belong to its project.
- A move keeps the kind of the issue's status, and leaves a record that can't be changed or deleted.
- The admin has no token but ADMIN_TOKEN.

**Only tested:**
| Rule | Where |
|-|-|
| Former keys find their issue and its moves, and what's saved is what was previewed | src/against_model.tests compares the server with a plain model |
| A move and its additions are all or nothing, whatever fails or races with it | src/moves.tests and src/handover.tests, in some of the possible faults and orders |
| A preview, or a move that's refused or fails, uses up no numbers | src/kept_numbers.tests, in some of the possible faults and orders |
| Who may use each route, even if their access ends while they wait to write, or their token is replaced while any request waits | src/main.tests, src/lost_access.tests and src/replaced_tokens.tests |
| Replies tell an outsider nothing about an issue, apart from `moved` and the gaps in ids (see NOTES.md) | src/hidden.tests and src/handover.tests |
| Reads and previews don't wait for a move, or behind the writes that do | src/turns.tests, test/crowd.py and slow/largest_move.py |
| One account's waiting writes hold up neither another's writes to an idle project, nor the replacing of a token | src/turns.tests, src/replaced_tokens.tests and test/crowd.py |
| A move or a new issue is dated after its wait | src/dates.tests |
| A move's cost doesn't grow with the issues that stay or with other projects, apart from the search that a `select` makes | test/what_stays.py |
| The limits on sizes and counts | src/limits.tests and slow/largest_move.py |
| A lookup or a list works however many moves, issues, members or projects there are | src/growth.tests |
| Long names or deep subtasks don't multiply a move's memory or the rows that it reads, the largest handover arrives whole, and the largest move keeps the numbers that it can | test/costly_moves.py |

The scripts in test/ need psql.

slow/largest_move.py moves 5,000 issues with 20 labels each, which takes about 5 seconds, while 600
writes wait. Filing those takes about a minute, so `stet test --scripts` leaves it out. After
`stet build`, run:

    DATA=$(mktemp -d) PORT=8090 PROGRAM=tmp/main kit/bin/with-database slow/largest_move.py
