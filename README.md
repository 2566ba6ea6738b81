# Moving issues between projects

This is an issue tracker for teams that reorganize. A project's lead can move its issues to another
project, which may have other statuses, labels and members. The lead previews the move, sees how
everything will map, and then commits it. Each issue gets a new key, and its old keys keep working.

It's an HTTP service that keeps its data in Postgres.

## Trying it
You need Stet, Postgres 14 or later, and curl. From the project's folder, build the server and start
it on a new, empty database:

    stet build
    export ADMIN_TOKEN=$(openssl rand -hex 16)
    DATA=$(mktemp -d) kit/bin/with-database tmp/main &
    until curl -sf 127.0.0.1:8080/healthz; do sleep 1; done

In the same shell, add an account and two projects, file an issue, and move it:

    api() { curl -s "127.0.0.1:8080$1" -H "Authorization: Bearer $TOKEN" ${2:+--json "$2"}; echo; }
    field() { sed "s/.*\"$1\":\"\([^\"]*\)\".*/\1/"; }

    TOKEN=$ADMIN_TOKEN
    TOKEN=$(api /accounts '{"name": "ann"}' | field token)
    api /projects '{"prefix": "WEB", "name": "Website"}'
    api /projects '{"prefix": "APP", "name": "Apps", "statuses": [{"name": "Inbox", "kind": "todo"}]}'
    api /projects/WEB/issues '{"title": "Dark mode", "assignee": "ann"}'

    PREVIEW=$(api /projects/WEB/moves/preview '{"to": "APP", "issues": ["WEB-1"]}')
    echo "$PREVIEW"
    DIGEST=$(echo "$PREVIEW" | field digest)
    api /projects/WEB/moves '{"to": "APP", "issues": ["WEB-1"], "digest": "'$DIGEST'"}'
    api /issues/WEB-1

The preview shows that "To do" will become "Inbox", and its `digest` tells the commit which preview
you agreed to. The last reply shows that WEB-1 is now APP-1, and lists its one move. To stop the
server and its database, run `kill $!`.

## Settings
To use a database of your own, set DATABASE_URL and run `tmp/main`. The server creates its own
tables, and several copies of it can share them.

| Setting | What it is |
|-|-|
| ADMIN_TOKEN | The token of the admin, who adds accounts. It needs at least 16 bytes. |
| DATABASE_URL | The database's address, such as `postgres://localhost/issues`. |
| HOST and PORT | Where the server listens, which is 127.0.0.1 and 8080 by default. |
| SQL_POOL | Each copy's number of connections, which is 16 by default. During a move, reads may wait if it's under 4, and other projects' writes if it's under 10. |

## Routes
| Route | Who | Body |
|-|-|-|
| `POST /accounts` | Admin | `name`. It returns a `token` |
| `POST /accounts/:name/token` | Admin | None. It replaces the token. For the admin's own, change ADMIN_TOKEN |
| `GET /projects` | Anyone signed in, who sees their own | |
| `POST /projects` | Anyone signed in, who becomes its lead | `prefix`, `name`, and optionally `statuses` |
| `GET /projects/:project`, `…/members`, `…/issues` | Member | |
| `PUT /projects/:project/members/:account` | Lead | `role`: `member` or `lead` |
| `POST /projects/:project/statuses` | Lead | `name`, and `kind`: `todo`, `in_progress`, `done` or `canceled` |
| `POST /projects/:project/labels`, `…/milestones` | Lead | `name` |
| `DELETE /projects/:project/members/:account`, `…/statuses/:id`, `…/labels/:id`, `…/milestones/:id` | Lead | |
| `POST /projects/:project/issues` | Member | `title`, and optionally `description`, `status`, `labels`, `milestone`, `assignee` and `parent` |
| `GET /issues/:key` | Member | None. Any former key works, and the reply has the issue's first 100 `moves`. For more, pass its `next` as `after` |
| `GET /issues/:key` | Member of a former key's project, who can't see the issue | None. The reply has only `moved`: the `to_key`, `moved_by` and `moved_at` of the move from that key |
| `PATCH /issues/:key` | Member | Any of the fields that it's filed with, except `parent` |
| `DELETE /issues/:key/parent` | Member | None. It detaches a subtask |
| `POST /projects/:project/moves/preview` | Lead | `to`, either `issues` or `select`, and optionally `statuses`, `labels`, `milestones`, `assignees`, `bring` and `keep_numbers` |
| `POST /projects/:project/moves` | Lead | The same, and the preview's `digest` |

Lists take `limit` and `after`, which is the last page's `next`. To retry a write to a project or
an issue safely, send it with an `idempotency-key` header. `GET /healthz` needs no token.
NOTES.md has the limits and the finer rules.

## What a move does
- Subtasks go with their parent, at any depth.
- A status becomes the target's of the same name and kind, or else its first of that kind.
- A label or a milestone becomes the target's of the same name, or else is dropped.
- To choose a match yourself, send a map such as `"labels": {"bug": "defect"}`. A status can only be
  matched to one of its own kind. Null drops a label or a milestone, even if the target has it.
- `"assignees": {"bo": "dee"}` hands Bo's moving issues to Dee, and null hands them to nobody. It
  applies once, so two people can swap. The preview lists these in `reassigned`.
- A choice has to name what the source has and, unless it's null, what the target already has.
- Anyone in the preview's `assignees_without_access` is unassigned.
- A commit gets 409 `blocked` if the preview has `blockers`: a named subtask whose parent would
  stay (`parent_stays`), a kind of status that the target lacks (`no_status_of_kind`), no issues
  (`nothing_to_move`), or additions that would pass one of the target's limits (`too_many`). It gets
  409 `stale_preview` if the preview would now differ.
- A preview counts the issues that have each status, label and milestone, but doesn't name them. So if
  a label passes from one moving issue to another after the preview, the commit may still go ahead.

## Handing over an area of work
A move can describe its issues instead of naming them, and bring along what the target lacks:

    {"to": "APP", "select": {"labels": ["checkout"], "kinds": ["todo", "in_progress"]},
     "bring": ["statuses", "labels", "milestones", "members"]}

`select` may have the lists `statuses`, `kinds`, `labels`, `milestones` and `assignees`. An issue
matches if it fits some value in every list given, so `{}` matches all. Matching issues that have no
parent move, with all their subtasks. Other matching subtasks stay, and the preview lists them in
`left_behind`. A commit selects afresh.

`bring` needs a lead of both projects. For each sort that it lists, the target gains those that the
moving issues use, that you made no choice for, and whose name it lacks. The preview lists them in
`adds`. They keep the source's spelling and order, and come after the target's own. A status isn't
added if the target has its name under another kind. The members brought are assignees, and join as
plain members. The source keeps all its own.

## Keeping numbers
With `"keep_numbers": true`, WEB-412 becomes APP-412, unless APP has ever given out that key, even
to an issue that has since left. The preview lists the issues that would keep their numbers in
`numbers_kept`, but reserves nothing. The others block nothing. As in any move, they take the
numbers after the target's highest, counting those kept, in the order of their old numbers. Filing
goes on from the highest too, and doesn't fill the gaps. A commit's reply is always in the order of
the old numbers.

## What's proved, and what's only tested
Working out a move is proved. Reading its inputs from the database and writing its result are only
tested, and so is the rest of the tracker.

### Proved
Given the issues, the target and the lead's options, these hold for every move:
- **Statuses.** Each issue gets one of the target's statuses, of the kind that it had. So finished
  work isn't reopened, and unfinished work isn't closed.
- **Matches.** Statuses, labels, milestones and assignees are matched by the rules under "What a move
  does". If the lead's choices are accepted, none is dropped or made up.
- **Blockers.** A move is blocked just when one of the four blockers above applies, and each that a
  preview lists is real.
- **Keys.** No two issues get the same key, and none gets one that was given out before. With
  `keep_numbers`, each keeps its number if that's free.
- **Bringing.** `bring` adds just what the issues use, the lead made no choice for and the target
  lacks, and a moved issue uses each addition.
- **Previews.** A move takes the issues that its preview lists, changes them as it shows, and adds
  what's in its `adds`.
- **Commits.** A commit asks for its locks before it reads the issues, and passes on to be saved only
  a move whose preview has the digest that the lead quoted. It asks to add to the target only if it
  found the caller to be a lead there.

The proofs assume that a project's keys and names are unique, which the database checks, and that
what it says of the target's numbers is right, which is only tested. They don't rule out a panic,
which would undo the request.

### Checked by the database
Postgres refuses any write that would break one of these rules, whichever route makes it:
- A key that has been given out is never changed, deleted or given to a second issue.
- An issue's parent, status, labels, milestone and assignee all belong to its project.
- A move keeps the kind of the issue's status, and leaves a record that can't be changed or deleted.
- The admin has no token but ADMIN_TOKEN.

### Only tested
The .tests files are in src/, and the scripts are in test/ and slow/.

| What's tested | Where |
|-|-|
| The proved code is given the right issues, subtasks and options, and the target with its additions. A move accepts valid choices, and compares names without regard to case. | against_model.tests compares the server with a plain model |
| A preview's lists are in order, and a changed preview has another digest. | against_model.tests, preview.tests |
| What's saved is what was previewed, with additions in order and people as plain members. Former keys find their issue and its moves. | against_model.tests, handover.tests |
| The database tells which numbers are free, and its new ones are above all that were given out or kept. | kept_numbers.tests |
| A move locks the right projects, and is all or nothing. One that fails adds nothing and uses up no numbers. Only some of the possible faults and races are tried. | moves.tests, handover.tests, kept_numbers.tests |
| Only the right people may use each route, even if their access ends or their token is replaced while they wait. | main.tests, lost_access.tests, replaced_tokens.tests |
| Replies tell an outsider nothing about an issue, apart from `moved` and the gaps in ids. | hidden.tests, handover.tests |
| Reads and previews don't wait for a move. One account's waiting writes hold up neither another's writes to an idle project, nor the replacing of a token. | turns.tests, replaced_tokens.tests, crowd.py |
| A move or a new issue is dated after its wait. | dates.tests |
| A move's cost doesn't grow with the issues that stay or with other projects, apart from the search that a `select` makes. | what_stays.py |
| The limits are kept, the largest moves work, and no reply keeps growing with what's stored. | limits.tests, growth.tests, costly_moves.py, largest_move.py |

## Running the checks
`stet prove` proves the claims, and `stet test --scripts` runs the tests and the scripts in test/,
which need psql.

slow/largest_move.py moves 5,000 issues with 20 labels each while 600 writes wait. The move takes
about 6 seconds, but filing its issues takes nearly a minute, so you run that script by hand. After
`stet build`, run:

    DATA=$(mktemp -d) PORT=8090 PROGRAM=tmp/main kit/bin/with-database slow/largest_move.py
