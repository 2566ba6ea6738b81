# Reviews

## 2027-01-07, a second look, at b494510
One new bug, about speed. I found no lost data and no wrong answer. The code hasn't changed since the
review below, so its bug and its questions still stand.

### Bug: among many small projects, moving large families out of a big one takes minutes, or fails
**Input.** Add 1,000 projects with 10 issues each, and an empty APP. Give WEB 300,000 plain issues,
and five more that have 999 subtasks each. Let Postgres analyze the tables. Then preview and commit a
move of those five to APP, which is 5,000 issues with no labels. Half a second into the commit, file
an issue in WEB.

**Right answer.** The commit takes seconds, and the filing then gets 201. It's within every limit in
NOTES.md, and README.md gives 5 to 10 seconds for the largest move. The same move takes 2 seconds if
the small projects aren't there, and so does a move of 5,000 of WEB's plain issues if they are.

**What it did.** The time grows with the number of issues that stay in WEB. In the last row the move
couldn't be made: both tries got 503, "it may have been done", and the issues stayed in WEB.

| Small projects | WEB's plain issues | Moving 5,000 of those | Moving the five families | The filing |
|-|-|-|-|-|
| None | 300,000 | 2 s | 2 s | 201 |
| 1,000 of 10 issues | 100,000 | 2 s | 18 s | Not tried |
| 1,000 of 10 issues | 300,000 | 2 s | 59 s | 503 after 30 s |
| 3,000 of 3 issues | 300,000 | 2 s | 59 s | 503 after 30 s |
| 4,000 of 15 issues | 900,000 | 2 s | 503 after 2 minutes | 503 after 30 s |

The row with 100,000 used only the API and autovacuum. For the others I added WEB's plain issues by
psql, as test/costly_moves.py does, and ran `vacuum analyze`.

It takes this shape of data. With 2,000 small projects and 100,000 issues in WEB, moving families of
1,000 took 15 seconds, and families of 100 took 2. So a team with a few dozen projects, or only
small families, is unlikely to see it.

### For the owner to decide
- **Should `moved_at` be when the move was asked for, or when it was saved?** A commit that waited 40
  seconds for its target was dated 40 seconds before it took effect, and lookups in between still
  showed the old key. An issue's moves stayed in order.

### What else I tried
All of it was against the built server, on Postgres 15, and found nothing.
- **Reads during moves:** a parent and its subtask went back and forth 1,183 times, among lookups,
  lists, previews and edits. No reply showed half a move or showed an outsider the issue, and the
  history's pages had every move.
- **Faults during a commit of 5,000:** the database's connections cut, the client hanging up, SIGTERM,
  and one copy frozen while another took a write. Each moved all or none, and after a retry with the
  same `idempotency-key` it had been made once. With `SQL_POOL=1` a read waited, and nothing failed.
- **Waiting:** behind a 40-second lock, a filing got 503 at 30 seconds and saved nothing, and a commit
  went through.
- **Operating it:** four copies starting at once on an empty database, and `pg_dump` and a restore.
  Also the last ticket's build beside this one, whose digests and idempotency keys still worked, and
  which filed above a kept number.
- **Repeats after a change:** once the issue had moved away or come back, the token was replaced, or
  the caller had stepped down or been removed. None wrote twice or showed anything new.
- **Input:** null and wrong types in an edit, broken UTF-8, names of nearly 2 MB made of combining
  marks, names that grow when they're compared, 120,000 choices, another project's status id, and
  paging through members whose names differ only in punctuation.

## 2027-01-07, at 8042ab9
One small bug. I found no lost data, no key given twice and no move that differed from its preview.

### Bug: a replaced token can still create a project
**Input.** With ann's token, send the headers of `POST /projects`, and hold back its body,
`{"prefix": "LATE", "name": "x"}`. Half a second later the admin replaces her token, and a
`GET /projects` with the old one gets 401. A second after that, send the body.

It also happens with no slow client. Keep 12 of her projects locked for 1.5 seconds (I used psql),
and file two issues in each. Send `POST /projects`, which waits for its turn behind those, and
replace her token while it waits.

**Right answer.** 401 or 503, and no project. NOTES.md says: "Once a token is replaced, a write of
its that's still waiting gets 401 or 503, and saves nothing."

**What it did.** 201 both ways, and the project was saved, so its prefix is taken for good. The 24
waiting filings all got 401. The window is short: requests that waited 3.5 seconds or more got 503.

### For the owner to decide
- **Must a preview be prompt while its own account has hundreds of writes waiting?** README.md
  records this stall, and NOTES.md says that reads don't wait for a move. During a move of 5,000
  issues, the mover's preview between two other projects took 4 to 8 seconds, nearly the whole move.
  That was so in all five runs with 300 to 1,000 of her writes waiting, and not with 100. Her GETs and
  another account's calls stayed prompt, and no call failed. I don't count it as a bug, since it looks
  like the server library holding off a busy caller.
- **May an issue keep a number whose last holder has left the target?** This is NOTES.md's open
  question. Once APP-1 has moved out, WEB-1 moves in under a new number, and the preview leaves it out
  of `numbers_kept`. That departs from the ticket's words, but SPEC.md's rule on keys requires it.
- **Should an edit that leaves a preview's counts the same make it stale?** Preview WEB-1 and WEB-2,
  where WEB-1 has a label that the target lacks. Take the label off WEB-1, and put it on WEB-2. The
  commit succeeds, and it's WEB-2 that loses the label. Its move still records that it had it.
- **Should a replaced token be able to finish a read?** A preview whose body was held back, as in the
  bug, got 200 and showed a label that was added after the replacement. The window is as short.
- **May the target's members see the source's names?** Someone who's only in the target sees, in a
  moved issue's `moves`, a label that the move dropped. NOTES.md allows that, but the preview doesn't
  warn a lead who drops a label to hide it.

### What else I tried
All of it was against the built server, on Postgres 15.
- **Odd input:** names with quotes, braces, `NULL`, control characters, `ß` and `SS`, combining
  accents, or the text that a digest leaves out, each filed, edited and brought by a move. Also U+0000,
  null, misspelled and repeated fields, the largest key, and bad paging. `"statuses": []` gets 409 and
  not the usual statuses, which a test shows is meant.
- **Keeping numbers:** filling a gap, a clash, a renumbered issue beside kept ones, and coming back.
- **Several callers:** 16 for a minute on two copies, filing, editing, moving and changing labels and
  members in three projects. None got a 5xx, and each of 9,701 keys found its own issue. Postgres
  broke 14 deadlocks, which take a second each, and they were retried.
- **Repeats and a restart:** repeated writes with an `idempotency-key`, and `kill -9` during the
  largest commit, which moved nothing and used no numbers. Two retries at once then made it once.
- **Size:** moves of up to 5,000 issues with 20 labels each, in databases of up to 305,000 issues,
  with fresh and stale statistics. The slowest commit took 9 seconds. Forty of the largest previews at
  once took 2 seconds, and pages of the longest descriptions were fine.
