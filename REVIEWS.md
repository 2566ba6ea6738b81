# Reviews

## 2027-01-07, at 8042ab9
One small bug. I found no lost data, no key given twice and no move that differed from its preview.

### Bug: a replaced token can still create a project
**Input.** With ann's token, send the headers of `POST /projects`, and hold back its body,
`{"prefix": "LATE", "name": "x"}`. Half a second later the admin replaces her token, and a
`GET /projects` with the old one gets 401. A second after that, send the body.

It also happens with no slow client. Keep 12 of her projects locked for 1.5 seconds (I used psql),
and file two issues in each. Send `POST /projects`, which waits for its turn behind those, and
replace her token while it waits.

**Right answer.** 401 or 503, and no project. NOTES.md says: "Once a token is replaced, a write of
its that's still waiting gets 401 or 503, and saves nothing."

**What it did.** 201 both ways, and the project was saved, so its prefix is taken for good. The 24
waiting filings all got 401. The window is short: requests that waited 3.5 seconds or more got 503.

### For the owner to decide
- **Must a preview be prompt while its own account has hundreds of writes waiting?** README.md
  records this stall, and NOTES.md says that reads don't wait for a move. During a move of 5,000
  issues, the mover's preview between two other projects took 4 to 8 seconds, nearly the whole move.
  That was so in all five runs with 300 to 1,000 of her writes waiting, and not with 100. Her GETs and
  another account's calls stayed prompt, and no call failed. I don't count it as a bug, since it looks
  like the server library holding off a busy caller.
- **May an issue keep a number whose last holder has left the target?** This is NOTES.md's open
  question. Once APP-1 has moved out, WEB-1 moves in under a new number, and the preview leaves it out
  of `numbers_kept`. That departs from the ticket's words, but SPEC.md's rule on keys requires it.
- **Should an edit that leaves a preview's counts the same make it stale?** Preview WEB-1 and WEB-2,
  where WEB-1 has a label that the target lacks. Take the label off WEB-1, and put it on WEB-2. The
  commit succeeds, and it's WEB-2 that loses the label. Its move still records that it had it.
- **Should a replaced token be able to finish a read?** A preview whose body was held back, as in the
  bug, got 200 and showed a label that was added after the replacement. The window is as short.
- **May the target's members see the source's names?** Someone who's only in the target sees, in a
  moved issue's `moves`, a label that the move dropped. NOTES.md allows that, but the preview doesn't
  warn a lead who drops a label to hide it.

### What else I tried
All of it was against the built server, on Postgres 15.
- **Odd input:** names with quotes, braces, `NULL`, control characters, `ß` and `SS`, combining
  accents, or the text that a digest leaves out, each filed, edited and brought by a move. Also U+0000,
  null, misspelled and repeated fields, the largest key, and bad paging. `"statuses": []` gets 409 and
  not the usual statuses, which a test shows is meant.
- **Keeping numbers:** filling a gap, a clash, a renumbered issue beside kept ones, and coming back.
- **Several callers:** 16 for a minute on two copies, filing, editing, moving and changing labels and
  members in three projects. None got a 5xx, and each of 9,701 keys found its own issue. Postgres
  broke 14 deadlocks, which take a second each, and they were retried.
- **Repeats and a restart:** repeated writes with an `idempotency-key`, and `kill -9` during the
  largest commit, which moved nothing and used no numbers. Two retries at once then made it once.
- **Size:** moves of up to 5,000 issues with 20 labels each, in databases of up to 305,000 issues,
  with fresh and stale statistics. The slowest commit took 9 seconds. Forty of the largest previews at
  once took 2 seconds, and pages of the longest descriptions were fine.
