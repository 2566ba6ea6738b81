# Notes

## Rules that must always hold
1. A key is never given to a second issue. Every key that an issue has had still finds it, along
   with its moves.
2. A subtask always lives in its parent's project.
3. An issue's status, labels, milestone and assignee all belong to the project that it's in.
4. A move never reopens finished work or closes unfinished work.
5. A move does just what its preview showed, to all of its issues or to none. Every issue in
   `numbers_kept` keeps its number, the target gains exactly what's in `adds`, and a moved issue
   uses each addition.
6. A preview, or a move that's refused or fails, adds nothing to the target and uses up none of its
   numbers.
7. Only a project's members see or change its issues, and only its leads move them out. A member of
   a former key's project who can't see the issue learns only of the move from that key: its
   `to_key`, `moved_by` and `moved_at`.
8. Only someone who leads a project when the write is saved adds statuses, labels, milestones or
   members to it.
9. Once a token is replaced, any request of its that's still waiting for its body, its turn or a
   busy project gets 401 or 503, and saves nothing. If it repeats a write that was saved, it gets
   409 `already_done`, without the reply. A write that's already being carried out finishes, and the
   replacement waits for no write.
10. With the usual settings, one account's waiting writes never hold up another's writes to an idle
    project.
11. A move's time depends on what moves, and not on what stays or on other projects. This doesn't
    cover the search that a `select` makes, which may read issues that fit one of its lists and not
    another. The owner measured 0.3 seconds with 300,000 such issues, and accepts that.

## Other rules

### Access
- A project that you don't belong to, and its issues, get 404, apart from the lookup in rule 7,
  which ignores the key in `after`. The admin has no special access, but can take over any account
  by replacing its token.
- Ids are counted across all projects, so their gaps tell how much was added elsewhere. That isn't
  kept secret, and nor is whether a prefix is taken.
- An issue's moves show its fields before and after to the members of its present project, including
  names from projects that they aren't in, and names that a move dropped.

### Accounts, projects and issues
- An account's name is 1 to 40 lower-case letters, digits, hyphens or underscores. A prefix is 2 to
  10 capital letters or digits, and begins with a letter. Neither ever changes, and accounts,
  projects and issues can't be deleted.
- A key has one spelling, so `web-1` and `WEB-01` find nothing. A former key works wherever a key
  does, including in an edit, as a parent and in a move.
- A project always has a lead, and a status of the kind `todo`. New issues start in the first of
  those, unless they name another. A project that lists no statuses gets To do, In progress, Done
  and Canceled.
- Names of statuses, labels and milestones are compared without regard to case or outer spaces. They
  can't be renamed, and can't be deleted while an issue uses them.
- Removing a member unassigns their issues in that project.

### Moves
- A move gets 400 unless its lead is a member of the target. If `bring` lists anything they must
  lead the target, even if nothing would be added.
- A move that chooses two different matches for one name, as for `bug` and `Bug`, gets 400. Null
  counts as a match.
- In `select`, a list that's null gets 400, as an empty one does, so that it can't widen a move.
  Repeating a value there or in `bring` makes no difference.
- An entry in `assignees` applies if a moving issue is assigned to its account, even if it hands
  the issue to the same person.
- Each issue's new number is decided by itself, subtask or not. It can keep its number even if the
  target's numbering is already past it, but an issue that comes back to a project gets a new key
  there. A preview shows no new key, apart from what `numbers_kept` implies.
- A preview doesn't expire, and any lead who'd be shown the same one may commit it. So one with an
  empty `numbers_kept` can be committed with or without `keep_numbers`.

### Waiting
- Other writes to the two projects wait while a move is carried out. Reads and previews don't. Nor
  do writes to other projects, unless several accounts have writes waiting, or the writer's own are
  waiting for many projects or number in the thousands. A commit that's waiting for one of its
  projects leaves the other free for other accounts, but its own account's writes to the source wait
  behind it.
- A write that's still waiting after 30 seconds gets 503, and a commit after 2 minutes.
- A move or a new issue is dated when it's carried out, after any wait. A move has one time for all
  its issues.

### Limits
- A project can have 100 statuses, 1,000 labels and 1,000 milestones. An issue can have 20 labels and
  1,000 direct subtasks, and a move 5,000 issues, counting subtasks and those left behind. A larger
  move gets 409 `too_many`, and so does its preview.
- A name can have 100 characters, a title 255 and a description 20,000. None can have U+0000.
- A request's body can have 2,000,000 bytes, and a larger one gets 413.
- There are no quotas. Any account may take prefixes for good, add any number of accounts to its
  projects without asking, and file and move without limit.
