# Notes

## Open questions
- **Who may follow a former key?** The spec says that any former key returns the issue, and also
  that people can lack access to a project. Here a former key works for the members of the project
  that the issue is in *now*. Anyone else gets 404, even a member of the project that it left.
- **What if the target has no status of the same kind?** Here the move is blocked until the target
  gets one. Canceled work doesn't become done, and work in progress doesn't go back to to-do.
- **Is a status with the same name but another kind a match?** Here it isn't, since following the
  name could reopen or close the issue.
- **What happens to an assignee who lacks access?** Here the move unassigns them, and never grants
  access. To keep them, add them to the target first.
- **Whose lead moves issues?** Here it's a lead of the source, who must also be a member of the
  target, as anyone who files issues there must.
- **May a member learn how busy other projects are?** The ids of issues, statuses, labels and
  milestones are each counted across all projects, so the gaps tell how many were added elsewhere,
  though not where or what. Here that isn't kept secret, and nor is whether a prefix is taken.
  Random ids would hide the counts, but clients' ids would change.
- **Is every account trusted not to abuse the service?** Here it is. Any account may take any number
  of prefixes for good, add any account to its projects without asking, and file and move without
  limit. The largest move adds up to 80 MB of history, before compression. The alternative is quotas,
  or letting only the admin add projects.
- **Should the server refuse to start with fewer than 10 connections?** Here it starts, and then a
  move can hold up other projects (see SQL_POOL in README.md).

## Rules that must always hold
1. A key is never given to a second issue.
2. Every key that an issue has had still finds it, along with its moves.
3. A subtask always lives in its parent's project.
4. A move never reopens finished work or closes unfinished work.
5. A move does just what its preview showed, to all of its issues or to none.
6. An issue's status, labels, milestone and assignee all belong to the project that it's in.
7. Only a project's members see or change its issues, and only its leads move them out.

## Other rules
- A project that you don't belong to, and its issues, get 404. The admin has no special access,
  but can take over any account by replacing its token.
- Once a token is replaced, a write of its that's still waiting gets 401 or 503, and saves nothing.
  One that already has its turn finishes.
- An account's name and a project's prefix never change. Accounts, projects and issues can't be
  deleted.
- An account's name is 1 to 40 lower-case letters, digits, hyphens or underscores. A prefix is 2 to
  10 capital letters or digits, and begins with a letter. A key has one spelling, so `web-1` and
  `WEB-01` find nothing.
- A project always has a lead, and a status of the kind `todo`. New issues start in the first of
  those, unless they name another.
- A project that lists no statuses gets To do, In progress, Done and Canceled.
- Names of statuses, labels and milestones are compared without regard to case or outer spaces.
- A status, a label or a milestone can't be renamed, and can't be deleted while an issue uses it.
- Removing a member unassigns their issues in that project.
- An issue can only be given a parent when it's filed.
- A former key works wherever a key does, including in an edit, as a parent and in a move.
- A move numbers its issues in the order of their old numbers. One that comes back to a project gets
  a new key there. A preview doesn't reserve or show the new keys.
- A move that chooses two different matches for one name, as for `bug` and `Bug`, gets 400.
- A move adds no status, label, milestone or member to the target.
- A preview doesn't expire, and any lead who'd be shown the same one may commit it.
- An issue's moves show its fields before and after to the members of its present project, including
  names from projects that they aren't in.
- Other writes to the two projects wait while a move is committed. Reads don't. Nor do writes to
  other projects, unless several accounts' writes are waiting for several moves, or the writer has
  many writes of their own waiting.
- A write that's still waiting after 30 seconds gets 503, and a commit after 2 minutes.
- A project can have 100 statuses, 1,000 labels and 1,000 milestones. An issue can have 20 labels and
  1,000 direct subtasks, and a move 5,000 issues, counting subtasks.
- A name can have 100 characters, a title 255 and a description 20,000. None can have U+0000.
