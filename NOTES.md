# Notes

## Open questions
- **Who may follow a former key?** The spec says that any former key returns the issue, and also
  that people can lack access to a project. Here a former key works for the members of the project
  that the issue is in *now*. Anyone else gets 404, even a member of the project that it left.
- **What if the target has no status of the same kind?** Here the move is blocked until the target
  gets one. Canceled work doesn't become done, and work in progress doesn't go back to to-do.
- **Is a status with the same name but another kind a match?** Here it isn't, since following the
  name could reopen or close the issue.
- **What happens to an assignee who lacks access?** Here the move unassigns them, and never grants
  access. To keep them, add them to the target first.
- **Whose lead moves issues?** Here it's a lead of the source, who must also be a member of the
  target, as anyone who files issues there must.

## Rules that must always hold
1. A key is never given to a second issue.
2. Every key that an issue has had still finds it, along with its moves.
3. A subtask always lives in its parent's project.
4. A move never reopens finished work or closes unfinished work.
5. A move does just what its preview showed, to all of its issues or to none.
6. An issue's status, labels, milestone and assignee all belong to the project that it's in.
7. Only a project's members see or change its issues, and only its leads move them out.
