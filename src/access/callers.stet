// A handler's first parameter is one of these callers, and the handler runs only once that caller's
// `admit` has let the request in. Each `admit` has to call `check_still_signed_in`, as taking a
// lock does.
part of access

// The caller has an account, and needn't belong to any project.
pub check AnyUser { user: User }

pub AnyUser is verbs.Caller<User> {
  checks = []

  fn admit(take by: SignedIn<User>, _given: (), edit tx: Tx) -> AnyUser {
    check_still_signed_in(edit tx, by.id)
    AnyUser { user: by.id }
  }
}

// ## In a project

pub type Role = member | lead
pub Role is Json
pub Role is Row

// The caller belongs to this project.
pub check Member { pub project: Prefix, pub account: Text, pub role: Role }

// The caller belongs to this project, and has locked it.
pub check Editor { pub member: Member }

// The caller leads this project, and has locked it.
pub check Lead { pub member: Member }

pub fn Lead.editor(self) -> Editor { Editor { member: @member } }

pub fn check_is_lead(member: Member) {
  if member.role is not :lead { fail error.forbidden("Only a lead may do that.") }
}

// Fails with 403 for a plain member.
pub fn Editor.as_lead(self) -> Lead {
  claim succeeds == (@member.role is :lead)

  check_is_lead(@member)
  Lead { member: @member }
}

data InProject { project: Prefix }

// To anyone else, a project looks as if it didn't exist.
pub Member is verbs.Caller<User> {
  checks = ["member"]

  fn admit(take by: SignedIn<User>, given: InProject, edit tx: Tx) -> Member {
    check_still_signed_in(edit tx, by.id)
    error.found(find_member(edit tx, by.id.account, given.project))
  }
}

pub Editor is verbs.Caller<User> {
  checks = ["member"]

  fn admit(take by: SignedIn<User>, given: InProject, edit tx: Tx) -> Editor {
    lock_project(edit tx, by.id, given.project)
  }
}

pub Lead is verbs.Caller<User> {
  checks = ["member", "lead"]

  fn admit(take by: SignedIn<User>, given: InProject, edit tx: Tx) -> Lead {
    lock_project(edit tx, by.id, given.project).as_lead()
  }
}

// The caller leads this project, but hasn't locked it. A preview needs no lock, and a commit has to
// take two together.
pub check Mover { pub member: Member, user: User }

pub Mover is verbs.Caller<User> {
  checks = ["member", "lead"]

  fn admit(take by: SignedIn<User>, given: InProject, edit tx: Tx) -> Mover {
    check_still_signed_in(edit tx, by.id)
    member = error.found(find_member(edit tx, by.id.account, given.project))
    check_is_lead(member)
    Mover { member, user: by.id }
  }
}

// ## On an issue

// The caller belongs to the project that this issue is in now, whichever of its keys they used.
pub check OnIssue { pub member: Member, pub id: Int }

// The caller can't see this issue, but belongs to the project where it had this key.
pub check OnFormerKey { id: Int, key: Key }

pub type Sight = whole(OnIssue) | only_move(OnFormerKey)

// What the caller may see of the issue that has or had a key.
pub check LookingUp { pub sight: Sight }

data WithKey { key: Key }

pub LookingUp is verbs.Caller<User> {
  checks = ["member"]

  fn admit(take by: SignedIn<User>, given: WithKey, edit tx: Tx) -> LookingUp {
    check_still_signed_in(edit tx, by.id)
    found = error.found(locate(edit tx, [given.key]).first())
    if find_member(edit tx, by.id.account, found.project) is some(member) {
      return LookingUp { sight: :whole(OnIssue { member, id: found.id }) }
    }

    _ = error.found(find_member(edit tx, by.id.account, given.key.project))
    LookingUp { sight: :only_move(OnFormerKey { id: found.id, key: given.key }) }
  }
}

// The caller belongs to the project that this issue is in now, but hasn't locked it.
pub check EditingIssue { pub id: Int, key: Key, project: Prefix, user: User }

pub EditingIssue is verbs.Caller<User> {
  checks = ["member"]

  fn admit(take by: SignedIn<User>, given: WithKey, edit tx: Tx) -> EditingIssue {
    check_still_signed_in(edit tx, by.id)
    found = error.found(locate(edit tx, [given.key]).first())
    _ = error.found(find_member(edit tx, by.id.account, found.project))
    EditingIssue { id: found.id, key: given.key, project: found.project, user: by.id }
  }
}

// ## Writers

// A caller whose writes take turns (see turns.stet). Generic code can't tell that each one's `By`
// is a SignedIn, so each has to name the function that reads it.
pub trait Writer: verbs.Caller<User> { const account_of: fn(Self.By) -> Text }

fn signed_in_as(by: SignedIn<User>) -> Text { by.id.account }

pub AnyUser is Writer { account_of = signed_in_as }
pub Editor is Writer { account_of = signed_in_as }
pub Lead is Writer { account_of = signed_in_as }
pub EditingIssue is Writer { account_of = signed_in_as }
pub Mover is Writer { account_of = signed_in_as }
