// Tests of the whole server. against_model.tests compares it with a plain model.
import keys
import server/access_test { Customer }
import server/request_search
import server/scenarios
import ./scene { add_account, add_entries, add_member, move, named, preview_move, with_server }

with scenarios
with Keys, keys.KeyChecks = scene.test_keys()

// ## Every route, including any that's added later

// A team has two projects, with a lead, a member, and someone who's about to be removed.
fn set_up_team(name: Str) -> Customer {
  lead = add_account(name)
  (first, second) = ("{name.upper_ascii().first_bytes(8)}1", "{name.upper_ascii().first_bytes(8)}2")
  for project in [first[..], second[..]] {
    scene.add_project(lead, project)
    for list in ["labels", "milestones"] {
      add_entries(lead, project, list, ["{name} a", "{name} b"])
    }
  }

  member = add_member(lead, "{name}-member", [first, second])
  leaver = add_member(lead, "{name}-leaver", [first])
  fields = "\"labels\":[\"{name} a\"],\"milestone\":\"{name} a\",\"assignee\":\"{name}\""
  parent = scene.file(member, first, fields)
  _ = scene.file(member, first, "\"parent\":\"{parent}\"")
  _ = move(lead, named([scene.file(member, second, fields)]), from: second, to: first)
  _ = preview_move(lead, named([parent]), from: first, to: second)
  Customer {
    people: [lead, member],
    refused: [
      (member, "POST PUT PATCH DELETE /projects/:project/* except /projects/:project/issues"),
    ],
    leavers: [(leaver, lead.new_request("DELETE", "/projects/{first}/members/{name}-leaver", ""))],
  }
}

test "each route keeps teams apart, and members from what only leads may do" {
  set_time_limit(5m)
  access_test.run(with_server, set_up_team, [
    // Accounts belong to no team, so a lead may add any of them.
    :shared_input("PUT /projects/:project/members/:account", "account"),
    :untested("/accounts/*"),  // These are the admin's, and accounts.tests covers them.
  ])
}

test "no sequence of requests breaks a rule or gets a 500" (seed: request_search.Seed) {
  set_time_limit(5m)
  request_search.run(
    with_server,
    seed,
    set_up_team,
    except: ["POST /accounts", "POST /accounts/:name/token"],
    requests: 400,
  )
}
