// Some lists have no limit, so no reply may have all of one.
import keys
import server/scenarios
import ./scene { move, named, run_sql, with_one_issue }

with scenarios
with Keys, keys.KeyChecks = scene.test_keys()

test "an issue is still found after thousands of moves with the longest labels" {
  set_time_limit(120s)
  with_one_issue(ann => {
    run_sql("""
      insert into move (issue_id, from_key, to_key, moved_by, before, after)
      select 1, 'OLD-' || n, 'OLD-' || n + 1, 'ann', fields, fields
      from generate_series(1, 10000) n, jsonb_build_object('status', 'To do', 'status_kind', 'todo',
        'labels', array_fill(repeat('🙂', 100), array[20])) fields
      """)
    expect ann.get("/issues/WEB-1").status() == 200
  })
}

// Adds 1,000 each of Ann's projects, WEB's members and issues, and WEB-1's moves. The new issues'
// numbers keep the others' names apart.
fn grow() {
  run_sql("""
    with new as (
        select last_number + n as n from project, generate_series(1, 1000) n where prefix = 'WEB'),
      projects as (insert into project (prefix, name) select 'P' || n + 1000, 'More' from new),
      statuses as (insert into status (project, name, folded, kind)
        select 'P' || n + 1000, 'new', 'new', 'todo' from new),
      accounts as (insert into account (name) select 'a' || n + 1000 from new),
      members as (insert into member select 'P' || n + 1000, 'ann', 'lead' from new
        union select 'WEB', 'a' || n + 1000, 'member' from new)
    insert into move (issue_id, from_key, to_key, moved_by, before, after)
    select 1, 'OLD-' || n, 'OLD-' || n + 1, 'ann', fields, fields
    from new, jsonb_build_object('status', 'To do', 'status_kind', 'todo', 'labels', '[]'::jsonb) fields
    order by n
    """)
  scene.file_many(1000)
}

test "no reply keeps growing with what's stored" {
  set_time_limit(120s)
  with_one_issue(ann => {
    paths = [
      "/projects", "/projects/WEB", "/projects/WEB/members", "/projects/WEB/issues",
      "/issues/WEB-1",
    ]
    grow()
    sizes = paths.map(path => ann.get(path).body.size)
    grow()
    for at, path in paths {
      reply = ann.get(path)
      expect reply.status() == 200 and reply.body.size == sizes[at]
    }
  })
}

test "an issue's moves come 100 at a time, and none is left out" {
  with_one_issue(ann => {
    for _ in 0..50 {
      expect move(ann, named(["WEB-1"])).status() == 200
      expect move(ann, named(["WEB-1"]), from: "APP", to: "WEB").status() == 200
    }

    full = ann.get("/issues/WEB-1")
    expect scene.column(full, "moves", "from_key")
      == List.filled_by(50, i => "WEB-{i + 1}, APP-{i + 1}").join(", ")
    expect not full.contains(`"next"`)

    _ = move(ann, named(["WEB-1"]))
    first = ann.get("/issues/WEB-1")
    expect first.json_at("moves") == full.json_at("moves")
    rest = ann.get("/issues/WEB-1?after={first.text_at("next")}")
    expect scene.column(rest, "moves", "from_key") == "WEB-51" and not rest.contains(`"next"`)
    expect ann.get("/issues/WEB-1?after=APP-51").text_at("field") == "after"
  })
}
