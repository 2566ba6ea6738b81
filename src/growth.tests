// Some lists have no limit, so no reply may have all of one.
import keys
import server/scenarios { TestClient }
import ./scene { add_account, run_sql }

with scenarios
with Keys, keys.KeyChecks = scene.test_keys()

// Ann leads WEB, and has filed WEB-1.
fn with_issue(steps: fn(TestClient)) {
  scene.with_server(() => {
    ann = add_account("ann")
    scene.add_project(ann, "WEB")
    _ = scene.file(ann, "WEB")
    steps(ann)
  })
}

test "an issue is still found after thousands of moves with the longest labels" {
  set_time_limit(120s)
  with_issue(ann => {
    run_sql("""
      insert into move (issue_id, from_key, to_key, moved_by, before, after)
      select 1, 'OLD-' || n, 'OLD-' || n + 1, 'ann', fields, fields
      from generate_series(1, 10000) n, jsonb_build_object('status', 'To do', 'status_kind', 'todo',
        'labels', array_fill(repeat('🙂', 100), array[20])) fields
      """)
    expect ann.get("/issues/WEB-1").status() == 200
  })
}
