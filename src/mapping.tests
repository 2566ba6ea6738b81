import ./catalog { Entries, Kind }
import ./names

fn status(name: Str, kind: Kind) -> Status {
  Status { id: 0, name, kind, folded: names.fold(name) }
}

fn entry(name: Str) -> Entry {
  Frozen.of(catalog.EntryRow { id: 0, name, folded: names.fold(name) })
}

fn entries(all: [Str]) -> Entries { Map.of(all, name => (names.fold(name), entry(name))) }

fn apps() -> Target {
  statuses = [
    status("Inbox", :todo),
    status("Building", :in_progress),
    status("Resolved", :in_progress),
    status("Shipped", :done),
  ]
  Target {
    catalog: Catalog { statuses, labels: entries(["Bug", "ios"]), milestones: entries(["1.0"]) },
    members: Set.of<Text>(["ann"]),
  }
}

fn status_in_apps(name: Str, kind: Kind) -> Text? { apps().status_for(status(name, kind))?.name }

test status_in_apps {
  "resolved", :in_progress => "Resolved"
  "Review", :in_progress   => "Building"
  "Resolved", :done        => "Shipped"
  "Shipped", :todo         => "Inbox"
  "Shipped", :canceled     => none
}

test "an issue keeps what the target has too, and loses the rest" {
  kept = Fields {
    status: status("Done", :done),
    labels: [entry("ui"), entry("bug")],
    milestone: entry("1.0"),
    assignee: "ann",
  }

  expect apps().fields_for(kept)
    == Fields { ..kept, status: status("Shipped", :done), labels: [entry("Bug")] }

  lost = Fields { ..kept, labels: [entry("ui")], milestone: entry("2.0"), assignee: "bo" }
  expect apps().fields_for(lost)
    == Fields { status: status("Shipped", :done), labels: [], milestone: none, assignee: none }
}
