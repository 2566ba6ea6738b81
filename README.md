# Moving issues between projects

An issue tracker with an HTTP API, which keeps its data in Postgres. SPEC.md says what it's for.
