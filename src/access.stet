// Who is calling, and which rows they may reach. A statement takes each table from one of this
// module's functions, so a handler can't forget whose rows they are.
//
// - signing_in.stet turns a token into a user.
// - callers.stet has the types that a handler takes first, and what each of them checks.
// - locks.stet has every way that a write locks a project.
// - rows.stet says which of each table's rows a caller reaches.
// - queries.stet has the lookups and writes that this module makes for its callers.
part access/signing_in, access/callers, access/locks, access/rows, access/queries

import error
import json { Json }
import keys
import sql { Row }
import server/auth
import server/db { Tx }
import server/http { SignedIn, Staff }
import server/row
import server/row_ids
import server/tables
import server/verbs
import ./issue_key { Key, Number }
import ./names { Prefix }
