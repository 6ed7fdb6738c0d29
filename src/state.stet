// What the server saves. Rows are held in memory, and each change is synced to a log on disk before
// the reply is sent. rules.stet has the rules that every change follows, and access.stet is the
// only way to the log's rows.
part access
part rules

import calls
import server/backend { User }
import server/members
import server/saved_state { Tx }
import server/store
import ../share/number { Number }
import ../share/sheet { Sheet, Standard }
import ./reference_case { Case, PastRetirement }
import ./release { Candidate, Release }
import ./roles { Role }
import ./source { Source, Sources }
import ./stamp { Stamp }
import ./verdict { LeftOut, Verdict }

// A form shows the message that follows each `where`.
pub type UserName = Text
  where not it.is_blank() and it.char_count() <= 100, "Enter a name of up to 100 characters."

// The log's tables are private, so no query can read them without asking access.stet.
pub type State {
  // By user id. Show these to others, and not email addresses.
  pub names: store.Table<Text, UserName> = store.Table(),
  cases: store.Table<Text, Case> = store.Table(),        // by id, oldest first
  releases: store.Table<Text, Release> = store.Table(),  // by id, oldest first

  // By the release's id and a number that counts from 1. The last one is the one that stands.
  verdicts: store.Table<(Text, Int), Verdict> = store.Table(),

  // By the release's id. They're kept apart, since most screens read every release and verdict and
  // have no room for these. A verdict has its release's, less those of the cases corrected so far.
  sources: store.Table<Text, Sources> = store.Table(),
}

pub State is store.Tables

pub const database = saved_state.Database<State>.new()

// Users sign in with an email address that they've shown is theirs. Their session is in a cookie.
pub const store_options: saved_state.Options = saved_state.Options {
  members: members.Options {
    token_transport: :cookie,
    names: :confirmed_emails,
    top_role: Role.admin.rank(),  // so that an admin who leaves can be removed by another
  },
}
