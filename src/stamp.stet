// Who did something, and when.
import server/saved_state { Tx }
import ./account
import ./state { State }

pub data Stamp { user_id: Text, at: Moment }

// A Stamp as the page shows it. A verdict saves one for each retired case that it leaves out.
pub data Byline { name: Text, at: Moment }

pub fn Stamp.new(tx: Tx) -> Stamp { Stamp { user_id: tx.user_id, at: tx.now } }

pub fn Stamp.byline(self, db: State) -> Byline {
  Byline { name: account.name_of(db, @user_id), at: @at }
}
