// Proves that someone who has joined, and has no role yet, learns nothing of the log. Nothing calls
// this code. routes.stet has the claim about visitors.
import calls { CallError, Edit, Seen }
import error
import server/backend { Tx, User }
import ../share/number { Number }
import ../share/target { Target }
import ./account
import ./case_reports
import ./cases
import ./judging
import ./loading
import ./overview
import ./preview { Change }
import ./reference_case { Details, Reason }
import ./release { Candidate, Label, Retrial }
import ./release_reports
import ./releases { Entry }
import ./roles { Role }
import ./spreadsheet
import ./state { State }

// Every query of the log, with its arguments. Add a case for each new one.
pub type Query =
  | list_cases
  | list_areas
  | show_case(id: Text)
  | list_releases
  | show_release(id: Text, wanted: Int?)
  | show_overview
  | download
  | try_out(id: Text, text: Text, shorten: Bool)

// Every mutation of the log, with its arguments. Add a case for each new one.
pub type Mutation =
  | add_case(Details, Target, Reason)
  | describe(id: Text, Edit<Details>)
  | revise_answer(id: Text, Edit<Target>, Reason)
  | retire(id: Text, Reason)
  | restore(id: Text, Seen<Moment>)
  | start(Label)
  | relabel(id: Text, Edit<Label>)
  | enter_results(id: Text, List<Entry>)
  | load(id: Text, text: Text, file_name: Text?, Seen<Map<Text, Change>>, shorten: Bool)
  | discard(id: Text, Seen<Candidate>)
  | judge(id: Text, Seen<Candidate>)
  | correct(id: Text, Seen<Int>, case_id: Text, Number, Reason)
  | judge_again(id: Text, Seen<Retrial>)

// This doesn't ask access.stet, or a mistake there would change the rule along with the code.
spec fn has_role(rank: Int) -> Bool {
  any role: Role {
    role is :reader | :developer | :architect | :admin and role.rank() == rank
  }
}

// Each query is refused, and in the same words whatever is in the log.
pub fn queries_tell_nothing(user: User, query: Query, db: State, other_db: State) -> ProofOnly<Bool>
    fails nothing {
  proved require not has_role(user.role)
  claim result

  refusal = refusal_of(() => send_query(user, db, query))
  other = refusal_of(() => send_query(user, other_db, query))
  proof_only(refusal is not none and identical(refusal, other))
}

// So is each mutation. One that's refused saves nothing.
pub fn mutations_tell_nothing(
  edit tx: Tx,
  edit other_tx: Tx,
  mutation: Mutation,
  edit db: State,
  edit other_db: State,
) -> ProofOnly<Bool> fails nothing {
  proved require not has_role(tx.role) and not has_role(other_tx.role)
  claim result

  refusal = refusal_of(() => send_mutation(edit db, edit tx, mutation))
  other = refusal_of(() => send_mutation(edit other_db, edit other_tx, mutation))
  proof_only(refusal is not none and identical(refusal, other))
}

// What they're told about themselves doesn't depend on the log either.
pub fn own_account_tells_nothing(user: User, db: State, other_db: State) -> Bool fails nothing {
  proved require identical(db.names, other_db.names)
  claim result

  (account.me(user, db) == account.me(user, other_db)) catch _ { false }
}

// None means that it was answered, or that it failed in some other way than by a refusal.
fn refusal_of(call: fn() fails CallError | error.Error) -> CallError? {
  call() catch failure {
    match failure {
      CallError(refusal) => return refusal
      error.Error(_) => return none
    }
  }

  none
}

fn send_query(user: User, db: State, query: Query) {
  match query {
    :list_cases => _ = case_reports.list(user, db)
    :list_areas => _ = case_reports.areas(user, db)
    :show_case(id) => _ = case_reports.one(user, db, id)
    :list_releases => _ = release_reports.list(user, db)
    :show_release(id, wanted) => _ = release_reports.one(user, db, id, wanted)
    :show_overview => _ = overview.get(user, db)
    :download => _ = spreadsheet.csv_text(user, db)
    :try_out(id, text, shorten) => _ = loading.try_out(user, db, id, text, shorten: shorten)
  }
}

fn send_mutation(edit db: State, edit tx: Tx, mutation: Mutation) {
  match mutation {
    :add_case(details, target, basis) => _ = cases.add(edit db, edit tx, details, target, basis)
    :describe(id, details) => _ = cases.describe(edit db, edit tx, id, details)
    :revise_answer(id, target, basis) =>
      _ = cases.revise_answer(edit db, edit tx, id, target, basis)
    :retire(id, reason) => cases.retire(edit db, edit tx, id, reason)
    :restore(id, seen) => cases.restore(edit db, edit tx, id, seen)
    :start(label) => _ = releases.start(edit db, edit tx, label)
    :relabel(id, label) => _ = releases.relabel(edit db, edit tx, id, label)
    :enter_results(id, entries) => releases.enter_results(edit db, edit tx, id, entries)
    :load(id, text, file_name, seen, shorten) =>
      loading.load(edit db, edit tx, id, text, file_name, seen, shorten: shorten)
    :discard(id, seen) => releases.discard(edit db, edit tx, id, seen)
    :judge(id, seen) => judging.judge(edit db, edit tx, id, seen)
    :correct(id, seen, case_id, value, reason) =>
      judging.correct(edit db, edit tx, id, seen, case_id, value, reason)
    :judge_again(id, seen) => judging.judge_again(edit db, edit tx, id, seen)
  }
}
