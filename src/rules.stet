// The rules about saved data. They run after every change, whichever mutation made it, and nothing
// is saved if one is broken. Each `proved require` shows that no mutation can break its rule.
part of state

pub State is saved_state.Stored {
  keeps_members = true
  keeps_jobs = true
  staff_role = Role.admin.rank()  // Only an admin can call an export that takes `Staff`.

  fn rules(before: State, after: State, edit tx: Tx) {
    // A new table won't compile until it's listed here.
    State { names, cases } = after

    only_own_name = names.all_changes(before.names, (member_id, _, _) => member_id == tx.user_id)
    tx.guard_rule(
      "only an admin can set someone else's name",
      only_own_name or tx.role == Role.admin.rank(),
    )

    is_architect = tx.role == Role.architect.rank()
    kept_architects_cases = tx.keeps_rule(
      "only an architect can change a case or its answer",
      cases.all_changes(before.cases, (_, _, _) => is_architect),
    )
    proved require kept_architects_cases

    kept_answers = tx.keeps_rule(
      "no checked answer is ever lost, or set in someone else's name",
      cases.all_changes(before.cases, (_, was, now) => keeps_answers(was, now, tx.user_id)),
    )
    proved require kept_answers
  }
}

// A change may only add one answer, after the others and in its own user's name.
fn keeps_answers(was: Case?, now: Case?, user_id: Str) -> Bool {
  answers = now?.answers else return false
  earlier = was?.answers else []
  newest = answers.size - 1
  answers == earlier or (answers[..newest] == earlier and answers[newest].stamp.user_id == user_id)
}
