// The rules about saved data. They run after every change, whichever mutation made it, and nothing
// is saved if one is broken. Each `proved require` shows that no mutation can break its rule.
part of state

pub State is saved_state.Stored {
  keeps_members = true
  keeps_jobs = true
  staff_role = Role.admin.rank()  // Only an admin can call an export that takes `Staff`.

  fn rules(before: State, after: State, edit tx: Tx) {
    // A new table won't compile until it's listed here.
    State { names, cases, releases, verdicts, sources } = after

    only_own_name = names.all_changes(before.names, (member_id, _, _) => member_id == tx.user_id)
    tx.guard_rule(
      "only an admin can set someone else's name",
      only_own_name or tx.role == Role.admin.rank(),
    )

    is_architect = tx.role == Role.architect.rank()
    kept_architects_cases = tx.keeps_rule(
      "only an architect can change a case or its answer",
      cases.all_changes(before.cases, (_, _, _) => is_architect),
    )
    proved require kept_architects_cases

    kept_answers = tx.keeps_rule(
      "no checked answer is ever lost, or set in someone else's name",
      cases.all_changes(before.cases, (_, was, now) => keeps_answers(was, now, tx.user_id)),
    )
    proved require kept_answers

    own_stamp = Stamp { user_id: tx.user_id, at: tx.now }
    kept_retirements = tx.keeps_rule(
      "no retirement or return is ever lost, changed or recorded in someone else's name",
      cases.all_changes(before.cases, (_, was, now) => keeps_retirements(was, now, own_stamp)),
    )
    proved require kept_retirements

    is_developer = tx.role == Role.developer.rank()
    kept_developers_releases = tx.keeps_rule(
      "only a developer can log a release, its results or its verdict",
      releases.all_changes(before.releases, (_, _, _) => is_developer)
        and sources.all_changes(before.sources, (_, _, _) => is_developer)
        and verdicts.all_changes(before.verdicts, (_, _, _) => is_developer),
    )
    proved require kept_developers_releases

    kept_own_stamps = tx.keeps_rule(
      "no release or verdict is recorded in someone else's name",
      releases.all_new_values(before.releases, it => it.started.user_id, id => id == tx.user_id)
        and verdicts.all_new_values(
          before.verdicts,
          it => it.stamp.user_id,
          id => id == tx.user_id,
        ),
    )
    proved require kept_own_stamps

    kept_starts = tx.keeps_rule(
      "who started a release, and when, is never changed",
      releases.all_changes(before.releases, (_, was, now) => {
        was is none or now is none or was?.started == now?.started
      }),
    )
    proved require kept_starts

    // This asks about the verdicts as they are after the change, which may have added the first.
    kept_judged_releases = tx.keeps_rule(
      "a judged release keeps its name and results, and can't be discarded",
      releases.all_changes(before.releases, (id, was, now) => {
        was is none
          or not verdicts.has((id, 1))
          or (was?.label.name == now?.label.name and was?.results == now?.results)
      }),
    )
    proved require kept_judged_releases

    kept_verdicts = tx.keeps_rule(
      "a verdict is never changed or removed",
      verdicts.all_old_rows(before.verdicts, _ => false),
    )
    proved require kept_verdicts

    kept_true_verdicts = tx.keeps_rule(
      "a release passes only if every case is within tolerance",
      verdicts.all_changes(before.verdicts, (_, _, now) => now?.passed == now?.sheet.passes()),
    )
    proved require kept_true_verdicts

    kept_right_sheets = tx.keeps_rule(
      "a verdict is given on the release's results and the right answers",
      verdicts.all_changes(before.verdicts, (key, _, now) => {
        if now is some(added) { before.is_right_sheet(key.0, key.1, added) } else { true }
      }),
    )
    proved require kept_right_sheets

    kept_some_cases = tx.keeps_rule(
      "no verdict is given while no case is in use",
      verdicts.all_new_values(before.verdicts, it => it.sheet.standards.size, size => size > 0),
    )
    proved require kept_some_cases

    kept_older_answers = tx.keeps_rule(
      "only the newest judged release can be judged again",
      verdicts.all_changes(before.verdicts, (key, _, now) => {
        now?.occasion is not some(:judged_again) or before.is_newest_with_verdict(key.0)
      }),
    )
    proved require kept_older_answers

    kept_left_out = tx.keeps_rule(
      "a verdict names exactly the retired cases that it left out",
      verdicts.all_changes(before.verdicts, (key, _, now) => match now?.occasion {
        some(:corrected(_, _)) => now?.left_out == before.verdicts.get((key.0, key.1 - 1))?.left_out
        else => now?.left_out == before.retired_cases()
      }),
    )
    proved require kept_left_out

    kept_own_loads = tx.keeps_rule(
      "no load is recorded in someone else's name",
      sources.all_changes(before.sources, (_, was, now) => {
        now?.all((id, source) => source.stamp == own_stamp or was?.get(id) == source) != false
      }),
    )
    proved require kept_own_loads

    kept_judged_sources = tx.keeps_rule(
      "a verdict's sources never change",
      sources.all_changes(before.sources, (id, _, _) => not verdicts.has((id, 1))),
    )
    proved require kept_judged_sources

    kept_true_sources = tx.keeps_rule(
      "a result that changes loses the source that it had",
      releases.all_changes(before.releases, (release_id, was, now) => {
        sources.get(release_id)?.all((id, source) => {
          source.stamp == own_stamp or was?.results.get(id) == now?.results.get(id)
        }) != false
      }),
    )
    proved require kept_true_sources
  }
}

// A change may only add one answer, after the others and in its own user's name.
fn keeps_answers(was: Case?, now: Case?, user_id: Str) -> Bool {
  answers = now?.answers else return false
  earlier = was?.answers else []
  newest = answers.size - 1
  answers == earlier or (answers[..newest] == earlier and answers[newest].stamp.user_id == user_id)
}

// A change may only retire a case that's in use, or bring back one that's retired, under its own
// stamp.
fn keeps_retirements(was: Case?, now: Case?, own_stamp: Stamp) -> Bool {
  past = now?.past_retirements else return false
  earlier = was?.past_retirements else []
  match (was?.retirement, now?.retirement) {
    (none, some(added)) => past == earlier and added.stamp == own_stamp
    (some(ended), none) =>
      past == earlier + [PastRetirement { retirement: ended, returned: own_stamp }]
    else => past == earlier and now?.retirement == was?.retirement
  }
}

// Whether this is the sheet that the release's verdict with this number has to be given on.
fn State.is_right_sheet(self, release_id: Str, number: Int, added: Verdict) -> Bool {
  Sheet { standards, results } = added.sheet
  previous = if number > 1 { @verdicts.get((release_id, number - 1))?.sheet } else { none }
  match (added.occasion, previous) {
    (:first, _) =>
      number == 1 and standards == @standards() and @releases.get(release_id)?.results == results
    (:judged_again, some(earlier)) => standards == @standards() and results == earlier.results
    (:corrected(case_id, _), some(earlier)) => corrects_only(earlier, added.sheet, case_id)
    (_, none) => false
  }
}

// A correction gives a new result for the case that it names, and leaves all else as it was. The
// list of verdicts only tells of that case, so any other change would go unseen.
fn corrects_only(was: Sheet, now: Sheet, case_id: Str) -> Bool {
  now.standards == was.standards
    and was.standards.any(standard => standard.case_id == case_id)
    and now.results.has(case_id)
    and now.results.get(case_id) != was.results.get(case_id)
    and was.results.all((id, value) => id == case_id or now.results.get(id) == value)
    and now.results.all((id, _) => id == case_id or was.results.has(id))
}
