// Who may see and do what. The log's tables are private, so queries and mutations get their rows
// from these functions, and don't test the caller themselves.
part of state

// ## Permissions

pub type Duty = define_cases | log_releases | manage_people

// Whoever types the results mustn't be able to move the answers, so no role has two duties.
pub table has_duty(role: Role, duty: Duty) -> Bool {
  :architect | :define_cases  => true
  :developer | :log_releases  => true
  :admin     | :manage_people => true
  _          | _              => false
}

claim every role: Role { has_duty(role, :manage_people) == (role == :admin) }
claim every role: Role { Duty.all.count(duty => has_duty(role, duty)) <= 1 }

// Someone who has been let in. Only this module can make one, and every row of the log takes one.
pub check Viewer {}

pub fn viewer(user: User) -> Viewer {
  claim succeeds == (roles.with_rank(user.role) != :waiting)

  if roles.with_rank(user.role) is :waiting {
    fail calls.forbidden(
      "You've joined. An admin has to give you a role before you can see the log."
    )
  }

  Viewer {}
}

// Begins a mutation that's only for architects.
pub fn architect(tx: Tx) -> Viewer {
  claim succeeds == (tx.role == Role.architect.rank())

  if not has_duty(roles.with_rank(tx.role), :define_cases) {
    fail calls.forbidden("Only a naval architect can change a reference case or its answer.")
  }

  Viewer {}
}

// Begins a mutation that's only for developers.
pub fn developer(tx: Tx) -> Viewer {
  claim succeeds == (tx.role == Role.developer.rank())

  if not has_duty(roles.with_rank(tx.role), :log_releases) { fail calls.forbidden(only_developers) }

  Viewer {}
}

// Begins a query that's only for developers.
pub fn developers_viewer(user: User) -> Viewer {
  claim succeeds == (user.role == Role.developer.rank())

  if not has_duty(roles.with_rank(user.role), :log_releases) {
    fail calls.forbidden(only_developers)
  }

  viewer(user)
}

const only_developers = "Only a developer can log a release or its results."

// ## Reading

// By id, oldest first.
pub fn State.all_cases(self, _viewer: Viewer) -> Map<Text, Case> { @cases.all().to_map() }

pub fn State.case(self, _viewer: Viewer, id: Str) -> Case {
  @cases.get(id) else fail calls.not_found("There's no such reference case.")
}

// By id, oldest first.
pub fn State.all_releases(self, _viewer: Viewer) -> Map<Text, Release> { @releases.all().to_map() }

pub fn State.release(self, _viewer: Viewer, id: Str) -> Release {
  @releases.get(id)
    else fail calls.not_found("There's no such release. It may have been discarded.")
}

pub fn State.sources_of(self, _viewer: Viewer, release_id: Str) -> Sources {
  @sources.get(release_id) else Map()
}

pub fn State.is_judged(self, _viewer: Viewer, release_id: Str) -> Bool {
  @verdicts.has((release_id, 1))
}

pub fn State.unjudged_release(self, viewer: Viewer, id: Str) -> Release {
  if @is_judged(viewer, id) {
    fail calls.invalid(
      "This release has already been judged. Its results can only be corrected now."
    )
  }

  @release(viewer, id)
}

pub fn State.candidate(self, viewer: Viewer, release_id: Str) -> Candidate {
  saved = @unjudged_release(viewer, release_id)
  Candidate {
    label: saved.label,
    sheet: @todays_sheet(viewer, saved.results),
    left_out_count: @todays_left_out(viewer).size,
  }
}

// Only the newest release can be open.
pub fn State.open_release(self, viewer: Viewer) -> (Text, Release)? {
  (id, newest) = try @releases.all().reversed().limit(1).to_list().first()
  if @is_judged(viewer, id) { none } else { (id, newest) }
}

// They're numbered from 1, so this is also the number of the one that stands.
pub fn State.verdict_count(self, _viewer: Viewer, release_id: Str) -> Int {
  @verdicts.count_under(release_id)
}

// Each correction adds a whole verdict, and none is ever removed. So they're only given out one at
// a time, since a call that held them all could be put over its memory limit for good.
pub fn State.verdict(self, _viewer: Viewer, release_id: Str, number: Int) -> Verdict {
  @verdicts.get((release_id, number)) else panic("a release's verdicts have no gaps")
}

// A release's last verdict, and its number.
pub fn State.standing_verdict(self, viewer: Viewer, release_id: Str) -> (Int, Verdict) {
  number = @verdict_count(viewer, release_id)
  standing = @verdicts.get((release_id, number))
    else fail calls.invalid("This release hasn't been judged yet.")
  (number, standing)
}

pub fn State.is_newest_judged(self, _viewer: Viewer, release_id: Str) -> Bool {
  @is_newest_with_verdict(release_id)
}

fn State.is_newest_with_verdict(self, release_id: Str) -> Bool {
  // Judging again and the rule that checks it both use this. A later release has a greater id.
  spec is_judged = any key, _ in @verdicts.contents() { key.0 == release_id }
  claim result == (is_judged and every key, _ in @verdicts.contents() { key.0 <= release_id })

  @verdicts.all().keys().last()?.0 == release_id
}

// These results, set against today's cases and answers.
pub fn State.todays_sheet(self, _viewer: Viewer, results: Map<Text, Number>) -> Sheet {
  Sheet { standards: @standards(), results }
}

fn State.standards(self) -> List<Standard> {
  // A verdict and the rule that checks it both use this, so only these claims would notice a wrong
  // sheet. Every case in use is on it.
  claim every id: Text {
    if @cases.row(id) is some(case) and case.retirement is none {
      any standard in result {
        standard.case_id == id and standard.target == case.answers[case.answers.size - 1].target
      }
    }
  }

  // Nothing else is on it, so a retired case or an old answer can't fail a release.
  claim every standard in result {
    @cases.row(standard.case_id) is some(case)
      and case.retirement is none
      and (standard.name, standard.unit) == (case.details.name, case.details.unit)
      and standard.answer_number == case.answers.size
      and standard.target == case.answers[case.answers.size - 1].target
  }

  // No case is there twice. They're in the order of their ids, which a pasted column relies on.
  claim every i in 0..result.size {
    every j in i + 1..result.size { result[i].case_id < result[j].case_id }
  }

  verdict.standards_of(@cases.all().to_list())
}

// The cases that a verdict would leave out today.
pub fn State.todays_left_out(self, _viewer: Viewer) -> List<LeftOut> { @retired_cases() }

fn State.retired_cases(self) -> List<LeftOut> {
  // A verdict and the rule that checks it both use this too. Every retired case is here.
  claim every id: Text {
    if @cases.row(id)?.retirement is not none {
      any it in result { it.case_id == id }
    }
  }

  // No other case is, and each has its name and its retirement as they stand.
  claim every it in result {
    @cases.row(it.case_id) is some(case)
      and case.retirement is some(retirement)
      and (it.name, it.reason, it.retired.at)
        == (case.details.name, retirement.reason, retirement.stamp.at)
      and it.retired.name == (@names.row(retirement.stamp.user_id) else "")
  }

  // No case is counted twice.
  claim every i in 0..result.size {
    every j in i + 1..result.size { result[i].case_id < result[j].case_id }
  }

  @cases.all().to_list().filter_map(((case_id, case)) => {
    retirement = try case.retirement
    LeftOut {
      case_id,
      name: case.details.name,
      reason: retirement.reason,
      retired: retirement.stamp.byline(self),
    }
  })
}

// For claims about what a mutation saves.
pub spec fn State.saved_case(self, id: Text) -> Case? { @cases.row(id) }

pub spec fn State.saved_result(self, release_id: Text, case_id: Text) -> Number? {
  @releases.row(release_id)?.results.get(case_id)
}

pub spec fn State.saved_source(self, release_id: Text, case_id: Text) -> Source? {
  @sources.row(release_id)?.get(case_id)
}

// ## Writing
// rules.stet says who may make each of these changes.

pub fn State.add_case(edit self, id: Str, take added: Case) { @cases.insert(id, added) }
pub fn State.put_case(edit self, id: Str, take changed: Case) { @cases.put(id, changed) }

pub fn State.add_release(edit self, id: Str, take added: Release) { @releases.insert(id, added) }
pub fn State.put_release(edit self, id: Str, take changed: Release) { @releases.put(id, changed) }
pub fn State.put_sources(edit self, id: Str, take changed: Sources) { @sources.put(id, changed) }

pub fn State.remove_release(edit self, id: Str) {
  @releases.remove(id)
  @sources.remove(id)
}

pub fn State.add_verdict(edit self, release_id: Str, number: Int, take added: Verdict) {
  @verdicts.insert((release_id, number), added)
}
