// Plays random histories on the real server, beside a plain model that uses whole numbers.
import calls { Seen }
import server/scenarios { TestClient }
import ./case_reports
import ./cases { adding_case, revise }
import ./judging { correcting }
import ./main { play }
import ./overview
import ./people { invited }
import ./releases { log_release, shown }

// The numbers are small, so that results often land on a limit.
type Small = Int where -2 <= it <= 2
type Slot = Int where 0 <= it <= 2

type Step =
  | define(Slot, answer: Small, tolerance: Slot)
  | retire(Slot)
  | release(Small?, Small?, Small?)
  | correct(release: Slot, Slot, Small)
  | judge_again

type Steps = List<Step> where it.size <= 16

data ModelCase { id: Text, answer: Int, tolerance: Int, is_retired: Bool = false }

// `cases` are those of its standing verdict, and `verdicts` says whether each one passed.
data ModelRelease {
  id: Text,
  cases: List<ModelCase>,
  results: Map<Text, Int>,
  verdicts: List<Bool> = [],
}

fn ModelRelease.judge(edit self) {
  @verdicts.push(@cases.all(case => {
    @results.get(case.id) is some(value) and (value - case.answer).abs() <= case.tolerance
  }))
}

data Model {
  ann: TestClient,
  dev: TestClient,
  cases: List<ModelCase> = [],
  releases: List<ModelRelease> = [],
}

fn Model.in_use(self) -> List<ModelCase> { @cases.filter(case => not case.is_retired) }

fn Model.define(edit self, slot: Int, answer: Int, tolerance: Int) {
  if slot >= @cases.size {
    id = @ann.send(adding_case("Case {@cases.size}", "{answer}", "{tolerance}"))
    @cases.push(ModelCase { id, answer, tolerance })
  } else if (@cases[slot].answer, @cases[slot].tolerance) != (answer, tolerance) {
    revise(@ann, @cases[slot].id, "{answer}", "{tolerance}")
    @cases[slot] = ModelCase { ..@cases[slot], answer, tolerance }
  }
}

// One case is always left in use.
fn Model.retire(edit self, slot: Int) {
  if slot == 0 or slot >= @cases.size or @cases[slot].is_retired { return }
  @ann.send(Server.cases.retire(@cases[slot].id, "Sold"))
  @cases[slot].is_retired = true
}

fn Model.release(edit self, values: [Small?]) {
  var results = Map<Text, Int>()
  for i, case in @in_use() {
    if values[i] is some(value) { results[case.id] = value }
  }

  texts = results.map((id, value) => (id, "{value}"))
  id = log_release(@dev, "v{@releases.size}", texts.map(it => (it.0[..], it.1[..])))
  @releases.push(ModelRelease { id, cases: @in_use(), results })
  @releases[@releases.size - 1].judge()
}

fn Model.correct(edit self, at: Int, slot: Int, value: Int) {
  if at >= @releases.size { return }
  edit release = @releases[at]
  case_id = release.cases.get(slot)?.id else return
  if release.results.get(case_id) == value { return }
  @dev.send(correcting(release.id, release.verdicts.size, case_id, "{value}"))
  release.results[case_id] = value
  release.judge()
}

fn Model.judge_again(edit self) {
  if @releases.is_empty() { return }
  today = @in_use()
  edit newest = @releases[@releases.size - 1]
  found = shown(@dev, newest.id)
  expect found.may_be_judged_again == (newest.cases != today)
  if newest.cases == today { return }
  @dev.send(Server.judging.judge_again(newest.id, Seen.of(found.todays_sheet)))
  newest.cases = today
  newest.judge()
}

fn Model.check(self) {
  for release in @releases {
    expect shown(@dev, release.id).verdicts.map(verdict => verdict.passed) == release.verdicts
  }

  for case in @cases {
    judged_in = @releases.filter(release => release.cases.any(it => it.id == case.id))
    latest = judged_in.filter_map(release => release.results.get(case.id)).last() else case.answer
    drift = @dev.send(Server.case_reports.one(case.id)).summary.drift
    expect drift.offset.plain() == "{latest - case.answer}"
    expect drift.shares.sum(share => i128(share.amount)) == i128(drift.offset.size())
  }

  parts = @dev.send(Server.overview.get()).contributions.map(it => it.part)
  expect parts.is_empty() or (parts.sum() - 1.0).abs() < 1e-9
}

test "every verdict and drift matches a plain model" (steps: Steps) with scenarios {
  set_time_limit(2m)
  play(() => {
    var model = Model { ann: invited("ann", :architect).0, dev: invited("dev", :developer).0 }
    model.define(0, 0, 1)
    for step in steps {
      match step {
        :define(slot, answer, tolerance) => model.define(slot, answer, tolerance)
        :retire(slot) => model.retire(slot)
        :release(a, b, c) => model.release([a, b, c])
        :correct(at, slot, value) => model.correct(at, slot, value)
        :judge_again => model.judge_again()
      }
    }

    model.check()
  })
}
