// Plays random histories on the real server, beside a plain model that counts in whole tenths.
import server/scenarios { TestClient }
import ../share/number { Number }
import ../share/sheet { Sheet }
import ./case_reports
import ./cases
import ./condition { Condition }
import ./drift_model { Reading, Track, main_count, overall_shares, tenths }
import ./helpers/requests {
  adding_case, correcting, discarding_as_shown, judging_again_as_shown, judging_as_shown,
  loading_as_shown, log_release, open_release, restoring, retirement_lines, revise, shown,
  verdicts_on,
}
import ./main { play }
import ./overview
import ./people { invited }
import ./release_reports
import ./releases { Entry }

// The numbers are small, so that results often land on a limit.
type Small = Int where -2 <= it <= 2
type Slot = Int where 0 <= it <= 2
type Allowed = Int where 0 <= it <= 10

// Something that's done to an open release. None clears a result.
type Filling =
  | type_in(Slot, Small?)
  | load_one(Slot, Small?)
  | load_all(Small?, Small?, Small?)
  | load_shortened(Small?, Small?, Small?)

type Fillings = List<Filling> where it.size <= 4

// `creep` is three releases, which each move every result by that much. `draft` starts a release
// that's never judged, and is discarded when the next one starts.
type Step =
  | define(Slot, answer: Small, tolerance: Allowed)
  | retire_or_restore(Slot)
  | release(Small?, Small?, Small?)
  | creep(Small, Small, Small)
  | draft(Small?, Small?, Small?)
  | fill(Fillings)
  | correct(release: Slot, Slot, Small)
  | judge_again

type Steps = List<Step> where it.size <= 16

data ModelCase { id: Text, answer: Int, tolerance: Int, is_retired: Bool = false }

// `sources` has each loaded result as it was written, and its file's name.
data ModelVerdict {
  cases: List<ModelCase>,
  results: Map<Text, Int>,
  left_out: List<Text>,
  sources: Map<Text, Text> = Map(),
}

// `file_name` is none if it's typed.
fn ModelVerdict.put(edit self, case_id: Str, value: Int?, text: Str, file_name: Text?) {
  if file_name is none and @results.get(case_id) == value { return }
  _ = @results.swap_remove(case_id)
  _ = @sources.swap_remove(case_id)
  count = value else return
  @results[case_id] = count
  if file_name is some(name) { @sources[case_id] = "{text} {name}" }
}

fn written(value: Int?) -> Text { value.map(count => "{count}D-01") else "NaN" }

// A millionth off, which shortening drops again. It's off toward the answer, so that it crosses no
// limit. A case with no tolerance would keep that digit, so it gets none.
fn ModelCase.written_long(self, value: Int?) -> Text {
  count = value else return "NaN"
  noise = if @tolerance == 0 { 0 } else if count > @answer { -1 } else { 1 }
  "{count * 100_000 + noise}D-06"
}

fn ModelVerdict.count_within(self) -> Int {
  @cases.count(case => {
    @results.get(case.id) is some(value) and (value - case.answer).abs() <= case.tolerance
  })
}

fn ModelVerdict.passes(self) -> Bool { @count_within() == @cases.size }

data ModelRelease { id: Text, verdicts: List<ModelVerdict> }

fn ModelRelease.standing(self) -> ModelVerdict { @verdicts[@verdicts.size - 1] }

// The last verdict that was given on this case, if any was.
fn ModelRelease.last_word_on(self, case_id: Str) -> ModelVerdict? {
  copy @verdicts.last_where(verdict => verdict.cases.any(case => case.id == case_id))
}

// `releases` has only those that were judged. `retirements` has each case's list, newest first.
data Model {
  ann: TestClient,
  bea: TestClient,
  dev: TestClient,
  cases: List<ModelCase> = [],
  releases: List<ModelRelease> = [],
  draft_id: Text? = none,
  retirements: Map<Text, List<Text>> = Map(),
}

fn Model.in_use(self) -> List<ModelCase> { @cases.filter(case => not case.is_retired) }

fn Model.left_out(self) -> List<Text> {
  @cases.filter(case => case.is_retired).map(case => "{case.id}: {@retirements[case.id][0]}")
}

fn Model.track(self, case: ModelCase) -> Track {
  var readings = List<Reading>()
  for number, release in @releases {
    verdict = release.last_word_on(case.id) else continue
    readings.push(Reading { release: number, value: verdict.results.get(case.id) })
  }

  Track { answer: case.answer, tolerance: case.tolerance, readings }
}

// ## Steps, which are taken on the server and in the model

fn Model.define(edit self, slot: Int, answer: Int, tolerance: Int) {
  if slot >= @cases.size {
    id = @ann.send(adding_case("Case {@cases.size}", tenths(answer), tenths(tolerance)))
    @cases.push(ModelCase { id, answer, tolerance })
  } else if (@cases[slot].answer, @cases[slot].tolerance) != (answer, tolerance) {
    revise(@ann, @cases[slot].id, tenths(answer), tenths(tolerance))
    @cases[slot] = ModelCase { ..@cases[slot], answer, tolerance }
  }
}

// One case is always left in use. The architects take turns unevenly, so that each does both.
fn Model.retire_or_restore(edit self, slot: Int) {
  if slot == 0 or slot >= @cases.size { return }
  edit case = @cases[slot]
  edit lines = @retirements.get_or_insert(case.id, [])
  (architect, name) = if lines.size % 3 == 0 { (@ann, "ann") } else { (@bea, "bea") }
  if case.is_retired {
    architect.send(restoring(architect, case.id))
    lines.insert(0, "{name} brought it back")
  } else {
    reason = "Reason {lines.size}"
    architect.send(Server.cases.retire(case.id, reason))
    lines.insert(0, "{name} retired it: {reason}")
  }

  case.is_retired = not case.is_retired
}

fn Model.release(edit self, values: [Int?], is_judged: Bool = true) {
  if @draft_id.take() is some(id) { @dev.send(discarding_as_shown(@dev, id)) }

  var results = Map<Text, Int>()
  for i, case in @in_use() {
    if values[i] is some(value) { results[case.id] = value }
  }

  texts = results.map((id, value) => (id, tenths(value)))
  (name, entries) = ("v{@releases.size}", texts.map(it => (it.0[..], it.1[..])))
  if is_judged {
    verdict = ModelVerdict { cases: @in_use(), results, left_out: @left_out() }
    @releases.push(ModelRelease { id: log_release(@dev, name, entries), verdicts: [verdict] })
  } else {
    @draft_id = open_release(@dev, name, entries)
  }
}

// Starts a release, types and loads its results, and has it judged.
fn Model.fill(edit self, fillings: [Filling]) {
  if @draft_id.take() is some(draft_id) { @dev.send(discarding_as_shown(@dev, draft_id)) }

  id = open_release(@dev, "v{@releases.size}", [])
  var verdict = ModelVerdict { cases: @in_use(), results: Map(), left_out: @left_out() }
  for turn, filling in fillings {
    given: List<(Int, Int?)> = match filling {
      :type_in(slot, value) | :load_one(slot, value) => [(slot, value)]
      :load_all(a, b, c) | :load_shortened(a, b, c) => [(2, c), (0, a), (1, b)]
    }

    taken = given.filter(((slot, _)) => @cases.get(slot)?.is_retired == false)
    if taken.is_empty() { continue }
    file_name = if filling is :type_in(_, _) { none } else { some("{turn}.csv") }
    shorten = filling is :load_shortened(_, _, _)
    texts = Map.of(given, ((slot, value)) => {
      (
        slot,
        if shorten and @cases.get(slot) is some(case) {
          case.written_long(value)
        } else {
          written(value)
        },
      )
    })

    if filling is :type_in(slot, value) {
      was = verdict.results.get(@cases[slot].id).map(number_of)
      entry = Entry { case_id: @cases[slot].id, was, now: value.map(it => number_of(it)) }
      @dev.send(Server.releases.enter_results(id, [entry]))
    } else {
      text = texts.map((slot, result) => "case {slot},{result}").join("\n")
      @dev.send(loading_as_shown(@dev, id, text, file_name: file_name, shorten: shorten))
    }

    for (slot, value) in taken { verdict.put(@cases[slot].id, value, texts[slot], file_name) }
  }

  @dev.send(judging_as_shown(@dev, id))
  @releases.push(ModelRelease { id, verdicts: [verdict] })
}

fn number_of(count: Int) -> Number { Number.read(tenths(count)) else panic("that's a number") }

fn Model.creep(edit self, moves: [Int]) {
  for _ in 0..3 {
    latest = @in_use().map(case => case.answer + @track(case).offset())
    @release(List.filled_by(latest.size, i => some(latest[i] + moves[i])))
  }
}

fn Model.correct(edit self, at: Int, slot: Int, value: Int) {
  if at >= @releases.size { return }
  edit release = @releases[at]
  var verdict = release.standing()
  case_id = copy (verdict.cases.get(slot)?.id else return)
  if verdict.results.get(case_id) == value { return }
  @dev.send(correcting(release.id, release.verdicts.size, case_id, tenths(value)))
  verdict.put(case_id, value, "", none)
  release.verdicts.push(verdict)
}

fn Model.judge_again(edit self) {
  if @releases.is_empty() { return }
  (today, left_out) = (@in_use(), @left_out())
  edit newest = @releases[@releases.size - 1]
  found = shown(@dev, newest.id)
  expect found.may_be_judged_again == (newest.standing().cases != today)
  if newest.standing().cases == today { return }
  @dev.send(judging_again_as_shown(@dev, newest.id))
  newest.verdicts.push(ModelVerdict { ..newest.standing(), cases: today, left_out })
}

// ## Comparing the server with the model

fn ModelVerdict.lines(self) -> List<Text> {
  @cases.map(case => {
    value = @results.get(case.id).map(tenths) else "missing"
    "{case.id}: {value} for {tenths(case.answer)} ± {tenths(case.tolerance)}"
  })
}

fn lines_of(sheet: Sheet) -> List<Text> {
  sheet.standards.map(standard => {
    value = sheet.results.get(standard.case_id).map(it => "{it}") else "missing"
    "{standard.case_id}: {value} for {standard.target.answer} ± {standard.target.tolerance}"
  })
}

fn Model.check_release(self, number: Int) {
  ModelRelease { id, verdicts } = @releases[number]
  found = shown(@dev, id)
  expect found.verdicts.map(it => it.passed) == verdicts.map(it => it.passes())
  expect verdicts_on(@dev, id).map(it => (it.passed, lines_of(it.sheet)))
    == verdicts.map(it => (it.passes(), it.lines()))
  expect verdicts_on(@dev, id).map(
    verdict => verdict.left_out.map(it => "{it.case_id}: {it.retired.name} retired it: {it.reason}")
  ) == verdicts.map(it => it.left_out)
  for i, verdict in verdicts {
    sources = @dev.send(Server.release_reports.one(id, i + 1)).sources
    expect sources.map((case_id, it) => (case_id, "{it.written} {it.file_name else ""}")).sorted()
      == verdict.sources.map((case_id, source) => (case_id, source)).sorted()
  }

  expect found.todays_left_out_count == @left_out().size
  expect number == @releases.size - 1 or not found.may_be_judged_again
  for case in @cases {
    previous =
      @releases[..number].filter_map(it => it.last_word_on(case.id)?.results.get(case.id)).last()
    expect found.previous.get(case.id).map(it => "{it.value}") == previous.map(tenths)
  }
}

fn Model.check_case(self, case: ModelCase) {
  (drift, track) = (@dev.send(Server.case_reports.one(case.id)).summary.drift, @track(case))
  expect drift.points.map(it => (it.release, it.value.map(value => "{value}")))
    == track.readings.map(it => ("v{it.release}", it.value.map(tenths)))
  expect drift.points.map(it => "{it.target.answer} ± {it.target.tolerance}")
    == @releases
      .filter_map(release => release.last_word_on(case.id))
      .flat_map(verdict => verdict.cases.filter(it => it.id == case.id))
      .map(it => "{tenths(it.answer)} ± {tenths(it.tolerance)}")
  expect retirement_lines(@dev, case.id) == (@retirements.get(case.id) else [])
  expect drift.offset.plain() == tenths(track.offset())
  expect drift.condition == track.condition()
  expect drift.shares.sum(share => i128(share.amount)) == i128(drift.offset.size())
  expect drift.shares.map(it => (it.release_id, it.amount.plain()))
    == track.shares().map(((release, share)) => (@releases[release].id, tenths(share)))
  expect drift.main_count == main_count(track.shares())
}

fn Model.check_overview(self) {
  found = @dev.send(Server.overview.get())
  expect found.cases.map(it => (it.id, it.drift.condition.name)).sorted()
    == @in_use().map(case => (case.id, @track(case).condition().name))
  expect found.releases
      .filter(it => it.passed is not none)
      .map(it => (it.id, it.passed, it.tally.within))
      .reversed()
    == @releases.map(it => (it.id, some(it.standing().passes()), it.standing().count_within()))

  // Whatever the model says of shares, a release is only blamed for cases whose results it moved.
  tracks = @in_use().map(case => @track(case))
  for number, release in @releases {
    blamed_for = found.contributions.first_where(it => it.release_id == release.id)?.case_count
    expect (blamed_for else 0) <= tracks.count(track => track.was_moved_by(number))
  }

  (shares, already_there) = overall_shares(tracks)
  total = F64(shares.sum(it => it.1))
  expect found.contributions.map(it => (it.release_id, it.part))
    == shares.map(((release, weight)) => (@releases[release].id, F64(weight) / total))
  expect found.main_count == main_count(shares)
  expect found.already_there
    == if already_there == 0 {
      none
    } else {
      some(F64(already_there) / (F64(already_there) + total))
    }
}

// Each case's id, with that of every release on its chart.
fn Model.charted(self) -> List<(Text, Text)> {
  @cases.flat_map(case => {
    points = @dev.send(Server.case_reports.one(case.id)).summary.drift.points
    points.map(point => (case.id, point.release_id))
  })
}

// Takes the steps, and then compares all that the server shows with the model.
fn replay(steps: [Step]) -> Model {
  var model = Model {
    ann: invited("ann", :architect).0,
    bea: invited("bea", :architect).0,
    dev: invited("dev", :developer).0,
  }

  model.define(0, 0, 1)
  var charted = List<(Text, Text)>()
  for step in steps {
    match step {
      :define(slot, answer, tolerance) => model.define(slot, answer, tolerance)
      :retire_or_restore(slot) => model.retire_or_restore(slot)
      :release(a, b, c) => model.release([a, b, c])
      :creep(a, b, c) => model.creep([a, b, c])
      :draft(a, b, c) => model.release([a, b, c], is_judged: false)
      :fill(fillings) => model.fill(fillings)
      :correct(at, slot, value) => model.correct(at, slot, value)
      :judge_again => model.judge_again()
    }

    // Whatever the model says, nothing that anyone does takes a release off a case's chart.
    earlier = replace(edit charted, model.charted())
    expect earlier.all(point => charted.has(point))
  }

  for number in 0..model.releases.size { model.check_release(number) }
  for case in model.cases { model.check_case(case) }
  model.check_overview()
  model
}

test "every verdict and drift matches a plain model" (steps: Steps) with scenarios {
  set_time_limit(2m)
  play(() => { _ = replay(steps) })
}

// A quick run draws too few histories to be sure of meeting these.
test "histories that end in each status match the model" with scenarios {
  start: List<Step> = [:define(0, 0, 10), :define(1, 0, 4), :release(0, 0, none), :creep(1, -1, 0)]
  (rest, expected): (List<Step>, List<Condition>) = each(
    ([:draft(0, 0, none), :define(2, 1, 0)], [:creeping, :creeping, :untested]),
    ([:correct(2, 0, 0), :define(1, 1, 5), :judge_again], [:steady, :near_limit]),
    (
      [:retire_or_restore(1), :release(none, 0, 0), :retire_or_restore(1), :define(1, 0, 0)],
      [:missing, :outside],
    ),
    (
      [:define(1, 0, 2), :judge_again, :retire_or_restore(1), :judge_again, :release(2, 0, 0)],
      [:steady, :outside],
    ),
  )

  play(() => {
    model = replay(start + rest)
    expect model.cases.map(case => model.track(case).condition()) == expected
  })
}

test "a history with many retirements matches the model" with scenarios {
  steps: List<Step> = [
    :define(1, 0, 4), :define(2, 0, 4), :retire_or_restore(1), :release(0, 1, none),
    :retire_or_restore(2), :judge_again, :retire_or_restore(1), :retire_or_restore(1),
    :correct(0, 0, 1), :release(1, none, none), :retire_or_restore(1), :judge_again,
  ]

  play(() => {
    counts = replay(steps).releases.map(release => release.verdicts.map(it => it.left_out.size))
    expect counts == [[1, 2, 2], [2, 1]]
  })
}

test "a history of loading, typing and correcting matches the model" with scenarios {
  steps: List<Step> = [
    :define(1, 0, 4),
    :define(2, 0, 4),
    :fill([:load_all(0, 1, 2), :type_in(0, 0), :type_in(1, 2)]),
    :retire_or_restore(2),
    :judge_again,
    :correct(0, 0, 1),
    :fill([:type_in(0, 1), :load_all(1, 1, 1), :load_one(1, none)]),
    :retire_or_restore(2),
    :define(2, 1, 0),
    :fill([:load_shortened(1, -2, 1)]),
  ]

  play(() => {
    counts = replay(steps).releases.map(release => release.verdicts.map(it => it.sources.size))
    expect counts == [[2, 2, 1], [1], [3]]
  })
}
