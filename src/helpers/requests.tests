// The server's calls, as the page would make them. One that's named like `judging_as_shown` only
// builds its call, so that a test can send it later, twice or as someone else.
import calls { Edit, ExportCall, Seen }
import server/scenarios { TestClient }
import ../../share/number { number }
import ../../share/sheet { Sheet }
import ../../share/target { target }
import ../case_reports
import ../cases
import ../judging
import ../loading
import ../reference_case { Details }
import ../release { Candidate, Label, Retrial }
import ../release_reports { ShownRelease, ShownVerdict }
import ../releases { Entry }

// ## Cases

pub fn adding_case(name: Str, answer: Str, tolerance: Str, unit: Str = "t") -> ExportCall<Text> {
  Server.cases.add(Details { name, unit }, target(answer, tolerance), "By hand")
}

// Returns the case's id.
pub fn case_named(reader: TestClient, name: Str) -> Text {
  all = reader.send(Server.case_reports.list())
  all.first_where(case => case.details.name == name)?.id else panic("no case has that name")
}

pub fn revise(architect: TestClient, id: Str, answer: Str, tolerance: Str) {
  change =
    Edit.of(architect.send(Server.case_reports.one(id)).summary.target, target(answer, tolerance))
  _ = architect.send(Server.cases.revise_answer(id, change, "Checked again"))
}

pub fn change_details(architect: TestClient, id: Str, change: fn(edit Details)) {
  details = architect.send(Server.case_reports.one(id)).summary.details
  var changed = copy details
  change(edit changed)
  _ = architect.send(Server.cases.describe(id, Edit.of(details, changed)))
}

// An empty one removes it.
pub fn set_output_name(architect: TestClient, id: Str, output_name: Str) {
  change_details(architect, id, it => { it.output_name = output_name })
}

pub fn restoring(architect: TestClient, id: Str) -> ExportCall<()> {
  retirement = architect.send(Server.case_reports.one(id)).retirement else panic("it's retired")
  Server.cases.restore(id, Seen.of(retirement.byline.at))
}

// A case's retirements and returns, newest first.
pub fn retirement_lines(reader: TestClient, id: Str) -> List<Text> {
  reader.send(Server.case_reports.one(id)).retirements.map(entry => match entry {
    :retired(it) => "{it.byline.name} retired it: {it.reason}"
    :brought_back(byline) => "{byline.name} brought it back"
  })
}

// ## Reading a release

// Returns the release's id.
pub fn release_named(reader: TestClient, name: Str) -> Text {
  all = reader.send(Server.release_reports.list())
  all.first_where(release => release.label.name == name)?.id else panic("no release has that name")
}

pub fn shown(reader: TestClient, id: Str) -> ShownRelease {
  reader.send(Server.release_reports.one(id, none))
}

// The sheet that a release's screen shows.
pub fn sheet_of(reader: TestClient, id: Str) -> Sheet {
  found = shown(reader, id)
  found.verdict?.sheet else found.todays_sheet
}

// That sheet's results, in the order of its cases. A blank is no result.
pub fn saved_results(reader: TestClient, id: Str) -> List<Text> {
  sheet = sheet_of(reader, id)
  sheet.standards.map(it => sheet.results.get(it.case_id).map(value => "{value}") else "")
}

// Each of a release's verdicts with its sheet, oldest first.
pub fn verdicts_on(reader: TestClient, id: Str) -> List<ShownVerdict> {
  shown(reader, id).verdicts.map(listed => {
    reader.send(Server.release_reports.one(id, listed.number)).verdict else panic("it's listed")
  })
}

// ## Filling one in

// Starts a release and enters these results, by case id. It returns the release's id.
pub fn open_release(developer: TestClient, name: Str, results: [(Str, Str)]) -> Text {
  id = developer.send(Server.releases.start(Label { name }))
  entries = results.map(((case_id, value)) => Entry { case_id, was: none, now: number(value) })
  developer.send(Server.releases.enter_results(id, entries))
  id
}

// The same, and then has it judged.
pub fn log_release(developer: TestClient, name: Str, results: [(Str, Str)]) -> Text {
  id = open_release(developer, name, results)
  developer.send(judging_as_shown(developer, id))
  id
}

pub fn entering(id: Str, case_id: Str, value: Str) -> ExportCall<()> {
  Server.releases.enter_results(id, [Entry { case_id, was: none, now: number(value) }])
}

// Types over whichever result is there. None clears it.
pub fn type_result(developer: TestClient, id: Str, case_id: Str, value: Str?) {
  was = sheet_of(developer, id).results.get(case_id)
  developer.send(Server.releases.enter_results(id, [
    Entry { case_id, was, now: value.map(number) },
  ]))
}

// Previews the text now, and returns the call that confirms it.
pub fn loading_as_shown(
  developer: TestClient,
  id: Str,
  text: Str,
  file_name: Text? = none,
  shorten: Bool = false,
) -> ExportCall<()> {
  changes = developer.send(Server.loading.try_out(id, text, shorten: shorten)).changes
  Server.loading.load(id, text, file_name, Seen.of(changes), shorten: shorten)
}

// ## Deciding on one

fn as_shown(reader: TestClient, id: Str) -> Seen<Candidate> {
  found = shown(reader, id)
  Seen.of(Candidate {
    label: found.label,
    sheet: found.todays_sheet,
    left_out_count: found.todays_left_out_count,
  })
}

pub fn judging_as_shown(developer: TestClient, id: Str) -> ExportCall<()> {
  Server.judging.judge(id, as_shown(developer, id))
}

pub fn discarding_as_shown(developer: TestClient, id: Str) -> ExportCall<()> {
  Server.releases.discard(id, as_shown(developer, id))
}

pub fn correcting(id: Str, verdict_number: Int, case_id: Str, value: Str) -> ExportCall<()> {
  Server.judging.correct(id, Seen.of(verdict_number), case_id, number(value), "A typo")
}

pub fn judging_again_as_shown(developer: TestClient, id: Str) -> ExportCall<()> {
  found = shown(developer, id)
  seen = Retrial { sheet: found.todays_sheet, left_out_count: found.todays_left_out_count }
  Server.judging.judge_again(id, Seen.of(seen))
}
