import calls { Edit }
import tasks
import server/scenarios { TestClient, kill, start }
import ../share/number { number }
import ./case_reports
import ./cases
import ./helpers/requests {
  adding_case, correcting, discarding_as_shown, judging_again_as_shown, judging_as_shown,
  loading_as_shown, open_release, restoring, revise, set_output_name, sheet_of, shown,
}
import ./main { play }
import ./people { invited }
import ./reference_case { Details }
import ./release_reports
import ./releases { Entry }

with scenarios

// Hull is 8000 ± 10 t, and a run calls it DISP. "GM, full load" is 1.2 ± 0.01 m, Cb is 0.3 ± 0.1
// and Keel is retired. `id` is release 1.1, which is open. Dev and Eve are developers.
pub data LoadingYard {
  ann: TestClient,
  dev: TestClient,
  eve: TestClient,
  id: Text,
  hull: Text,
  gm: Text,
  cb: Text,
  keel: Text,
}

pub fn yard_to_load() -> LoadingYard {
  ((ann, _), (dev, _), (eve, _)) =
    (invited("ann", :architect), invited("dev", :developer), invited("eve", :developer))
  hull = ann.send(adding_case("Hull", "8000", "10"))
  gm = ann.send(adding_case("GM, full load", "1.2", "0.01", unit: "m"))
  cb = ann.send(adding_case("Cb", "0.3", "0.1", unit: ""))
  keel = ann.send(adding_case("Keel", "5", "1"))
  set_output_name(ann, hull, "DISP")
  ann.send(Server.cases.retire(keel, "Sold"))
  LoadingYard { ann, dev, eve, id: open_release(dev, "1.1", []), hull, gm, cb, keel }
}

pub const run_csv = "\u{feff}case,result,unit\r\n\r\n\"gm,  FULL load\", 1.207 ,m\r\ndisp,8.002D+03,t\r\nKeel,oops\r\n"

pub const eves_lines = "Cb\t0.30000000000000004\nGM, full load\t1.2070"

// Dev has loaded run.csv, and then Eve her lines.
pub fn loaded_yard() -> LoadingYard {
  yard = yard_to_load()
  yard.dev.send(loading_as_shown(yard.dev, yard.id, run_csv, file_name: "run.csv"))
  yard.eve.send(loading_as_shown(yard.eve, yard.id, eves_lines))
  yard
}

// Hull's, GM's and Cb's.
pub fn LoadingYard.results(self) -> Text {
  results = sheet_of(@dev, @id).results
  [@hull, @gm, @cb].map(id => results.get(id).map(it => "{it}") else "none").join(" ")
}

pub fn LoadingYard.type(self, developer: TestClient, case_id: Str, value: Str?) {
  entry = Entry {
    case_id,
    was: sheet_of(developer, @id).results.get(case_id),
    now: value.map(number),
  }

  developer.send(Server.releases.enter_results(@id, [entry]))
}

test "a preview saves nothing, and several runs fill a release without judging it" {
  play(() => {
    yard = yard_to_load()
    confirming = loading_as_shown(yard.dev, yard.id, run_csv)
    expect yard.results() == "none none none"
    yard.dev.send(confirming)
    expect yard.results() == "8002 1.207 none"
    yard.eve.send(loading_as_shown(yard.eve, yard.id, eves_lines))
    expect yard.results() == "8002 1.207 0.3" and shown(yard.dev, yard.id).passed is none
  })
}

test "one problem stops the whole load" {
  play(() => {
    yard = loaded_yard()
    lines: [Str] = [
      "Hull,8,002", "Hull,8002,T", "Hull,8002,t,ok", "Hull", "Hull,1e15", "Hull,*****", "CB,0.31",
      "Hull,8002\nDISP,8002",
    ]

    for text in lines.map(line => "Cb,0.31\n{line}") + ["Keel,5"] {
      expect yard.dev.send(loading_as_shown(yard.dev, yard.id, text)) fails e
        and e.message == "The text has a problem, so nothing was saved."
    }

    expect yard.results() == "8002 1.207 0.3"
  })
}

test "a text of 5,000 lines is loaded, and one of 5,001 is refused" {
  play(() => {
    (yard, text) = (loaded_yard(), "Hull,8003\n" + "Mast,1\n".repeat(4_999))
    seen = Seen.of(yard.dev.send(Server.loading.try_out(yard.id, text)).changes)
    expect yard.dev.send(Server.loading.load(yard.id, "{text}Mast,1", none, seen)) fails e
      and e.message.contains("over 5,000 lines")
    yard.dev.send(Server.loading.load(yard.id, text, none, seen))
    expect yard.results() == "8003 1.207 0.3"
  })
}

test "a result that a run couldn't calculate is cleared, and fails the release" {
  play(() => {
    yard = loaded_yard()
    yard.dev.send(loading_as_shown(yard.dev, yard.id, each("Cb,-nan", "Cb,Infinity", "Cb,")))
    yard.dev.send(judging_as_shown(yard.dev, yard.id))
    expect yard.results() == "8002 1.207 none" and shown(yard.dev, yard.id).passed == false
    expect sheet_of(yard.dev, yard.id).tally().missing == 1
  })
}

fn LoadingYard.describe(self, id: Str, change: fn(edit Details)) {
  details = @ann.send(Server.case_reports.one(id)).summary.details
  var changed = copy details
  change(edit changed)
  _ = @ann.send(Server.cases.describe(id, Edit.of(details, changed)))
}

test "a load isn't stopped by changes that leave its lines doing the same" {
  play(() => {
    yard = loaded_yard()
    confirming = loading_as_shown(yard.dev, yard.id, "DISP,8003\nTrim,1")
    yard.type(yard.eve, yard.gm, "1.201")
    revise(yard.ann, yard.cb, "0.5", "0")
    yard.ann.send(Server.cases.retire(yard.ann.send(adding_case("Trim", "1", "1")), "A mistake"))
    yard.describe(yard.hull, it => { it.name = "Ship" })
    revise(yard.ann, yard.hull, "8000", "3")
    yard.dev.send(confirming)
    expect yard.results() == "8003 1.201 0.3"
  })
}

test "nothing is saved if what a line would do has changed since the preview" {
  set_time_limit(2m)
  play(() => {
    yard = loaded_yard()
    LoadingYard { ann, dev, eve, id, hull, cb, keel, .. } = yard
    mast = ann.send(adding_case("Mast", "9", "1"))
    confirming =
      loading_as_shown(dev, id, "GM, full load\t1.2\nDISP,8003\nKeel,oops\nTrim,1\nMast,9")
    match each(0..10) {
      0 => yard.type(eve, hull, "8005")
      1 => yard.type(eve, hull, "8003")
      2 => ann.send(Server.cases.retire(hull, "Sold"))
      3 => for (case_id, name) in [(hull[..], ""), (cb[..], "DISP")] {
        set_output_name(ann, case_id, name)
      }
      4 => revise(ann, hull, "8000", "2")
      5 => ann.send(restoring(ann, keel))
      6 => _ = ann.send(adding_case("Trim", "1", "1"))
      7 => yard.describe(mast, it => { it.unit = "kg" })
      8 => eve.send(loading_as_shown(eve, id, "Hull,NaN"))
      else => eve.send(judging_as_shown(eve, id))
    }

    before = shown(dev, id)
    expect dev.send(confirming) fails e
      and (e.message.ends_with("so nothing was saved.")
        or e.message.contains("already been judged"))
    expect shown(dev, id) == before
  })
}

test "nothing is saved if a new tolerance would round a result the other way" {
  play(() => {
    yard = loaded_yard()
    revise(yard.ann, yard.cb, "0.3", "0.2")
    text = "Cb,0.40000000000000002"
    expect yard.dev.send(Server.loading.try_out(yard.id, text)).changes[yard.cb].now
      == number("0.4")
    confirming = loading_as_shown(yard.dev, yard.id, text)
    revise(yard.ann, yard.cb, "0.3", "0.1")
    expect yard.dev.send(confirming) fails e and e.code == "changed_elsewhere"
    expect yard.results() == "8002 1.207 0.3"
  })
}

test "a shortened load is only stopped by a new tolerance that changes its number" {
  play(() => {
    yard = yard_to_load()
    confirming = loading_as_shown(yard.dev, yard.id, "Hull,8002.1234", shorten: true)
    revise(yard.ann, yard.hull, "8000", "9.99")
    expect yard.dev.send(confirming) fails e and e.code == "changed_elsewhere"
    expect yard.results() == "none none none"
    revise(yard.ann, yard.hull, "8000", "20")
    yard.dev.send(confirming)
    expect yard.results() == "8002.12 none none"
  })
}

test "a load that's shortened saves nothing if its preview wasn't, or the other way round" {
  play(() => {
    (yard, text, shorten) = (yard_to_load(), "Hull,8002.1234", each(false, true))
    seen = Seen.of(yard.dev.send(Server.loading.try_out(yard.id, text, shorten: shorten)).changes)
    expect yard.dev.send(
      Server.loading.load(yard.id, text, none, seen, shorten: not shorten)
    ) fails e and e.code == "changed_elsewhere"
    expect yard.results() == "none none none"
  })
}

test "a load for a release that was discarded doesn't go to the next one" {
  play(() => {
    LoadingYard { dev, eve, id, .. } = yard_to_load()
    confirming = loading_as_shown(dev, id, "DISP,8003")
    eve.send(discarding_as_shown(eve, id))
    next = open_release(eve, "1.1", [])
    expect dev.send(confirming) fails e and e.kind is :not_found
    expect sheet_of(dev, next).results.is_empty()
  })
}

test "once an output name is removed its line is skipped, and no result has changed" {
  play(() => {
    yard = loaded_yard()
    set_output_name(yard.ann, yard.hull, "")
    found = yard.dev.send(Server.loading.try_out(yard.id, "DISP,8002\n,1"))
    expect found.skipped.map(it => it.line) == [1, 2] and yard.results() == "8002 1.207 0.3"
  })
}

test "only a developer can preview a run or load it" {
  play(() => {
    LoadingYard { dev, id, .. } = yard_to_load()
    (other, _) = invited("bo", each(:reader, :architect, :admin))
    expect loading_as_shown(other, id, "DISP,8002") fails e and e.kind is :forbidden
    expect other.send(loading_as_shown(dev, id, "DISP,8002")) fails e and e.kind is :forbidden
  })
}

test "of loads that are confirmed at once, each is saved whole or not at all" {
  play(() => {
    yard = yard_to_load()
    texts = [
      (yard.dev, "Hull,8001\nCb,0.31"),
      (yard.eve, "Cb,0.32\nDISP,8002"),
      (yard.eve, "GM, full load\t1.2"),
    ]
    sent = texts.map(((developer, text)) => (developer, loading_as_shown(developer, yard.id, text)))
    simulate(only: [], () => {
      saved = tasks.map_index(sent.size, i => sent[i].0.post_call(sent[i].1).status() == 200)
      expect saved[0] != saved[1] and saved[2]
      expect yard.results() == if saved[0] { "8001 1.2 0.31" } else { "8002 1.2 0.32" }
    })
  })
}

test "a load is saved whole and once, even if the server crashes or its disk fails" {
  play(() => {
    yard = yard_to_load()
    (same_call, call) = (
      yard.dev.with_header("idempotency-key", "load"),
      loading_as_shown(yard.dev, yard.id, run_csv),
    )
    _ = simulate(() => same_call.post_call(call))
    same_call.send(call)
    expect yard.results() == "8002 1.207 none"
  })
}

// Hull's, GM's and Cb's, in this verdict or else as the release stands.
fn LoadingYard.sources(self, verdict: Int? = none) -> List<Text> {
  sources = @ann.send(Server.release_reports.one(@id, verdict)).sources
  [@hull, @gm, @cb].map(id => {
    sources.get(id).map(it => "{it.written} {it.file_name else "pasted"} {it.byline.name}")
      else "none"
  })
}

const hulls_source = "8.002D+03 run.csv dev"
const cbs_source = "0.30000000000000004 pasted eve"

test "a loaded result has its last load as its source, until it's changed by hand" {
  play(() => {
    yard = loaded_yard()
    LoadingYard { dev, id, hull, gm, .. } = yard
    yard.type(dev, hull, "8002")
    expect yard.sources() == [hulls_source, "1.2070 pasted eve", cbs_source]

    yard.type(dev, gm, each(some("1.206"), none))
    yard.type(dev, gm, "1.207")
    expect yard.sources() == [hulls_source, "none", cbs_source]

    dev.send(loading_as_shown(dev, id, "Cb,NaN\nHull,+8002", file_name: "é".repeat(81)))
    expect yard.sources() == ["+8002 {"é".repeat(80)} dev", "none", "none"]
  })
}

test "a shortened result's source has the number as written, and other results keep their digits" {
  play(() => {
    yard = yard_to_load()
    LoadingYard { dev, id, gm, .. } = yard
    yard.type(dev, gm, "1.20712345")
    dev.send(loading_as_shown(dev, id, "Cb,0.312345678"))
    dev.send(loading_as_shown(dev, id, "Hull,8.0021249D+03", shorten: true))
    dev.send(judging_as_shown(dev, id))
    expect yard.results() == "8002.12 1.20712345 0.312345678"
    expect yard.sources() == ["8.0021249D+03 pasted dev", "none", "0.312345678 pasted dev"]
  })
}

test "each verdict keeps its sources, through corrections, judging again and a restart" {
  play(() => {
    yard = loaded_yard()
    LoadingYard { ann, dev, id, hull, gm, cb, .. } = yard
    yard.type(dev, gm, "1.206")
    too_late = loading_as_shown(dev, id, "Hull,8002")
    dev.send(judging_as_shown(dev, id))
    dev.send(correcting(id, 1, hull, "8001"))
    revise(ann, cb, "0.31", "0.1")
    dev.send(judging_again_as_shown(dev, id))
    dev.send(correcting(id, 3, hull, "8002"))
    expect dev.send(too_late) fails e and e.message.contains("already been judged")
    expect loading_as_shown(dev, id, "Hull,8002") fails e
      and e.message.contains("already been judged")

    kill()
    start([])
    expect yard.sources(verdict: 1) == [hulls_source, "none", cbs_source]
    for later in [some(2), some(3), some(4), some(0), none] {
      expect yard.sources(verdict: later) == ["none", "none", cbs_source]
    }
  })
}
