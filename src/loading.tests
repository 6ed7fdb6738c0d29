import tasks
import server/scenarios { TestClient, kill, start }
import ../share/number { number }
import ./account { signed_in }
import ./cases
import ./helpers/requests {
  adding_case, case_named, change_details, correcting, discarding_as_shown, judging_again_as_shown,
  judging_as_shown, loading_as_shown, open_release, release_named, restoring, revise, saved_results,
  set_output_name, sheet_of, shown, type_result,
}
import ./helpers/yards { Yard, eves_lines, loaded_yard, run_csv, yard_to_load }
import ./main { play }
import ./people { invited }
import ./release_reports

with scenarios

test "a preview saves nothing, and several runs fill a release without judging it" {
  play(() => {
    Yard { dev, .. } = yard_to_load()
    (eve, id) = (signed_in("eve"), release_named(dev, "1.1"))
    confirming = loading_as_shown(dev, id, run_csv)
    expect saved_results(dev, id) == ["", "", ""]
    dev.send(confirming)
    expect saved_results(dev, id) == ["8002", "1.207", ""]
    eve.send(loading_as_shown(eve, id, eves_lines))
    expect saved_results(dev, id) == ["8002", "1.207", "0.3"] and shown(dev, id).passed is none
  })
}

test "one problem stops the whole load" {
  play(() => {
    Yard { dev, .. } = loaded_yard()
    id = release_named(dev, "1.1")
    lines: [Str] = [
      "Hull,8,002", "Hull,8002,T", "Hull,8002,t,ok", "Hull", "Hull,1e15", "Hull,*****", "CB,0.31",
      "Hull,8002\nDISP,8002",
    ]

    for text in lines.map(line => "Cb,0.31\n{line}") + ["Keel,5"] {
      expect dev.send(loading_as_shown(dev, id, text)) fails e
        and e.message == "The text has a problem, so nothing was saved."
    }

    expect saved_results(dev, id) == ["8002", "1.207", "0.3"]
  })
}

test "a text of 5,000 lines is loaded, and one of 5,001 is refused" {
  play(() => {
    Yard { dev, .. } = loaded_yard()
    id = release_named(dev, "1.1")
    text = "Hull,8003\n" + "Mast,1\n".repeat(4_999)
    seen = Seen.of(dev.send(Server.loading.try_out(id, text)).changes)
    expect dev.send(Server.loading.load(id, "{text}Mast,1", none, seen)) fails e
      and e.message.contains("over 5,000 lines")
    dev.send(Server.loading.load(id, text, none, seen))
    expect saved_results(dev, id) == ["8003", "1.207", "0.3"]
  })
}

test "a result that a run couldn't calculate is cleared, and fails the release" {
  play(() => {
    Yard { dev, .. } = loaded_yard()
    id = release_named(dev, "1.1")
    dev.send(loading_as_shown(dev, id, each("Cb,-nan", "Cb,Infinity", "Cb,")))
    dev.send(judging_as_shown(dev, id))
    expect saved_results(dev, id) == ["8002", "1.207", ""] and shown(dev, id).passed == false
    expect sheet_of(dev, id).tally().missing == 1
  })
}

test "a load isn't stopped by changes that leave its lines doing the same" {
  play(() => {
    Yard { ann, dev, hull } = loaded_yard()
    (eve, id) = (signed_in("eve"), release_named(dev, "1.1"))
    (gm, cb) = (case_named(dev, "GM, full load"), case_named(dev, "Cb"))
    confirming = loading_as_shown(dev, id, "DISP,8003\nTrim,1")
    type_result(eve, id, gm, "1.201")
    revise(ann, cb, "0.5", "0")
    ann.send(Server.cases.retire(ann.send(adding_case("Trim", "1", "1")), "A mistake"))
    change_details(ann, hull, it => { it.name = "Ship" })
    revise(ann, hull, "8000", "3")
    dev.send(confirming)
    expect saved_results(dev, id) == ["8003", "1.201", "0.3"]
  })
}

test "nothing is saved if what a line would do has changed since the preview" {
  set_time_limit(2m)
  play(() => {
    Yard { ann, dev, hull } = loaded_yard()
    (eve, id) = (signed_in("eve"), release_named(dev, "1.1"))
    (cb, keel) = (case_named(dev, "Cb"), case_named(dev, "Keel"))
    mast = ann.send(adding_case("Mast", "9", "1"))
    confirming =
      loading_as_shown(dev, id, "GM, full load\t1.2\nDISP,8003\nKeel,oops\nTrim,1\nMast,9")
    match each(0..10) {
      0 => type_result(eve, id, hull, "8005")
      1 => type_result(eve, id, hull, "8003")
      2 => ann.send(Server.cases.retire(hull, "Sold"))
      3 => for (case_id, name) in [(hull[..], ""), (cb[..], "DISP")] {
        set_output_name(ann, case_id, name)
      }
      4 => revise(ann, hull, "8000", "2")
      5 => ann.send(restoring(ann, keel))
      6 => _ = ann.send(adding_case("Trim", "1", "1"))
      7 => change_details(ann, mast, it => { it.unit = "kg" })
      8 => eve.send(loading_as_shown(eve, id, "Hull,NaN"))
      else => eve.send(judging_as_shown(eve, id))
    }

    before = shown(dev, id)
    expect dev.send(confirming) fails e
      and (e.message.ends_with("so nothing was saved.")
        or e.message.contains("already been judged"))
    expect shown(dev, id) == before
  })
}

test "nothing is saved if a new tolerance would round a result the other way" {
  play(() => {
    Yard { ann, dev, .. } = loaded_yard()
    id = release_named(dev, "1.1")
    cb = case_named(dev, "Cb")
    revise(ann, cb, "0.3", "0.2")
    text = "Cb,0.40000000000000002"
    expect dev.send(Server.loading.try_out(id, text)).changes[cb].now == number("0.4")
    confirming = loading_as_shown(dev, id, text)
    revise(ann, cb, "0.3", "0.1")
    expect dev.send(confirming) fails e and e.code == "changed_elsewhere"
    expect saved_results(dev, id) == ["8002", "1.207", "0.3"]
  })
}

test "a shortened load is only stopped by a new tolerance that changes its number" {
  play(() => {
    Yard { ann, dev, hull } = yard_to_load()
    id = release_named(dev, "1.1")
    confirming = loading_as_shown(dev, id, "Hull,8002.1234", shorten: true)
    revise(ann, hull, "8000", "9.99")
    expect dev.send(confirming) fails e and e.code == "changed_elsewhere"
    expect saved_results(dev, id) == ["", "", ""]
    revise(ann, hull, "8000", "20")
    dev.send(confirming)
    expect saved_results(dev, id) == ["8002.12", "", ""]
  })
}

test "a load that's shortened saves nothing if its preview wasn't, or the other way round" {
  play(() => {
    Yard { dev, .. } = yard_to_load()
    id = release_named(dev, "1.1")
    (text, shorten) = ("Hull,8002.1234", each(false, true))
    seen = Seen.of(dev.send(Server.loading.try_out(id, text, shorten: shorten)).changes)
    expect dev.send(Server.loading.load(id, text, none, seen, shorten: not shorten)) fails e
      and e.code == "changed_elsewhere"
    expect saved_results(dev, id) == ["", "", ""]
  })
}

test "a load for a release that was discarded doesn't go to the next one" {
  play(() => {
    Yard { dev, .. } = yard_to_load()
    (eve, id) = (signed_in("eve"), release_named(dev, "1.1"))
    confirming = loading_as_shown(dev, id, "DISP,8003")
    eve.send(discarding_as_shown(eve, id))
    next = open_release(eve, "1.1", [])
    expect dev.send(confirming) fails e and e.kind is :not_found
    expect sheet_of(dev, next).results.is_empty()
  })
}

test "once an output name is removed its line is skipped, and no result has changed" {
  play(() => {
    Yard { ann, dev, hull } = loaded_yard()
    id = release_named(dev, "1.1")
    set_output_name(ann, hull, "")
    found = dev.send(Server.loading.try_out(id, "DISP,8002\n,1"))
    expect found.skipped.map(it => it.line) == [1, 2]
      and saved_results(dev, id) == ["8002", "1.207", "0.3"]
  })
}

test "only a developer can preview a run or load it" {
  play(() => {
    Yard { dev, .. } = yard_to_load()
    id = release_named(dev, "1.1")
    (other, _) = invited("bo", each(:reader, :architect, :admin))
    expect loading_as_shown(other, id, "DISP,8002") fails e and e.kind is :forbidden
    expect other.send(loading_as_shown(dev, id, "DISP,8002")) fails e and e.kind is :forbidden
  })
}

test "of loads that are confirmed at once, each is saved whole or not at all" {
  play(() => {
    Yard { dev, .. } = yard_to_load()
    (eve, id) = (signed_in("eve"), release_named(dev, "1.1"))
    texts = [(dev, "Hull,8001\nCb,0.31"), (eve, "Cb,0.32\nDISP,8002"), (eve, "GM, full load\t1.2")]
    sent = texts.map(((developer, text)) => (developer, loading_as_shown(developer, id, text)))
    simulate(only: [], () => {
      saved = tasks.map_index(sent.size, i => sent[i].0.post_call(sent[i].1).status() == 200)
      expect saved[0] != saved[1] and saved[2]
      expect saved_results(dev, id)
        == if saved[0] { ["8001", "1.2", "0.31"] } else { ["8002", "1.2", "0.32"] }
    })
  })
}

test "a load is saved whole and once, even if the server crashes or its disk fails" {
  play(() => {
    Yard { dev, .. } = yard_to_load()
    id = release_named(dev, "1.1")
    (same_call, call) =
      (dev.with_header("idempotency-key", "load"), loading_as_shown(dev, id, run_csv))
    _ = simulate(() => same_call.post_call(call))
    same_call.send(call)
    expect saved_results(dev, id) == ["8002", "1.207", ""]
  })
}

// Hull's, GM's and Cb's, in this verdict or else as the release stands.
fn sources_in(reader: TestClient, id: Str, verdict: Int? = none) -> List<Text> {
  sources = reader.send(Server.release_reports.one(id, verdict)).sources
  ["Hull", "GM, full load", "Cb"].map(name => {
    source = sources.get(case_named(reader, name))
    source.map(it => "{it.written} {it.file_name else "pasted"} {it.byline.name}") else "none"
  })
}

const hulls_source = "8.002D+03 run.csv dev"
const cbs_source = "0.30000000000000004 pasted eve"

test "a loaded result has its last load as its source, until it's changed by hand" {
  play(() => {
    Yard { ann, dev, hull } = loaded_yard()
    id = release_named(dev, "1.1")
    gm = case_named(dev, "GM, full load")
    type_result(dev, id, hull, "8002")
    expect sources_in(ann, id) == [hulls_source, "1.2070 pasted eve", cbs_source]

    type_result(dev, id, gm, each(some("1.206"), none))
    type_result(dev, id, gm, "1.207")
    expect sources_in(ann, id) == [hulls_source, "none", cbs_source]

    dev.send(loading_as_shown(dev, id, "Cb,NaN\nHull,+8002", file_name: "é".repeat(81)))
    expect sources_in(ann, id) == ["+8002 {"é".repeat(80)} dev", "none", "none"]
  })
}

test "a shortened result's source has the number as written, and other results keep their digits" {
  play(() => {
    Yard { ann, dev, .. } = yard_to_load()
    id = release_named(dev, "1.1")
    gm = case_named(dev, "GM, full load")
    type_result(dev, id, gm, "1.20712345")
    dev.send(loading_as_shown(dev, id, "Cb,0.312345678"))
    dev.send(loading_as_shown(dev, id, "Hull,8.0021249D+03", shorten: true))
    dev.send(judging_as_shown(dev, id))
    expect saved_results(dev, id) == ["8002.12", "1.20712345", "0.312345678"]
    expect sources_in(ann, id) == ["8.0021249D+03 pasted dev", "none", "0.312345678 pasted dev"]
  })
}

test "each verdict keeps its sources, through corrections, judging again and a restart" {
  play(() => {
    Yard { ann, dev, hull } = loaded_yard()
    id = release_named(dev, "1.1")
    (gm, cb) = (case_named(dev, "GM, full load"), case_named(dev, "Cb"))
    type_result(dev, id, gm, "1.206")
    too_late = loading_as_shown(dev, id, "Hull,8002")
    dev.send(judging_as_shown(dev, id))
    dev.send(correcting(id, 1, hull, "8001"))
    revise(ann, cb, "0.31", "0.1")
    dev.send(judging_again_as_shown(dev, id))
    dev.send(correcting(id, 3, hull, "8002"))
    expect dev.send(too_late) fails e and e.message.contains("already been judged")
    expect loading_as_shown(dev, id, "Hull,8002") fails e
      and e.message.contains("already been judged")

    kill()
    start([])
    expect sources_in(ann, id, verdict: 1) == [hulls_source, "none", cbs_source]
    for later in [some(2), some(3), some(4), some(0), none] {
      expect sources_in(ann, id, verdict: later) == ["none", "none", cbs_source]
    }
  })
}
