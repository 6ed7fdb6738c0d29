// Which case each line of a run is for.
import ./names
import ./reference_case { Case }
import ./run_lines { Line, quoted }

// `first_line` is the number of the first line that's for this case, so a repeat has another's.
pub type Match = case(id: Text, first_line: Int) | skipped(reason: Text) | ambiguous(reason: Text)

// One for each line, in their order. `cases` is by id.
pub fn matches_of(lines: [Line], cases: Map<Text, Case>) -> List<Match> {
  claim result.size == lines.size
  claim every i in 0..lines.size { result[i].is_right_for(lines[i], cases) }

  owners = ids_by_name(cases)
  var matches = List<Match>(), first_lines = Map<Text, Int>()
  for done, line in lines {
    invariant matches.size == done
    invariant every i in 0..done { matches[i].is_right_for(lines[i], cases) }

    ids = owners.get(names.key_of(line.name)) else []
    if not ids.any(id => cases[id].is_in_use()) {
      matches.push(:skipped(why_skipped(line, ids, cases)))
    } else if ids.size > 1 {
      // Only a log from before look-alikes were refused can have these.
      reason = "Several cases are named {quoted(line.name)}. An architect has to rename them."
      matches.push(:ambiguous(reason))
    } else {
      matches.push(:case(ids[0], first_lines.get_or_insert(ids[0], line.number)))
    }
  }

  matches
}

// `ids` are the cases that have the line's name, and none of them is in use.
fn why_skipped(line: Line, ids: [Text], cases: Map<Text, Case>) -> Text {
  id = ids.first() else return "No case is named {quoted(line.name)}."
  "“{cases[id].details.name}” is retired."
}

// The cases that go by each name's key.
fn ids_by_name(cases: Map<Text, Case>) -> Map<Text, List<Text>> {
  claim are_rightly_named(result, cases)

  var owners = Map<Text, List<Text>>()
  for id, case in cases {
    invariant are_rightly_named(owners, cases)

    for key in case.details.name_keys() {
      invariant are_rightly_named(owners, cases)

      owners.get_or_insert(key, []).push(id)
    }
  }

  owners
}

// A line is only matched to a case that's in use, and that has its name or output name.
pub spec fn Match.is_right_for(self, line: Line, cases: Map<Text, Case>) -> Bool {
  :case(id, _) = self else return true
  key = names.key_of(line.name)
  cases.get(id) is some(case)
    and case.retirement is none
    and (key == names.key_of(case.details.name) or key == names.key_of(case.details.output_name))
}

spec fn are_rightly_named(owners: Map<Text, List<Text>>, cases: Map<Text, Case>) -> Bool {
  every key, ids in owners {
    every id in ids {
      cases.get(id) is some(case)
        and (key == names.key_of(case.details.name)
          or key == names.key_of(case.details.output_name))
    }
  }
}
