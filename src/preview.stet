// What loading a run would do to a release, line by line. Nothing here saves anything.
import unicode
import ../share/number { Number }
import ../share/sheet { Sheet }
import ../share/target { Target, is_within_tolerance }
import ./matching { matches_of }
import ./names
import ./printed { Precise }
import ./reference_case { Case }
import ./run_lines { Line, quoted }
import ./shortening { is_barely_moved, shortened }

// `line` is none if the problem is with the whole text.
pub data Problem { line: Int?, reason: Text }
pub data Skipped { key line: Int, reason: Text }

// What one line would do to its case's result. A load is refused if any of this has changed since
// its preview, so it leaves out what may change harmlessly, such as the case's name.
pub data Change {
  line: Int,
  was: Number?,
  now: Number?,
  unit: Text,
  written: Text,
  is_rounded: Bool,
  is_outside: Bool,
}

// `changes` is by case id, and `sheet` is the release as they would leave it.
pub data Preview {
  problems: List<Problem>,
  skipped: List<Skipped>,
  changes: Map<Text, Change>,
  sheet: Sheet,
}

// `cases` is by id, and `sheet` is the release as it stands.
pub fn preview_of(
  lines: [Line],
  cases: Map<Text, Case>,
  take sheet: Sheet,
  shorten: Bool,
) -> Preview {
  claim every id, change in result.changes {
    change.was == (old sheet).results.get(id)
      and cases.get(id) is some(case)
      and change.is_fair_to(case, shorten)
      and any line in lines { change.is_from(line, case) }
  }

  claim every id: Text {
    result.sheet.results.get(id)
      == if result.changes.get(id) is some(change) {
        change.now
      } else {
        (old sheet).results.get(id)
      }
  }

  matches = matches_of(lines, cases)
  var problems = List<Problem>(), skipped = List<Skipped>(), changes = Map<Text, Change>()
  for i, line in lines {
    invariant every id, change in changes {
      change.was == sheet.results.get(id)
        and cases.get(id) is some(case)
        and change.is_fair_to(case, shorten)
        and any it in lines { change.is_from(it, case) }
    }

    match matches[i] {
      :skipped(reason) => skipped.push(Skipped { line: line.number, reason })
      :ambiguous(reason) => problems.push(Problem { line: line.number, reason })
      :case(id, first_line) => {
        match change_of(line, first_line, cases[id], sheet.results.get(id), shorten) {
          :sound(change) => changes[id] = change
          :bad(reasons) => problems += reasons.map(reason => Problem { line: line.number, reason })
        }
      }
    }
  }

  if skipped.size == lines.size {
    problems.push(Problem { line: none, reason: "No line names a case that's in use." })
  }

  Preview { problems, skipped, sheet: with_changes(sheet, changes), changes }
}

fn with_changes(take sheet: Sheet, changes: Map<Text, Change>) -> Sheet {
  for id, change in changes {
    invariant every other: Text {
      sheet.results.get(other)
        == if not _rest.has(other) and changes.get(other) is some(done) {
          done.now
        } else {
          (old sheet).results.get(other)
        }
    }

    sheet.set_result(id, change.now)
  }

  sheet
}

// A bad line has every reason that it's bad, so that they can all be mended at once.
type CheckedLine = sound(Change) | bad(reasons: List<Text>)

// `first_line` is the number of the first line for this case, and `was` is its result so far.
fn change_of(line: Line, first_line: Int, case: Case, was: Number?, shorten: Bool) -> CheckedLine {
  var reasons = List<Text>()
  if first_line != line.number {
    reasons.push("Line {first_line} is already for “{case.details.name}”.")
  }

  if not 1 <= line.rest.size <= 2 {
    count = (line.rest.size + 1).with_noun("field", "fields")
    return :bad(reasons + ["It has {count}, but needs a name, a result and optionally a unit."])
  }

  unit = unicode.trim(case.details.unit)
  if line.rest.get(1) is some(given) and not given.is_empty() and given != unit {
    wanted = if unit.is_empty() { "has no unit" } else { "is in “{unit}”" }
    reasons.push("Its unit is {quoted(given)}, but “{case.details.name}” {wanted}.")
  }

  (written, target) = (line.rest[0], case.target())
  match result_of(written, target, shorten) {
    :refused(reason) => :bad(reasons + [reason])
    _ if not reasons.is_empty() => :bad(reasons)
    :taken(now, is_rounded) => {
      is_outside = now is some(value) and not target.accepts(value)
      :sound(Change { line: line.number, was, now, unit, written, is_rounded, is_outside })
    }
  }
}

// `now` is the number to save, or none to clear the result.
type NewResult = taken(now: Number?, is_rounded: Bool) | refused(reason: Text)

fn result_of(written: Str, target: Target, shorten: Bool) -> NewResult {
  match printed.read(written) {
    :no_result => :taken(none, false)
    :number(precise) if to_save(precise, target, shorten) is some(value) =>
      :taken(value, precise.side != 0 or value != precise.nearest)
    :number(_) | :too_large =>
      :refused("{quoted(written)} is too large. A result has up to 15 digits before its point.")
    :too_long => :refused("Its result is over {printed.max_characters} characters long.")
    :not_a_number => :refused("{quoted(written)} isn't a number such as 8412.5 or 1.2D-03.")
  }
}

fn to_save(precise: Precise, target: Target, shorten: Bool) -> Number? {
  if shorten { shortened(precise, target) } else { precise.rounded_for(target) }
}

// ## What the claims mean

// The line has this change's result, and one of the names of a case that's in use.
spec fn Change.is_from(self, line: Line, case: Case) -> Bool {
  key = names.key_of(line.name)
  line.number == @line
    and line.rest.first() == @written
    and case.retirement is none
    and (key == names.key_of(case.details.name) or key == names.key_of(case.details.output_name))
}

// The new result passes today's answer exactly when the number that was written would, and is
// marked if it doesn't. It has barely moved, and keeps 15 decimals unless it was to be shortened.
pub spec fn Change.is_fair_to(self, case: Case, shorten: Bool) -> Bool {
  today = case.answers[case.answers.size - 1].target
  match (printed.read(@written), @now) {
    (:number(precise), some(value)) => is_within_tolerance(value, today) == precise.is_within(today)
      and @is_outside != is_within_tolerance(value, today)
      and is_barely_moved(value, precise, today)
      and (shorten or precise.rounded_for(today) == value)
    (:no_result, none) => true
    else => false
  }
}
