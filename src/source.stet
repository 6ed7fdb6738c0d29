// Where a loaded result came from, and when it stops being loaded. That's when a later load clears
// it, another number is typed over it, or it's corrected. A result that has no source was typed.
import ./preview { Change }
import ./stamp { Stamp }
import ./verdict { Occasion }

// `written` is the number as the run printed it, and `file_name` is none if it was pasted.
pub data Source { written: Text, file_name: Text?, stamp: Stamp }

// A release's, by case id.
pub type Sources = Map<Text, Source>

// Each result of a load keeps its own copy of the file's name, which may be of any length.
const max_file_name_characters = 80

// Each result that a load saves gets a new source, even if its number is unchanged. `changes` is by
// case id.
pub fn after_load(
  take sources: Sources,
  changes: Map<Text, Change>,
  file_name: Text?,
  stamp: Stamp,
) -> Sources {
  claim every case_id, change in changes {
    change.now is none or result.get(case_id)?.written == change.written
  }

  kept_name = file_name.map(name => Text(name.first_chars(max_file_name_characters)))
  for case_id, change in changes {
    invariant every other, source in sources {
      _rest.has(other) or not changes.has(other) or source.stamp == stamp
    }

    invariant every other, done in changes {
      _rest.has(other) or done.now is none or sources.get(other)?.written == done.written
    }

    if change.now is none {
      _ = sources.swap_remove(case_id)
    } else {
      sources[case_id] = Source { written: change.written, file_name: kept_name, stamp }
    }
  }

  sources
}

// `changed` has the ids of the cases whose results were typed over, or cleared by hand.
pub fn after_typing(take sources: Sources, changed: [Text]) -> Sources {
  claim every case_id, source in result {
    not changed.has(case_id) and (old sources).get(case_id) == source
  }

  for done, case_id in changed {
    invariant every other, source in sources {
      not changed[..done].has(other) and (old sources).get(other) == source
    }

    _ = sources.swap_remove(case_id)
  }

  sources
}

// A verdict's sources aren't saved. They're its release's, less those of the results that had been
// corrected by then. `occasions` are those of that verdict and of all the earlier ones.
pub fn after_corrections(take sources: Sources, occasions: [Occasion]) -> Sources {
  for occasion in occasions {
    if occasion is :corrected(case_id, _) { _ = sources.swap_remove(case_id) }
  }

  sources
}
