// The dialogs in which a developer starts a release and changes it.
import calls
import editing { Draft }
import icons { Icon }
import router
import widgets/dialog
import ../../share/sheet { Standard }
import ../../src/judging
import ../../src/release { Label }
import ../../src/release_reports { ReleaseSummary, ShownRelease, ShownVerdict }
import ../../src/releases
import ./figures { target_text }
import ./layout { DialogButtons, Field }

// One release is open at a time, so this leads to that if there is one.
pub view LogReleaseButton(newest: ReleaseSummary?) {
  var is_starting = false

  if newest is some(open) and open.passed is none {
    <a class="button primary" href="/releases/{open.id}">"Continue {open.label.name}"</a>
  } else {
    <button class="primary" on.click={@is_starting = true}>
      <Icon name={icons.plus}/>"Log a release"
    </button>
  }
  if @is_starting { <StartReleaseDialog on.close={@is_starting = false}/> }
}

view StartReleaseDialog(on.close) {
  var draft = Draft<Label>.blank()

  <dialog.AlertDialog aria-label="Log a release" class="form-dialog" on.close={on.close()}>
    <h2>"Log a release"</h2>
    <form
      edits={edit @draft}
      key={1}
      on.submit={
        id = await Server.releases.start(form)
        router.push("/releases/{id}")
      }
    >
      <LabelFields label={edit @draft} is_name_fixed={false}/>
      <DialogButtons save="Enter results" on.cancel={on.close()}/>
    </form>
  </dialog.AlertDialog>
}

pub view EditReleaseDialog(release: ShownRelease, on.close) {
  var draft = Draft.of(release.label)

  <dialog.AlertDialog aria-label="Edit this release" class="form-dialog" on.close={on.close()}>
    <h2>"Edit this release"</h2>
    <form
      edits={edit @draft}
      key={release.id}
      on.submit={
        await Server.releases.relabel(release.id, form)
        on.close()
      }
    >
      <LabelFields label={edit @draft} is_name_fixed={release.passed is not none}/>
      <DialogButtons save="Save" on.cancel={on.close()}/>
    </form>
  </dialog.AlertDialog>
}

view LabelFields(edit label: Draft<Label>, is_name_fixed: Bool) {
  <Field
    label="Version"
    value={edit @label.name}
    readonly={is_name_fixed}
    autocomplete="off"
    required
    autofocus
  />
  <div>
    <label>
      "What changed"
      <textarea
        value={edit @label.notes}
        placeholder="This is shown beside any drift that the release causes"
      ></textarea>
    </label>
  </div>
}

pub view CorrectResultDialog(release_id: Str, verdict: ShownVerdict, standard: Standard, on.close) {
  live decision = calls.deciding_on(verdict.number)

  <dialog.AlertDialog aria-label="Correct a result" class="form-dialog" on.close={on.close()}>
    <h2>"Correct “{standard.name}”"</h2>
    <p class="muted">
      if verdict.sheet.results.get(standard.case_id) is some(value) {
        "It's recorded as {value}. "
      } else {
        "It has no result. "
      }
      "A correction adds a verdict against the same answer, {target_text(standard.target, standard.unit)}. "
      "The earlier verdict stays in the log."
    </p>
    <form
      key={standard.case_id}
      on.submit={
        await Server.judging.correct(release_id, @decision.seen, standard.case_id, form)
        on.close()
      }
    >
      <Field
        label="What this release calculated"
        name="value"
        autocomplete="off"
        required
        autofocus
      />
      <Field label="What went wrong" name="reason" required/>
      <DialogButtons save="Record correction" on.cancel={on.close()}/>
    </form>
  </dialog.AlertDialog>
}
