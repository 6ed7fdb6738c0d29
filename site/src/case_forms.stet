// The dialogs in which an architect defines a case and changes it.
import editing { Draft }
import router
import text_search
import widgets/combobox
import widgets/dialog
import ../../share/target { Target }
import ../../src/case_reports { CaseSummary }
import ../../src/cases
import ../../src/reference_case { Area, Details, Reason }
import ./figures { with_unit }
import ./layout { DialogButtons, Field }

data NewCase { details: Details, target: Target, basis: Reason }

pub view NewCaseDialog(on.close) {
  var draft = Draft<NewCase>.blank()

  fn add(new: NewCase) {
    id = await Server.cases.add(new.details, new.target, new.basis)
    router.push("/cases/{id}")
  }

  <dialog.AlertDialog aria-label="New reference case" class="form-dialog" on.close={on.close()}>
    <h2>"New reference case"</h2>
    <form edits={edit @draft} key={1} on.submit={await add(form)}>
      <DetailFields details={edit @draft.details}/>
      <TargetFields target={edit @draft.target} unit={@draft.details.unit.text()}/>
      <Field
        label="How it was checked"
        value={edit @draft.basis}
        placeholder="Simpson's rule over 21 stations, sheet HC-104"
        required
      />
      <DialogButtons save="Add case" on.cancel={on.close()}/>
    </form>
  </dialog.AlertDialog>
}

view DetailFields(edit details: Draft<Details>) {
  <Field
    label="Name"
    value={edit @details.name}
    placeholder="Displacement at design draft"
    required
    autofocus
  />
  <div class="pair">
    <AreaField area={edit @details.area}/>
    <Field label="Unit" value={edit @details.unit} placeholder="t"/>
  </div>
  <Field
    label="Output name"
    value={edit @details.output_name}
    placeholder="What a run prints for it, such as DISP"
    autocomplete="off"
  />
  <div>
    <label>
      "What to calculate"
      <textarea
        value={edit @details.description}
        placeholder="The model and the inputs that a developer should run"
      ></textarea>
    </label>
  </div>
}

// Offers the areas that other cases have, so that one isn't split by two spellings.
view AreaField(edit area: Draft<Area>) {
  live areas = Server.case_reports.areas()
  live matches =
    @areas?.filter(it => it != @area.text() and text_search.contains(it, @area.text())) else []

  <div>
    <label>
      "Area"
      <combobox.Combobox
        text={@area.text()}
        options={@matches}
        placeholder="Hydrostatics"
        form-part={edit @area}
        on.input={editing.enter(edit @area, value)}
        on.pick={editing.enter(edit @area, value)}
      >
        view row(name) { {name} }
      </combobox.Combobox>
    </label>
  </div>
}

view TargetFields(edit target: Draft<Target>, unit: Str) {
  <div class="pair">
    <Field label="Checked answer" value={edit @target.answer} autocomplete="off" required/>
    <Field label="Tolerance" value={edit @target.tolerance} autocomplete="off" required/>
  </div>
  <p class="range-preview" role="status">
    if @target.value() is some(typed) {
      "Results from {with_unit(typed.range_text(), unit)} will pass."
    } else {
      "Give the tolerance as an amount, such as 2.5, or as a percentage, such as 0.1%."
    }
  </p>
}

pub view EditCaseDialog(case: CaseSummary, on.close) {
  var draft = Draft.of(case.details)

  <dialog.AlertDialog aria-label="Edit this case" class="form-dialog" on.close={on.close()}>
    <h2>"Edit this case"</h2>
    <form
      edits={edit @draft}
      key={case.id}
      on.submit={
        await Server.cases.describe(case.id, form)
        on.close()
      }
    >
      <DetailFields details={edit @draft}/>
      <DialogButtons save="Save" on.cancel={on.close()}/>
    </form>
  </dialog.AlertDialog>
}

pub view ReviseAnswerDialog(case: CaseSummary, on.close) {
  var draft = Draft.of(case.target)

  <dialog.AlertDialog
    aria-label="Revise the checked answer"
    class="form-dialog"
    on.close={on.close()}
  >
    <h2>"Revise the checked answer"</h2>
    <p class="muted">
      "New verdicts will use this. Earlier ones keep the answer that they were judged against."
    </p>
    <form
      edits={edit @draft}
      key={case.id}
      on.submit={
        await Server.cases.revise_answer(case.id, form)
        on.close()
      }
    >
      <TargetFields target={edit @draft} unit={case.details.unit}/>
      <Field label="Why it changed, and how it was checked" name="basis" required/>
      <DialogButtons save="Save answer" on.cancel={on.close()}/>
    </form>
  </dialog.AlertDialog>
}

pub view RetireDialog(case: CaseSummary, on.close) {
  <dialog.AlertDialog aria-label="Retire this case" class="form-dialog" on.close={on.close()}>
    <h2>"Retire this case"</h2>
    <p class="muted">
      "New releases won't be judged on “{case.details.name}”. Its history stays, and you can bring it back."
    </p>
    <form
      on.submit={
        await Server.cases.retire(case.id, form)
        on.close()
      }
    >
      <Field label="Why it's no longer needed" name="reason" required autofocus/>
      <DialogButtons save="Retire case" on.cancel={on.close()}/>
    </form>
  </dialog.AlertDialog>
}
