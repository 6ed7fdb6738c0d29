// The list of reference cases.
import ../../src/account
import ../../src/cases
import ./layout { Field, Shell }

view CasesScreen() at "/" in Shell {
  live me = await Server.account.me()
  live rows = await Server.cases.list()

  <title>"Reference cases"</title>
  <h1>"Reference cases"</h1>
  <ul class="list">
    for row in @rows { <li>{row.name}</li> }
  </ul>
  if @me.may_define_cases {
    <form
      on.submit={
        _ = await Server.cases.add(form)
        form.reset()
      }
    >
      <Field label="Name" name="name" required/>
      <Field label="Checked answer" name="answer" required/>
      <Field label="Tolerance" name="tolerance" required/>
      <Field label="How it was checked" name="basis" required/>
      <button class="primary">"Add case"</button>
    </form>
  }
}
