// What a visitor sees, and what a new log shows until it has a verdict.
import icons { Icon }
import ../../share/number { Number, one }
import ../../share/target { Target }
import ../../src/account { Me }
import ./case_forms { NewCaseDialog }
import ./drift_chart { ChartLegend, DriftChart }
import ./layout { app_name }
import ./plot { Column, Plot }
import ./sign_in { SignInForm }

pub view Welcome() {
  <main class="welcome">
    <div class="stack">
      <p class="wordmark"><Icon name={icons.ship}/>"{app_name} Log"</p>
      <h1>"Every step looked harmless."</h1>
      <p class="lead">
        "Small changes in a calculation add up, release after release. This log holds each release to the answer that a naval architect checked by hand."
      </p>
      <Example/>
    </div>
    <SignInForm/>
  </main>
}

view Example() {
  <figure class="card">
    <figcaption class="stack">
      <strong>"An example: a hull that displaces 8400 ± 10 t"</strong><ChartLegend/>
    </figcaption>
    <DriftChart
      plot={example_plot()}
      unit="t"
      label="Eight small steps carry a result out of its tolerance"
      is_small={true}
    />
  </figure>
}

fn example_plot() -> Plot {
  target = Target { answer: tonnes(8_400), tolerance: :absolute(tonnes(10)) }
  results = [8_400, 8_401, 8_403, 8_404, 8_404, 8_407, 8_408, 8_409, 8_411].map(tonnes)
  columns = List.filled_by(results.size, i => Column {
    label: "1.{i}",
    value: results[i],
    step: if i > 0 { some(results[i].minus(results[i - 1])) } else { none },
    target,
    is_revised: false,
  })

  Plot { columns, reach: tonnes(11).minus(tonnes(0)) }
}

fn tonnes(count: Int) -> Number { Number { units: i128(count) * one } }

pub view FirstSteps(me: Me, case_count: Int) {
  var is_adding = false

  <div class="columns">
    <section>
      <h2>"How the log gets started"</h2>
      <ol class="first-steps">
        <li>
          <strong>"An admin gives people their roles."</strong>
          <p>"It takes at least one architect and one developer."</p>
          if me.may_manage_people { <a class="button primary" href="/people">"Add people"</a> }
        </li>
        <li>
          <strong>"An architect defines reference cases."</strong>
          <p>
            "Each has a hand-checked answer and a tolerance. "
            if case_count > 0 {
              <a href="/cases">"{case_count.with_noun("case", "cases")} so far."</a>
            }
          </p>
          if me.may_define_cases {
            <button class="primary" on.click={@is_adding = true}>"New case"</button>
          }
        </li>
        <li>
          <strong>"A developer logs a release."</strong>
          <p>"They type in what it calculates for each case, and record its verdict."</p>
        </li>
      </ol>
    </section>
    <section><h2>"What you'll see here"</h2><Example/></section>
  </div>
  if @is_adding { <NewCaseDialog on.close={@is_adding = false}/> }
}
