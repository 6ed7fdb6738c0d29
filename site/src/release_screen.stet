// One release: its sheet while it's open, and its verdicts after that.
import icons { Icon }
import ../../src/account
import ../../src/release_reports
import ./figures { OutcomeBadge, byline_text }
import ./judged_release { JudgedRelease }
import ./layout { Shell }
import ./open_release { OpenRelease }
import ./release_forms { EditReleaseDialog }

view ReleaseScreen(id: Text, verdict: Int? = none) at "/releases/{id}" in Shell {
  live me = await Server.account.me()
  live release = await Server.release_reports.one(id, verdict)
  var is_editing = false

  <title>"Release {@release.label.name}"</title>
  <header>
    <hgroup>
      <h1>"Release {@release.label.name}" <OutcomeBadge passed={@release.passed}/></h1>
      if not @release.label.notes.is_blank() { <p class="prose">{@release.label.notes}</p> }
      <p class="footnote">"Logged by {byline_text(@release.started)}"</p>
    </hgroup>
    if @me.may_log_releases {
      <div class="row">
        <button class="ghost" on.click={@is_editing = true}>
          <Icon name={icons.pencil}/>"Edit"
        </button>
        if @release.passed is none {
          <a class="button" href="/releases/{id}/load">
            <Icon name={icons.file_up}/>"Load results"
          </a>
        }
      </div>
    }
  </header>
  if @release.verdict is some(shown) {
    <JudgedRelease release={@release} verdict={shown} may_edit={@me.may_log_releases}/>
  } else {
    <OpenRelease release={@release} may_edit={@me.may_log_releases}/>
  }
  if @is_editing {
    <EditReleaseDialog release={@release} on.close={@is_editing = false}/>
  }
}
