// Where a developer chooses a run's output or pastes it, and confirms what it would do.
import calls { Seen }
import icons { Icon }
import router
import uploads
import ../../share/run_limits { max_bytes, max_lines }
import ../../src/account
import ../../src/loading
import ../../src/preview { Preview }
import ../../src/release_reports
import ./layout { Shell }
import ./load_preview { LoadPreview }

view LoadScreen(id: Text) at "/releases/{id}/load" in Shell {
  live me = await Server.account.me()
  live release = await Server.release_reports.one(id, none)
  live name = @release.label.name

  <title>"Load results into {@name}"</title>
  <header><h1 class="prose">"Load results into "<a href="/releases/{id}">{@name}</a></h1></header>
  if not @me.may_log_releases {
    <p class="alert">"Only a developer can load results."</p>
  } else if @release.passed is not none {
    <p class="alert warning" role="alert">
      "{@name} has been judged, so nothing can be loaded into it."
    </p>
  } else {
    <Loader id={id} release_name={@name}/>
  }
}

// All that a preview is asked for with, and that's sent again to save it. `file_name` is none if
// the text was pasted, and `shorten` is the box "Shorten results".
data Request { text: Text, file_name: Text? = none, shorten: Bool = false }

// A preview keeps the request that it answers, and doesn't follow other people's changes. So what's
// confirmed is what was read. `is_fresh` says that it replaced one that had gone out of date.
data Offer { request: Request, preview: Preview, is_fresh: Bool }

// Why a preview is wanted: files were chosen and are yet to be read, a text was pasted or the box
// was changed, or a save was refused as out of date.
type Prompt = chosen(List<File>) | asked(Request) | outdated(Request)

fn request_from(files: List<File>) -> Request {
  [file] = files else fail calls.invalid("Load one file at a time.")
  run_limits.check_size(Files.size(file))
  text =
    await Files.read_text(file) else fail calls.invalid("That file couldn't be read as UTF-8 text.")
  Request { text, file_name: Files.name(file) }
}

view Loader(id: Text, release_name: Text) {
  var pasted = ""
  var last_sent: Request? = none
  var offer: Offer? = none

  // Every preview comes through here, so a new one stops any that's on its way, and nothing is
  // heard of that.
  action try_out(prompt: Prompt) {
    restart if running

    request = match prompt {
      :chosen(files) => await request_from(files)
      :asked(ready) | :outdated(ready) => ready
    }

    run_limits.check_size(request.text.size)
    @last_sent = request
    found = await Server.loading.try_out(id, request.text, shorten: request.shorten)
    @offer = Offer { request, preview: found, is_fresh: prompt is :outdated(_) }
  }

  fn cancel() {
    try_out.stop()
    @offer = none
  }

  // This isn't the preview's own action, since a refusal would then be shown even after Cancel.
  action confirm(shown: Offer) {
    skip if running

    Request { text, file_name, shorten } = shown.request

    // allow(unchecked-edit): This is just what the preview showed.
    seen = Seen.of(shown.preview.changes)
    await Server.loading.load(id, text, file_name, seen, shorten: shorten) catch e {
      if e.code is not some("changed_elsewhere" | "has_problem") { fail e }

      // They may have canceled meanwhile, and chosen another run.
      if @offer != shown { return }
      try_out(:outdated(shown.request))
      await until not try_out.running
      return
    }

    router.replace("/releases/{id}")
  }

  if @offer is some(shown) {
    if shown.is_fresh {
      <p class="alert warning" role="alert">
        "Nothing was saved, since a result or a case changed after your preview. Here's a fresh one."
      </p>
    }

    // The box only runs ahead of its preview while that's on its way, so it goes back if that never
    // comes.
    shorten = if try_out.running { @last_sent?.shorten == true } else { shown.request.shorten }
    <LoadPreview
      preview={shown.preview}
      file_name={shown.request.file_name}
      release_name={release_name}
      shorten={shorten}
      is_behind={try_out.running}
      is_saving={confirm.running}
      on.shorten={try_out(:asked(Request { ..shown.request, shorten: value }))}
      on.cancel={cancel()}
      on.confirm={confirm(shown)}
    />
  } else {
    <div class="columns">
      <div class="wide stack">
        // The field stays outside this, since cells that are pasted may bring a picture of
        // themselves.
        <uploads.DropZone class="empty run-file" on.files={try_out(:chosen(value))}>
          // A preview that came while the chooser was open would remove this, and lose the pick.
          <uploads.FileButton
            multiple={false}
            on.click={try_out.stop()}
            on.files={try_out(:chosen(value))}
          >
            <Icon name={icons.file_up}/>"Choose a file"
          </uploads.FileButton>
        </uploads.DropZone>
        <form key={id} on.submit={try_out(:asked(Request { text: @pasted }))}>
          <label>
            "Or paste a run's output"
            <textarea class="run-text" spellcheck="false" value={edit @pasted}></textarea>
          </label>
          <footer class="row">
            if try_out.running { <span class="muted">"Reading…"</span> }
            <button class="primary">"Preview"</button>
          </footer>
        </form>
      </div>
      <FormatHelp/>
    </div>
  }
}

const example = """
  Displacement,8002.5,t
  "GM, full load",1.207
  CB,3.0000000000000004D-01
  """

view FormatHelp() {
  <section class="stack">
    <h2>"For example"</h2>
    <pre>{example}</pre>
    <p class="muted footnote">
      "Each line has a case's name or output name, its result and optionally its unit, with commas or tabs between them. "
      "An empty result, NaN or Inf clears the case's result. Lines that name no case in use are skipped."
    </p>
    <p class="muted footnote">
      "It may have {max_lines.with_commas()} lines and {max_bytes.with_commas()} bytes of UTF-8. Nothing is saved until you confirm the preview."
    </p>
  </section>
}
