// Which releases a drift came from.
import locale
import ../../share/number { Difference }
import ../../src/drift { Drift, Share }
import ../../src/overview { Overview }
import ../../src/release { Label }
import ./figures { percent_text, with_unit }

// As in "4.2 and 4.5 account for 68% of the drift."
pub fn main_shares_text(drift: Drift) -> Text {
  main = drift.shares[..drift.main_count]
  part = total_text(main, drift)
  match main {
    [] => "The latest result is exactly the checked answer."
    [only] if only.is_first => "{part} of the drift was already there in {only.release}."
    else => "{accounting_for(main.map(share => share.release))} {part} of the drift."
  }
}

// The same for a case's card on the overview, which has no rows to say which share was there from
// the start.
pub fn card_shares_text(drift: Drift) -> Text {
  main = drift.shares[..drift.main_count]
  added = main.filter(share => not share.is_first)
  if main.first_where(share => share.is_first) is some(first) and not added.is_empty() {
    "{share_text(first.amount, drift)} of the drift was already there in {first.release}, "
      + "and {accounting_for(added.map(share => share.release))} {total_text(added, drift)}."
  } else {
    main_shares_text(drift)
  }
}

fn total_text(shares: [Share], drift: Drift) -> Text {
  share_text(Difference(shares.sum(share => i128(share.amount))), drift)
}

// Rounding never makes a part of the drift look like all of it.
fn share_text(amount: Difference, drift: Drift) -> Text {
  rounded = percent_text(amount, drift.offset)
  if rounded == "100%" and amount < drift.offset.size() { ">99%" } else { rounded }
}

fn accounting_for(releases: [Text]) -> Text {
  match releases.size {
    1 => "{releases[0]} accounts for"
    2..=4 => "{locale.list(releases)} account for"
    else => "{releases.size} releases account for"
  }
}

pub view OverallShares(log: Overview) {
  live main = log.contributions[..log.main_count]
  live names = @main.map(it => label_of(log, it.release_id).name)

  <section>
    <h2>"Releases behind the drift"</h2>
    if @main.is_empty() and log.already_there is none {
      <p class="empty">"Nothing has drifted from its checked answer."</p>
    } else if @main.is_empty() {
      <p class="empty">"No release has added any drift."</p>
    } else {
      most = part_text(@main.sum(it => it.part), is_all: log.main_count == log.contributions.size)
      <p>"{accounting_for(@names)} {most} of the drift that releases added."</p>
      <ol class="shares">
        for i, contribution in log.contributions if i < max(log.main_count, 4) {
          label = label_of(log, contribution.release_id)
          part = part_text(contribution.part, is_all: log.contributions.size == 1)
          <ShareRow
            release_id={contribution.release_id}
            release={label.name}
            figure="{contribution.case_count.with_noun("case", "cases")} · {part}"
            length={contribution.part / log.contributions[0].part}
            is_main={i < log.main_count}
            note={label.notes}
          />
        }
      </ol>
    }
    if log.already_there is some(part) {
      amount = part_text(part, is_all: log.contributions.is_empty())
      <p>"{amount} of all the drift was already there in first results."</p>
    }
    if not @main.is_empty() {
      <p class="muted footnote">"Each case's drift is weighed against its own tolerance."</p>
    }
  </section>
}

fn label_of(log: Overview, release_id: Str) -> Label {
  log.releases.first_where(it => it.id == release_id)?.label else panic("every release is listed")
}

// The same as `share_text`, for the drift of all the cases. A float may be 1 without being all of
// it.
fn part_text(part: F64, is_all: Bool) -> Text {
  if part < 0.005 {
    "<1%"
  } else if part >= 0.995 and not is_all {
    ">99%"
  } else {
    locale.percent(part)
  }
}

// `notes` is by release id.
pub view CaseShares(drift: Drift, unit: Str, notes: Map<Text, Text>) {
  var is_showing_all = false
  live listed = if @is_showing_all { drift.shares.size } else { max(drift.main_count, 5) }

  <section>
    <h2>"Where the drift came from"</h2>
    <p>{main_shares_text(drift)}</p>
    <ol class="shares">
      for i, share in drift.shares if i < @listed {
        <ShareRow
          release_id={share.release_id}
          release={share.release}
          figure="{with_unit(toward(share.amount, drift.offset).signed(), unit)} · {share_text(share.amount, drift)}"
          length={share.amount.to_float() / drift.shares[0].amount.to_float()}
          is_main={i < drift.main_count}
          note={note_on(share, notes)}
        />
      }
    </ol>
    <p class="notice muted footnote">
      "A change that a later release undid isn't counted."
      if drift.shares.size > @listed {
        <button class="link" on.click={@is_showing_all = true}>
          "Show all {drift.shares.size}"
        </button>
      }
    </p>
  </section>
}

fn toward(amount: Difference, drift: Difference) -> Difference {
  if drift < 0 { -amount } else { amount }
}

fn note_on(share: Share, notes: Map<Text, Text>) -> Text {
  if share.is_first {
    "Already there in the first result"
  } else {
    notes.get(share.release_id) else ""
  }
}

// `length` is that of the bar, from 0 to 1.
view ShareRow(release_id: Str, release: Str, figure: Str, length: F64, is_main: Bool, note: Str) {
  <li class="share" class.main={is_main}>
    <a href="/releases/{release_id}">{release}</a>
    <small class="muted">{note}</small>
    <span class="share-figure">{figure}</span>
    <span class="share-bar" style.width="{(length * 100.0).round_to(1)}%"></span>
  </li>
}
