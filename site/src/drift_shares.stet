// Which releases a drift came from.
import locale
import ../../share/number { Difference }
import ../../src/drift { Drift, Share }
import ../../src/overview { Contribution, Overview }
import ../../src/release { Label }
import ./drift_part { DriftPart }
import ./figures { with_unit }

// As in "4.2 and 4.5 account for 68% of the drift."
pub fn main_shares_text(drift: Drift) -> Text {
  main = drift.shares[..drift.main_count]
  if main.is_empty() { return "The latest result is exactly the checked answer." }
  part = part_of_case(main, drift)
  match main {
    [only] if only.is_first => "{part} of the drift was already there in {only.release}."
    else => "{accounting_for(main.map(share => share.release))} {part} of the drift."
  }
}

// The same for a case's card on the overview, which has no rows to say which share was there from
// the start.
pub fn card_shares_text(drift: Drift) -> Text {
  main = drift.shares[..drift.main_count]
  added = main.filter(share => not share.is_first)
  if main.first_where(share => share.is_first) is some(first) and not added.is_empty() {
    "{part_of_case([first], drift)} of the drift was already there in {first.release}, "
      + "and {accounting_for(added.map(share => share.release))} {part_of_case(added, drift)}."
  } else {
    main_shares_text(drift)
  }
}

// What these shares come to, as in "68%".
fn part_of_case(shares: [Share], drift: Drift) -> Text {
  DriftPart.of_case(Difference(shares.sum(share => i128(share.amount))), drift.offset).text()
}

fn accounting_for(releases: [Text]) -> Text {
  match releases.size {
    1 => "{releases[0]} accounts for"
    2..=4 => "{locale.list(releases)} account for"
    else => "{releases.size} releases account for"
  }
}

pub view OverallShares(log: Overview) {
  live main = log.contributions[..log.main_count]
  live names = @main.map(it => label_of(log, it.release_id).name)

  <section>
    <h2>"Releases behind the drift"</h2>
    if @main.is_empty() and log.already_there is none {
      <p class="empty">"Nothing has drifted from its checked answer."</p>
    } else if @main.is_empty() {
      <p class="empty">"No release has added any drift."</p>
    } else {
      most = part_of_added(@main, log)
      <p>"{accounting_for(@names)} {most} of the drift that releases added."</p>
      <ol class="shares">
        for i, contribution in log.contributions if i < max(log.main_count, 4) {
          label = label_of(log, contribution.release_id)
          part = part_of_added([contribution], log)
          <ShareRow
            release_id={contribution.release_id}
            release={label.name}
            figure="{contribution.case_count.with_noun("case", "cases")} · {part}"
            length={contribution.part / log.contributions[0].part}
            is_main={i < log.main_count}
            note={label.notes}
          />
        }
      </ol>
    }
    if log.already_there is some(part) {
      amount = DriftPart.of_log(part, other_count: log.contributions.size).text()
      <p>"{amount} of all the drift was already there in first results."</p>
    }
    if not @main.is_empty() {
      <p class="muted footnote">"Each case's drift is weighed against its own tolerance."</p>
    }
  </section>
}

// What these releases come to, of the drift that all releases added.
fn part_of_added(chosen: [Contribution], log: Overview) -> Text {
  other_count = log.contributions.size - chosen.size
  DriftPart.of_log(chosen.sum(it => it.part), other_count).text()
}

fn label_of(log: Overview, release_id: Str) -> Label {
  log.releases.first_where(it => it.id == release_id)?.label else panic("every release is listed")
}

// `notes` is by release id.
pub view CaseShares(drift: Drift, unit: Str, notes: Map<Text, Text>) {
  var is_showing_all = false
  live listed = if @is_showing_all { drift.shares.size } else { max(drift.main_count, 5) }

  <section>
    <h2>"Where the drift came from"</h2>
    <p>{main_shares_text(drift)}</p>
    <ol class="shares">
      for i, share in drift.shares if i < @listed {
        <ShareRow
          release_id={share.release_id}
          release={share.release}
          figure="{with_unit(toward(share.amount, drift.offset).signed(), unit)} · {part_of_case([share], drift)}"
          length={share.amount.to_float() / drift.shares[0].amount.to_float()}
          is_main={i < drift.main_count}
          note={note_on(share, notes)}
        />
      }
    </ol>
    <p class="notice muted footnote">
      "A change that a later release undid isn't counted."
      if drift.shares.size > @listed {
        <button class="link" on.click={@is_showing_all = true}>
          "Show all {drift.shares.size}"
        </button>
      }
    </p>
  </section>
}

fn toward(amount: Difference, drift: Difference) -> Difference {
  if drift < 0 { -amount } else { amount }
}

fn note_on(share: Share, notes: Map<Text, Text>) -> Text {
  if share.is_first {
    "Already there in the first result"
  } else {
    notes.get(share.release_id) else ""
  }
}

// `length` is that of the bar, from 0 to 1.
view ShareRow(release_id: Str, release: Str, figure: Str, length: F64, is_main: Bool, note: Str) {
  <li class="share" class.main={is_main}>
    <a href="/releases/{release_id}">{release}</a>
    <small class="muted">{note}</small>
    <span class="share-figure">{figure}</span>
    <span class="share-bar" style.width="{(length * 100.0).round_to(1)}%"></span>
  </li>
}
