// A slow, plain model of what NOTES.md says about drift. It counts in whole tenths, which floats
// can't hold exactly, and shares no code with the server.
import ./condition { Condition }

// One release that was judged on a case. Releases are numbered from 0, in their order.
pub data Reading { release: Int, value: Int? }

// `readings` has the oldest first. The answer and the tolerance are today's.
pub data Track { answer: Int, tolerance: Int, readings: List<Reading> }

// A release and its share.
pub type Blame = (Int, Int)

pub fn tenths(count: Int) -> Text {
  sign = if count < 0 { "-" } else { "" }
  fraction = if count % 10 == 0 { "" } else { ".{count.abs() % 10}" }
  "{sign}{count.abs() / 10}{fraction}"
}

fn Track.offsets(self) -> List<Int> { @readings.filter_map(it => (try it.value) - @answer) }

pub fn Track.offset(self) -> Int { @offsets().last() else 0 }

pub fn Track.condition(self) -> Condition {
  newest = @readings.last() else return :untested
  if newest.value is none { return :missing }
  distance = @offset().abs()
  if distance > @tolerance { return :outside }
  if distance == 0 { return :steady }
  percent = distance * 100 / @tolerance
  if percent >= 80 { return :near_limit }

  var changed = List<Int>()
  for offset in @offsets() {
    if changed.last() != offset { changed.push(offset) }
  }

  [d, c, b, a, ..] = changed.reversed().map(offset => offset.abs()) else return :steady
  if percent >= 25 and a < b < c < d { :creeping } else { :steady }
}

// Hands out the drift a tenth at a time, each to the release that last carried the result across
// it.
pub fn Track.shares(self) -> List<Blame> {
  (offsets, measured) = (@offsets(), @readings.filter(it => it.value is not none))
  side = if @offset() < 0 { -1 } else { 1 }
  var totals = Map<Int, Int>()
  for tenth in 1..=@offset().abs() {
    last_short_of_it = offsets.find_last_where(offset => offset * side < tenth) else -1
    totals.get_or_insert(measured[last_short_of_it + 1].release, 0) += 1
  }

  ranked(totals)
}

// The weight that each release added over all these cases, and the weight that was already there in
// their first results. A whole tolerance weighs the product of every case's.
pub fn overall_shares(tracks: [Track]) -> (List<Blame>, Int) {
  var whole = 1, added = Map<Int, Int>(), already_there = 0
  for track in tracks { whole *= track.scale() }
  for track in tracks {
    first = track.readings.first_where(it => it.value is not none)?.release
    for (release, share) in track.shares() {
      weight = share * whole / track.scale()
      if release == first {
        already_there += weight
      } else {
        added.get_or_insert(release, 0) += weight
      }
    }
  }

  (ranked(added), already_there)
}

// Whether this release's result differs from the last one before it.
pub fn Track.was_moved_by(self, release: Int) -> Bool {
  before = @readings.filter(it => it.release < release).filter_map(it => it.value).last()
  now = @readings.first_where(it => it.release == release)?.value
  before is not none and now is not none and before != now
}

fn Track.scale(self) -> Int {
  if @tolerance > 0 { @tolerance } else { max(1, @offset().abs()) }
}

fn ranked(totals: Map<Int, Int>) -> List<Blame> {
  totals.map((release, share) => (release, share)).sorted_by(it => (-it.1, -it.0))
}

// Takes the largest shares until they come to more than the rest.
pub fn main_count(shares: [Blame]) -> Int {
  var count = 0
  while count < shares.size and shares[..count].sum(it => it.1) <= shares[count..].sum(it => it.1) {
    count += 1
  }

  count
}
