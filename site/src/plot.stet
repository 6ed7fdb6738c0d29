// What a drift chart shows, and where. Heights and widths are percentages of the chart, so it fits
// any screen and its text stays one size.
import ../../share/number { Difference, Number }
import ../../share/target { Target }
import ../../src/drift { Drift }

// Which answer each result is drawn against.
pub type Baseline = as_judged | today

// One release. `is_revised` says that its answer or tolerance isn't that of the column before.
pub data Column { label: Text, value: Number?, step: Difference?, target: Target, is_revised: Bool }

pub fn Column.offset(self) -> Difference? { @value?.minus(@target.answer) }

pub fn Column.is_outside(self) -> Bool { @value is some(value) and not @target.accepts(value) }

// `reach` is the largest difference that's drawn to scale, on either side of the answer.
pub data Plot { columns: List<Column>, reach: Difference }

pub fn plot_of(drift: Drift, today: Target, baseline: Baseline) -> Plot {
  spec tolerance = today.allowance()
  spec distances = result.columns.filter_map(column => column.offset()?.size())
  spec steps = result.columns.filter_map(column => column.step?.size())
  spec newest = distances.last() else 0
  spec stop = max(tolerance * 3, newest)

  // Today's band and the newest result are always on the scale, and nothing stretches it past its
  // stop.
  claim result.reach >= tolerance and result.reach >= newest
  claim if stop > 0 { result.reach <= stop }

  // Nothing is left off a scale that could be longer. One with no stop just fits all of it.
  claim result.reach == stop or every size in distances + steps { size <= result.reach }
  claim if stop == 0 { result.reach == 1 or (distances + steps).has(result.reach) }

  var columns = List<Column>()
  for point in drift.points {
    target = if baseline is :today { today } else { point.target }
    is_revised = columns.last() is some(previous) and previous.target != target
    columns.push(Column {
      label: point.release,
      value: point.value,
      step: point.step,
      target,
      is_revised,
    })
  }

  // If the answer has changed since the last verdict, the chart ends with where the case stands
  // now.
  if columns.last() is some(last) and last.target != today {
    columns.push(Column {
      label: "Now",
      value: drift.latest,
      step: none,
      target: today,
      is_revised: true,
    })
  }

  Plot { reach: reach_of(columns, today.allowance()), columns }
}

// One wild result or loose tolerance long ago mustn't flatten the creep since, so the scale stops
// at three of today's tolerances, or at the newest result if that's further out.
fn reach_of(columns: [Column], tolerance: Difference) -> Difference {
  offsets = columns.filter_map(column => column.offset()?.size())
  steps = columns.filter_map(column => column.step?.size())
  cap = max(tolerance * 3, offsets.last() else 0)

  // A band that would be cut off anyway doesn't lengthen the scale.
  bands = columns.map(column => column.target.allowance()).filter(band => band <= cap)
  largest = max(tolerance, (bands + offsets + steps).max() else 0)
  max(1, if cap == 0 { largest } else { min(largest, cap) })
}

const half_height = 44.0

pub fn Plot.is_off_scale(self, difference: Difference) -> Bool { difference.size() > @reach }

// From the top. What's off the scale goes just beyond its end.
pub fn Plot.y(self, difference: Difference) -> F64 {
  (50.0 - half_height * difference.to_float() / @reach.to_float()).clamp(2.0, 98.0).round_to(2)
}

pub fn Plot.width(self) -> F64 { 100.0 / F64(max(1, @columns.size)) }

// `across` goes from 0 at a column's left edge to 1 at its right.
pub fn Plot.x(self, index: Int, across: F64 = 0.5) -> F64 {
  ((F64(index) + across) * @width()).round_to(2)
}

// The differences that are named on the axis, top first. Any that would overlap are left out.
pub fn Plot.ticks(self) -> List<Difference> {
  allowance = @columns.last()?.target.allowance() else 0
  var above = List<Difference>()
  if @reach > 1 and allowance * 4 <= @reach * 3 { above.push(@reach) }
  if allowance * 4 >= @reach { above.push(allowance) }
  above + [Difference(0)] + above.reversed().map(tick => -tick)
}

// The stretch under the chart that one column's name may use.
pub data NameSlot { key index: Int, left: F64, right: F64 }

// The names that there's room for, oldest first, if about `room` characters fit across the chart.
// They're chosen from the newest back, so that always has one. The slots share out the chart's
// width, with a character between each and the next.
pub fn Plot.name_slots(self, room: Int) -> List<NameSlot> {
  character = 100.0 / F64(room)
  var slots = List<NameSlot>(), free_until = 100.0
  for index, column in reverse @columns {
    width = min(100.0, F64(column.label.char_count() + 1) * character)
    end = (@x(index) + width / 2.0).clamp(width, 100.0)
    if end > free_until { continue }

    // A name may be wider than its count of characters suggests, so neighbors split what's spare.
    var right = 100.0
    if not slots.is_empty() {
      right = (end + free_until) / 2.0
      slots[0].left = right + character
    }

    slots.insert(0, NameSlot { index, left: 0.0, right })
    free_until = end - width - character
  }

  slots
}
