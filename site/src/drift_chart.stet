// A case against both the checked answer and the previous release, on one scale. Short bars under a
// climbing line are the picture of drift.
import ../../share/number { Difference }
import ./figures { tolerance_used_text, with_unit }
import ./plot { Column, Plot }

pub view DriftChart(plot: Plot, unit: Str, label: Str, is_small: Bool = false) {
  live margin = (plot.ticks().map(tick => tick.signed().char_count()).max() else 0) + 2

  <div
    class="chart"
    class.small-chart={is_small}
    class.crowded={plot.columns.size > 40}
    style.padding-left="{@margin}ch"
  >
    <svg role="img" aria-label={label}>
      for i, _ in plot.columns key i { <Band plot={plot} index={i}/> }
      <line class="answer" x1="0" x2="100%" y1="50%" y2="50%"/>
      for i, tick in plot.ticks() key i {
        <text class="tick" x="-8" y="{plot.y(tick)}%" dy="0.35em">{tick.signed()}</text>
      }
      for i, column in plot.columns key i {
        if column.step is some(step) { <StepBar plot={plot} index={i} step={step}/> }
      }
      for i, _ in plot.columns key i { <Trail plot={plot} index={i}/> }
      for i, column in plot.columns key i {
        <Mark plot={plot} index={i}/>
        <rect
          class="hover"
          x="{plot.x(i, across: 0.0)}%"
          width="{plot.width()}%"
          height="100%"
          data-tip={tip_for(column, unit)}
        />
      }
    </svg>
    if is_small {
      <ReleaseNames plot={plot} room={40}/>
    } else {
      <div class="narrow-only"><ReleaseNames plot={plot} room={40}/></div>
      <div class="wide-only"><ReleaseNames plot={plot} room={100}/></div>
    }
  </div>
}

view Band(plot: Plot, index: Int) {
  column = plot.columns[index]
  allowance = column.target.allowance()
  is_cut_off = plot.is_off_scale(allowance)
  (top, bottom) = if is_cut_off { (0.0, 100.0) } else { (plot.y(allowance), plot.y(-allowance)) }
  (left, right) = (plot.x(index, across: 0.0), plot.x(index, across: 1.0))

  <rect class="band" x="{left}%" width="{right - left}%" y="{top}%" height="{bottom - top}%"/>
  if not is_cut_off {
    <line class="limit" x1="{left}%" x2="{right}%" y1="{top}%" y2="{top}%"/>
    <line class="limit" x1="{left}%" x2="{right}%" y1="{bottom}%" y2="{bottom}%"/>
  }
  if column.is_revised {
    <line class="revision" x1="{left}%" x2="{left}%" y1="0" y2="100%"/>
    <text class="revision-name" class.near-edge={left > 90.0} x="{left}%" y="-4">"New answer"</text>
  }
}

view StepBar(plot: Plot, index: Int, step: Difference) {
  thickness = min(0.4, 4.0 / plot.width())

  <rect
    class="step"
    x="{plot.x(index, across: 0.5 - thickness / 2.0)}%"
    width="{(plot.width() * thickness).round_to(2)}%"
    y="{min(50.0, plot.y(step))}%"
    height="{(plot.y(step) - 50.0).abs().round_to(2)}%"
  />
}

// Joins a result to the one before. It's dashed across a gap or a new answer.
view Trail(plot: Plot, index: Int) {
  offset = plot.columns[index].offset() else return
  from = plot.columns[..index].find_last_where(column => column.value is not none) else return
  earlier = plot.columns[from].offset() else return

  <line
    class="trail"
    class.broken={from < index - 1 or plot.columns[index].is_revised}
    x1="{plot.x(from)}%"
    y1="{plot.y(earlier)}%"
    x2="{plot.x(index)}%"
    y2="{plot.y(offset)}%"
  />
}

view Mark(plot: Plot, index: Int) {
  column = plot.columns[index]
  x = plot.x(index)

  match column.offset() {
    none => <text class="symbol missing" x="{x}%" y="50%" dy="0.35em">"✕"</text>
    some(offset) if plot.is_off_scale(offset) => {
      <text
        class="symbol"
        class.outside={column.is_outside()}
        x="{x}%"
        y="{plot.y(offset)}%"
        dy="0.35em"
      >
        if offset > 0 { "▲" } else { "▼" }
      </text>
    }
    some(offset) => <circle
      class="mark"
      class.outside={column.is_outside()}
      cx="{x}%"
      cy="{plot.y(offset)}%"
      r="4"
    />
  }
}

// These aren't in the SVG, since only HTML can cut a text short to fit a width.
view ReleaseNames(plot: Plot, room: Int) {
  <div class="releases" aria-hidden="true">
    for slot in plot.name_slots(room) {
      <span
        class="release"
        style.--point="{plot.x(slot.index)}cqw"
        style.--left="{slot.left.round_to(2)}cqw"
        style.--right="{slot.right.round_to(2)}cqw"
      >
        {plot.columns[slot.index].label}
      </span>
    }
  </div>
}

fn tip_for(column: Column, unit: Str) -> Text {
  value = column.value else return "{column.label}: no result"
  offset = value.minus(column.target.answer)
  var tip = "{column.label}: {with_unit("{value}", unit)}. "
  if column.step is some(step) { tip.add("{step.signed()} from the previous release, ") }
  used = tolerance_used_text(offset, column.target)
  "{tip}{offset.signed()} from the answer ({used} of the tolerance)."
}

pub view ChartLegend() {
  <ul class="legend">
    <li><span class="key-trail"></span>"From the checked answer"</li>
    <li><span class="key-step"></span>"From the previous release"</li>
    <li><span class="key-band"></span>"Tolerance"</li>
  </ul>
}
