// Draws the range narrowing from the booking to the event, with the count and the number billed.
import ../../share/history { HistoryLine }
import ../../share/range { Guests, Stage, Standing }
import ../../share/summary { Summary }
import ./chart_scales { GuestScale, TimeScale }
import ./page_clock
import ./wording

// The future is drawn as if the count were `supposed` from now on.
pub view RangeChart(summary: Summary, lines: List<HistoryLine>, supposed: Guests) {
  live ahead = summary.position.standing.with_count(supposed)
  live stages = summary.passed + @ahead.stages(summary.upcoming)
  live times = time_scale(summary, lines, @stages)
  live scale = guest_scale(summary, lines, @stages, supposed)
  live now_x = today_x(summary, lines, @times, page_clock.now)

  <figure class="chart">
    <svg role="img" aria-label={description(@stages)}>
      for tick in @scale.ticks() {
        <line class="grid" x1="0" x2="100%" y1="{@scale.y(tick)}%" y2="{@scale.y(tick)}%"/>
        <text class="tick" x="-8" y="{@scale.y(tick)}%" dy="4">{tick.with_commas()}</text>
      }
      if summary.status is :open {
        <line class="today" x1="{@now_x}%" x2="{@now_x}%" y1="0" y2="100%"/>
      }
      <rect class="unlimited" x="0" y="0" width="{@times.edge_x(1)}%" height="100%"/>
      <text x="{@times.edge_x(1) / 2.0}%" y="100%" dy="-8">"No limit"</text>
      for i, stage in @stages key i {
        has_passed = i < summary.passed.size
        (left, right) = (@times.edge_x(i + 1), @times.edge_x(i + 2))
        <g class="stage" class.projected={not has_passed}>
          for j, span in spans(stage, lines, @times, right) key j {
            <Band span={span} scale={@scale}/>
            <Floor span={span} scale={@scale}/>
          }
        </g>
        <line class="grid" x1="{left}%" x2="{left}%" y1="0" y2="100%"/>
        <text class="date" x="{left}%" y="100%" dy="18">{wording.day(stage.checkpoint.day)}</text>
      }
      <text class="date" x="0" y="100%" dx="-8" dy="18">"Booked"</text>
      <text class="date" x="100%" y="100%" dy="18">"Event"</text>

      <svg viewBox="0 0 100 100" preserveAspectRatio="none">
        <polyline class="billed" points={steps(lines, @times, @scale, @now_x, it => it.billed())}/>
        <polyline class="count" points={steps(lines, @times, @scale, @now_x, it => it.count)}/>
      </svg>
      if summary.status is :open {
        <Today summary={summary} ahead={@ahead} x={@now_x} scale={@scale}/>
      }
    </svg>
    <Legend summary={summary}/>
  </figure>
}

// A part of a stage in which the range stays the same.
data Span { left: F64, right: F64, standing: Standing }

// Splits a stage wherever an accepted request has lifted its range.
fn spans(stage: Stage, lines: [HistoryLine], times: TimeScale, right: F64) -> List<Span> {
  var finished = List<Span>()
  var current = Span { left: times.x(stage.checkpoint.at), right, standing: stage.standing }
  for line in lines.filter(it => it.change is :accepted and it.at >= stage.checkpoint.at) {
    x = times.x(line.at)
    if x >= right { break }
    finished.push(Span { ..current, right: x })
    current = Span { left: x, right, standing: line.standing }
  }

  finished + [current]
}

// If the least that's billed is above the top of the range, there's no band between the two.
view Band(span: Span, scale: GuestScale) {
  Span { left, right, standing } = span
  y = scale.y(standing.top())
  height = max(0.0, scale.y(standing.floor) - y)

  <rect class="band" x="{left}%" y="{y}%" width="{right - left}%" height="{height}%"/>
  <line class="edge" x1="{left}%" x2="{right}%" y1="{y}%" y2="{y}%"/>
  <text class="bound" x="{(left + right) / 2.0}%" y="{y}%" dy="-8">
    {standing.top().with_commas()}
  </text>
}

view Floor(span: Span, scale: GuestScale) {
  Span { left, right, standing } = span
  (floor, middle) = (standing.floor, (left + right) / 2.0)
  y = scale.y(floor)

  if floor < standing.top() {
    <line class="edge" x1="{left}%" x2="{right}%" y1="{y}%" y2="{y}%"/>
    <text class="bound" x="{middle}%" y="{y}%" dy="17">{floor.with_commas()}</text>
  } else if floor > standing.top() {
    <text class="bound minimum" x="{middle}%" y="{y}%" dy="-8">{floor.with_commas()}</text>
  }
}

view Today(summary: Summary, ahead: Standing, x: F64, scale: GuestScale) {
  (count_y, billed_y) = (scale.y(ahead.count), scale.y(ahead.billed()))

  <text class="date" x="{x}%" y="-8">"Today"</text>
  <line class="billed ahead" x1="{x}%" x2="100%" y1="{billed_y}%" y2="{billed_y}%"/>
  <line class="count ahead" x1="{x}%" x2="100%" y1="{count_y}%" y2="{count_y}%"/>
  <circle class="count-dot" cx="{x}%" cy="{count_y}%" r="5.5"/>
  if summary.position.request is some(request) {
    y = scale.y(request.guests)
    <circle class="asked" cx="{x}%" cy="{y}%" r="5.5"/>
    <text class="asked" x="{x}%" y="{y}%" dx="-10" dy="4">
      "Asked for {request.guests.with_commas()}"
    </text>
  }
}

view Legend(summary: Summary) {
  <figcaption>
    <span><i class="key-count"></i>"Count"</span>
    <span><i class="key-billed"></i>"Billed"</span>
    <span><i class="key-range"></i>"Allowed range"</span>
    if not summary.upcoming.is_empty() { <span><i class="key-projected"></i>"Range to come"</span> }
  </figcaption>
}

fn time_scale(summary: Summary, lines: [HistoryLine], stages: [Stage]) -> TimeScale {
  booked = lines.first()?.at else summary.starts
  TimeScale { edges: [booked] + stages.map(it => it.checkpoint.at) + [summary.starts] }
}

fn guest_scale(
  summary: Summary,
  lines: [HistoryLine],
  stages: [Stage],
  supposed: Guests,
) -> GuestScale {
  var numbers: List<Int> = [supposed, summary.position.request?.guests else supposed]
  for line in lines { numbers.push(line.standing.count) }
  for stage in stages {
    numbers.extend([Int(stage.standing.floor), stage.standing.top()])
  }

  GuestScale.around(numbers)
}

// A device's clock may be wrong, so today is kept after the last change, and in the current stage.
fn today_x(summary: Summary, lines: [HistoryLine], times: TimeScale, now: Moment) -> F64 {
  last_change = lines.last()?.at else now
  stage = summary.passed.size
  match summary.status {
    :open => times.x(max(now, last_change)).clamp(times.edge_x(stage), times.edge_x(stage + 1))
    :begun => 100.0
    :canceled => times.x(last_change)
  }
}

// The points of a line that stays level until each change, and ends at `end_x`.
fn steps(
  lines: [HistoryLine],
  times: TimeScale,
  scale: GuestScale,
  end_x: F64,
  figure: fn(Standing) -> Int,
) -> Text {
  var points = List<Text>()
  for i, line in lines {
    y = scale.y(figure(line.standing)).to_fixed(1)
    until_x = if lines.get(i + 1) is some(next) { times.x(next.at) } else { end_x }
    points.push("{times.x(line.at).to_fixed(1)},{y} {until_x.to_fixed(1)},{y}")
  }

  points.join(" ")
}

fn description(stages: [Stage]) -> Text {
  ranges =
    stages.map(it => " After {wording.day(it.checkpoint.day)}: {wording.allowed(it.standing)}.")
  "The allowed range starts open.{ranges.join("")}"
}
