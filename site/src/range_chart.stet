// Draws the range narrowing from the booking to the event, with the count and the number billed.
import ../../share/history { HistoryLine }
import ../../share/range { Guests, Stage, Standing }
import ../../share/request_words { is_about_meals }
import ../../share/summary { Summary }
import ./chart_labels { Label, Point, Screen, Stroke }
import ./chart_scales { GuestScale, TimeScale }
import ./page_clock
import ./wording

// The future is drawn as if the count were `supposed` from now on.
pub view RangeChart(summary: Summary, lines: List<HistoryLine>, supposed: Guests) {
  live ahead = summary.position.standing.with_count(supposed)
  live stages = summary.passed + @ahead.stages(summary.upcoming)
  live times = time_scale(summary, lines, @stages)
  live scale = guest_scale(summary, lines, @stages, supposed)
  live now_x = today_x(summary, lines, @times, page_clock.now)
  live spans =
    List.filled_by(@stages.size, i => spans_of(@stages[i], lines, @times, @times.edge_x(i + 2)))
  live billed = steps(lines, @times, @scale, @now_x, it => it.billed())
  live counted = steps(lines, @times, @scale, @now_x, it => it.count)
  live labels = range_labels(summary, @spans, @scale) + request_labels(summary, @now_x, @scale)

  // All that the labels have to keep clear of.
  live strokes = pieces(@billed, thick)
    + pieces(@counted, thin)
    + @labels.map(it => it.line)
    + today_strokes(summary, @ahead, @now_x, @scale)
    + [Stroke.level(3.0, @times.edge_x(1) - 3.0, 95.5, 16.0)]  // "No limit"

  <figure class="chart">
    <svg role="img" aria-label={description(@stages)}>
      for tick in @scale.ticks() {
        <line class="grid" x1="0" x2="100%" y1="{@scale.y(tick)}%" y2="{@scale.y(tick)}%"/>
        <text class="tick" x="-8" y="{@scale.y(tick)}%" dy="4">{tick.with_commas()}</text>
      }
      if summary.status is :open {
        <line class="today" x1="{@now_x}%" x2="{@now_x}%" y1="0" y2="100%"/>
      }
      <rect class="unlimited" x="0" y="0" width="{@times.edge_x(1)}%" height="100%"/>
      <text x="{@times.edge_x(1) / 2.0}%" y="100%" dy="-8">"No limit"</text>
      for i, stage in @stages key i {
        has_passed = i < summary.passed.size
        left = @times.edge_x(i + 1)
        <g class="stage" class.projected={not has_passed}>
          for j, span in @spans[i] key j {
            <Band span={span} scale={@scale}/>
          }
        </g>
        <line class="grid" x1="{left}%" x2="{left}%" y1="0" y2="100%"/>
        <text class="date" x="{left}%" y="100%" dy="18">{wording.day(stage.checkpoint.day)}</text>
      }
      <text class="date" x="0" y="100%" dx="-8" dy="18">"Booked"</text>
      <text class="date" x="100%" y="100%" dy="18">"Event"</text>

      <svg viewBox="0 0 100 100" preserveAspectRatio="none">
        <polyline class="billed" points={written(@billed)}/>
        <polyline class="count" points={written(@counted)}/>
      </svg>
      if summary.status is :open {
        <Today summary={summary} ahead={@ahead} x={@now_x} scale={@scale}/>
      }
      for screen in Screen.all {
        <Labels labels={@labels} strokes={@strokes} screen={screen}/>
      }
    </svg>
    <Legend summary={summary}/>
  </figure>
}

// A part of a stage in which the range stays the same.
data Span { left: F64, right: F64, standing: Standing }

// Splits a stage wherever an accepted request has lifted its range.
fn spans_of(stage: Stage, lines: [HistoryLine], times: TimeScale, right: F64) -> List<Span> {
  var finished = List<Span>()
  var current = Span { left: times.x(stage.checkpoint.at), right, standing: stage.standing }
  for line in lines.filter(it => it.change is :accepted and it.at >= stage.checkpoint.at) {
    x = times.x(line.at)
    if x >= right { break }
    if line.standing.has_range_of(current.standing) { continue }
    finished.push(Span { ..current, right: x })
    current = Span { left: x, right, standing: line.standing }
  }

  finished + [current]
}

// If the least that's billed is above the top of the range, there's no band between the two.
view Band(span: Span, scale: GuestScale) {
  Span { left, right, standing } = span
  y = scale.y(standing.top())
  height = max(0.0, scale.y(standing.floor) - y)

  <rect class="band" x="{left}%" y="{y}%" width="{right - left}%" height="{height}%"/>
  <line class="edge" x1="{left}%" x2="{right}%" y1="{y}%" y2="{y}%"/>
  if standing.floor < standing.top() {
    <line class="edge" x1="{left}%" x2="{right}%" y1="{y + height}%" y2="{y + height}%"/>
  }
}

view Today(summary: Summary, ahead: Standing, x: F64, scale: GuestScale) {
  (count_y, billed_y) = (scale.y(ahead.count), scale.y(ahead.billed()))

  <text class="date" x="{x}%" y="-8">"Today"</text>
  <line class="billed ahead" x1="{x}%" x2="100%" y1="{billed_y}%" y2="{billed_y}%"/>
  <line class="count ahead" x1="{x}%" x2="100%" y1="{count_y}%" y2="{count_y}%"/>
  <circle class="count-dot" cx="{x}%" cy="{count_y}%" r="5.5"/>
  if summary.position.request is some(request) {
    <circle class="asked" cx="{x}%" cy="{scale.y(request.guests)}%" r="5.5"/>
  }
}

// The style sheet shows just the labels that were placed for the reader's screen.
view Labels(labels: List<Label>, strokes: List<Stroke>, screen: Screen) {
  <g class="for-{screen.name}">
    for i, placed in chart_labels.place(labels, strokes, screen) key i {
      <text class={placed.label.kind.class} x="{placed.center.x}%" y="{placed.center.y}%" dy="4.5">
        {placed.label.text}
      </text>
    }
  </g>
}

view Legend(summary: Summary) {
  <figcaption>
    <span><i class="key-count"></i>"Count"</span>
    <span><i class="key-billed"></i>"Billed"</span>
    <span><i class="key-range"></i>"Allowed range"</span>
    if not summary.upcoming.is_empty() { <span><i class="key-projected"></i>"Range to come"</span> }
  </figcaption>
}

fn time_scale(summary: Summary, lines: [HistoryLine], stages: [Stage]) -> TimeScale {
  booked = lines.first()?.at else summary.starts
  TimeScale { edges: [booked] + stages.map(it => it.checkpoint.at) + [summary.starts] }
}

fn guest_scale(
  summary: Summary,
  lines: [HistoryLine],
  stages: [Stage],
  supposed: Guests,
) -> GuestScale {
  var numbers: List<Int> = [supposed, summary.position.request?.guests else supposed]
  for line in lines { numbers.push(line.standing.count) }
  for stage in stages {
    numbers.extend([Int(stage.standing.floor), stage.standing.top()])
  }

  GuestScale.around(numbers)
}

// A device's clock may be wrong, so today is kept after the last change, and in the current stage.
fn today_x(summary: Summary, lines: [HistoryLine], times: TimeScale, now: Moment) -> F64 {
  last_change = lines.last()?.at else now
  stage = summary.passed.size
  match summary.status {
    :open => times.x(max(now, last_change)).clamp(times.edge_x(stage), times.edge_x(stage + 1))
    :begun => 100.0
    :canceled => times.x(last_change)
  }
}

// The points of a line that stays level until each change, and ends at `end_x`.
fn steps(
  lines: [HistoryLine],
  times: TimeScale,
  scale: GuestScale,
  end_x: F64,
  figure: fn(Standing) -> Int,
) -> List<Point> {
  var points = List<Point>()
  for i, line in lines {
    y = scale.y(figure(line.standing))
    until_x = if lines.get(i + 1) is some(next) { times.x(next.at) } else { end_x }
    points.extend([Point { x: times.x(line.at), y }, Point { x: until_x, y }])
  }

  points
}

fn written(points: [Point]) -> Text {
  points.map(it => "{it.x.to_fixed(1)},{it.y.to_fixed(1)}").join(" ")
}

// The widths in pixels of the billed line, of any other, and of a dot.
const thick = 7.5
const thin = 3.0
const dot = 15.0

fn pieces(points: [Point], thickness: F64) -> List<Stroke> {
  var strokes = List<Stroke>()
  for i in 1..points.size {
    strokes.push(Stroke { from: points[i - 1], to: points[i], thickness })
  }

  strokes
}

fn today_strokes(summary: Summary, ahead: Standing, x: F64, scale: GuestScale) -> List<Stroke> {
  if summary.status is not :open { return [] }
  [
    Stroke { from: Point { x, y: 0.0 }, to: Point { x, y: 100.0 }, thickness: thin },
    Stroke.level(x, 100.0, scale.y(ahead.billed()), thick),
    Stroke.level(x, 100.0, scale.y(ahead.count), thin),
    Stroke.level(x, x, scale.y(ahead.count), dot),
  ]
}

// `spans` has a list for each stage.
fn range_labels(summary: Summary, spans: [List<Span>], scale: GuestScale) -> List<Label> {
  var labels = List<Label>()
  for i, stage in spans {
    for j, span in stage {
      is_current = i == summary.passed.size - 1 and j == stage.size - 1
      labels.append(span_labels(span, scale, is_current))
    }
  }

  labels
}

fn span_labels(span: Span, scale: GuestScale, is_current: Bool) -> List<Label> {
  (floor, top) = (span.standing.floor, span.standing.top())
  ends: List<Guests> = if floor == top { [top] } else { [top, floor] }
  ends.map(guests => Label {
    text: guests.with_commas(),
    kind: if guests > top { :minimum } else { :bound },
    line: Stroke.level(span.left, span.right, scale.y(guests), thin),
    side: if guests == max(floor, top) { :above } else { :below },
    is_current,
  })
}

fn request_labels(summary: Summary, x: F64, scale: GuestScale) -> List<Label> {
  guests = summary.position.request?.guests else return []
  count = summary.position.standing.count
  text = if is_about_meals(guests, count) {
    "Meal request"
  } else {
    "Asked for {guests.with_commas()}"
  }

  line = Stroke.level(x, x, scale.y(guests), dot)
  [Label { text, kind: :asked, line, side: :beside, is_current: true }]
}

fn description(stages: [Stage]) -> Text {
  ranges =
    stages.map(it => " After {wording.day(it.checkpoint.day)}: {wording.allowed(it.standing)}.")
  "The allowed range starts open.{ranges.join("")}"
}
