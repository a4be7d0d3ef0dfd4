// Measures the chart in a real browser, to see that each of its numbers can be read.
import test_tabs { BoundingBox, BrowserTab, css }
import server/scenarios { wait }
import ../helpers/readings { position }
import ../helpers/starts { ann_has_chosen, anns_wedding }
import ../helpers/steps { grant, send_count, wait_until }
import ../helpers/wedding { choosing, march }
import ../main { play }

with scenarios, test_tabs

fn grown(box: BoundingBox, by: F64) -> BoundingBox {
  BoundingBox {
    x: box.x - by,
    y: box.y - by,
    width: box.width + 2.0 * by,
    height: box.height + 2.0 * by,
  }
}

fn boxes(tab: BrowserTab, selector: Str) -> List<BoundingBox> {
  if tab.count(css(selector)) == 0 { [] } else { tab.bounding_boxes(css(selector)) }
}

// The straight pieces of a polyline, whose points are percentages of the chart.
fn pieces(tab: BrowserTab, selector: Str) -> List<BoundingBox> {
  chart = tab.bounding_box(css(".chart > svg"))
  written = tab.attribute(css(selector), "points") else never
  points = written.words().list().map(point => {
    [x, y] = point.split(',').list().map(it => (it.to_float() else never) / 100.0) else never
    (chart.x + x * chart.width, chart.y + y * chart.height)
  })

  List.filled_by(points.size - 1, i => {
    ((x1, y1), (x2, y2)) = (points[i], points[i + 1])
    BoundingBox { x: min(x1, x2), y: min(y1, y2), width: (x2 - x1).abs(), height: (y2 - y1).abs() }
  })
}

// Returns the numbers that touch a line, a dot or any other text.
fn obscured(tab: BrowserTab) -> List<Text> {
  thick = pieces(tab, "polyline.billed") + boxes(tab, ".billed.ahead")
  thin = pieces(tab, "polyline.count") + boxes(tab, ".edge, .count.ahead, .today, .chart circle")
  ink = thick.map(it => grown(it, 3.5)) + thin.map(it => grown(it, 1.0))
  (texts, labels) = (boxes(tab, ".chart text"), boxes(tab, ".bound, text.asked"))

  var found = List<Text>()
  for i, text in tab.texts(css(".bound, text.asked")) {
    label = labels[i]
    if ink.any(it => it.overlaps(label)) or texts.count(it => it.overlaps(label)) > 1 {
      found.push(text)
    }
  }

  found
}

fn check_clear(tab: BrowserTab) {
  for width in [1200, 900, 390, 320] {
    tab.resize(width, 900)
    expect obscured(tab) == []
  }
}

test "the labels are clear of the lines when the top of the range is below the least billed" {
  set_time_limit(2m)
  play(() => {
    (caterer, ann, id) = anns_wedding()
    wait_until(march(7, 9))
    send_count(ann, id, 50)
    wait_until(march(11, 9))
    tab = ann.open_tab("/events/{id}")
    expect tab.texts(css(".bound")) == ["120", "80", "55", "80", "50", "80"]
    expect boxes(tab, ".edge, .ahead, .today").size == 7
    check_clear(tab)
    for guests in [70, 90] {
      grant(caterer, ann, id, guests)
      tab.reload()
      expect tab.texts(css(".bound")).has("{guests}")
      check_clear(tab)
    }
  })
}

test "the label of a request to change meals is clear, though its dot is on the count's line" {
  set_time_limit(2m)
  play(() => {
    (_, ann, id) = ann_has_chosen()
    wait_until(march(each(7, 11, 18), 9))
    send_count(ann, id, 100, choices: choosing(41, 10))
    tab = ann.open_tab("/events/{id}")
    expect tab.texts(css("text.asked")) == ["Meal request"]
    check_clear(tab)
  })
}

type Hours = Int where 0 <= it <= 80
type Sent = Int where 0 <= it <= 300
data Move { guests: Sent, is_accepted: Bool = false, then_hours: Hours }
type Moves = List<Move> where it.size <= 4

fn check_chart_after(moves: [Move]) {
  (caterer, ann, id) = anns_wedding()
  wait_until(march(6, 9))
  for move in moves {
    if move.is_accepted and move.guests > position(ann, id).standing.top() {
      grant(caterer, ann, id, move.guests)
    } else {
      send_count(ann, id, move.guests)
    }

    wait(1h * move.then_hours)
  }

  tab = ann.open_tab("/events/{id}")
  check_clear(tab)

  // Leaving a label out would keep it clear too, so today's have to be there.
  (now, shown) = (position(ann, id), tab.texts(css(".bound")))
  expect shown.has("{now.standing.top()}") and shown.has("{now.standing.floor}")
  expect tab.texts(css("text.asked")).size == if now.request is none { 0 } else { 1 }
}

test "today's range is labeled, and every label is clear, whatever the count has done" (
  moves: Moves,
) {
  set_time_limit(2m)
  play(() => check_chart_after(moves))
}

test "the labels are clear where the lines crowd together" {
  set_time_limit(2m)
  moves: List<Move> = match each(0..4) {
    // The top is 77 and the least billed is 80, with today in the middle of their stage.
    0 => [
      Move { guests: 70, then_hours: 80 },
      Move { guests: 70, then_hours: 80 },
      Move { guests: 79, then_hours: 35 },
    ]
    // A request is granted an hour before a checkpoint.
    1 => [
      Move { guests: 100, then_hours: 80 },
      Move { guests: 105, then_hours: 30 },
      Move { guests: 150, is_accepted: true, then_hours: 0 },
    ]
    // The next top, 73, is a label's height below the billed line.
    2 => [Move { guests: 67, then_hours: 0 }]
    // A wide scale squeezes the ranges.
    else => [
      Move { guests: 0, then_hours: 50 },
      Move { guests: 75, then_hours: 80 },
      Move { guests: 300, then_hours: 70 },
    ]
  }

  play(() => check_chart_after(moves))
}
