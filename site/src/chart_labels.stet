// Finds each of the chart's labels a place that's clear of the lines and of the other labels.

// The least room that range_chart.css gives the chart on each kind of screen, in pixels. A label is
// put at a percentage of that, so on a larger chart it only gets more room.
pub table Screen | width: F64 | height: F64 {
  phone          | 232.0      | 240.0
  desk           | 424.0      | 304.0
}

// Each is a percentage of the chart.
pub data Point { x: F64, y: F64 }

// A level or upright line, or a dot. Its thickness is in pixels.
pub data Stroke { from: Point, to: Point, thickness: F64 }

pub fn Stroke.level(left: F64, right: F64, y: F64, thickness: F64) -> Stroke {
  Stroke { from: Point { x: left, y }, to: Point { x: right, y }, thickness }
}

pub table Kind | class: Literal {
  bound        | "bound"
  minimum      | "bound minimum"
  asked        | "asked"
}

// Where a label would best go, in pixels below its line.
pub table Side | drop: F64 {
  above        | -12.0
  beside       | 0.0
  below        | 12.0
}

// One that isn't current is left out if there's no room for it, or its line is too short to see.
pub data Label { text: Text, kind: Kind, line: Stroke, side: Side, is_current: Bool }
pub data Placed { label: Label, center: Point }

// The current labels choose first, and then the later ones. The result is in the order given.
pub fn place(labels: [Label], strokes: [Stroke], screen: Screen) -> List<Placed> {
  var taken = strokes.map(it => it.area(screen))
  var placed = List<(Int, Placed)>()
  turns = List.filled_by(labels.size, i => i).sorted_by(i => (not labels[i].is_current, -i))
  for i in turns {
    area = area_for(labels[i], taken, screen) else continue
    center = Point { x: 100.0 * area.x / screen.width, y: 100.0 * area.y / screen.height }
    placed.push((i, Placed { label: labels[i], center }))
    taken.push(area)
  }

  placed.sorted_by(it => it.0).map(it => it.1)
}

// In pixels, around a center.
data Area { x: F64, y: F64, width: F64, height: F64 }

fn Area.overlaps(self, other: Area) -> Bool {
  (@x - other.x).abs() * 2.0 < @width + other.width
    and (@y - other.y).abs() * 2.0 < @height + other.height
}

fn Area.fits(self, screen: Screen) -> Bool {
  @width / 2.0 <= @x <= screen.width - @width / 2.0
    and @height / 2.0 <= @y <= screen.height - @height / 2.0
}

fn Stroke.area(self, screen: Screen) -> Area {
  (across, down) = (screen.width / 100.0, screen.height / 100.0)
  Area {
    x: (@from.x + @to.x) / 2.0 * across,
    y: (@from.y + @to.y) / 2.0 * down,
    width: (@to.x - @from.x).abs() * across + @thickness,
    height: (@to.y - @from.y).abs() * down + @thickness,
  }
}

// These allow a little more than the text needs, since fonts differ.
const text_height = 16.0

fn text_width(text: Str) -> F64 { F64(2 + text.bytes.sum(glyph_width)) }

table glyph_width(glyph: u8) -> Int {
  ',' or ' ' => 4
  'a'..='z'  => 7
  else       => 8
}

// A current label goes further if it has to. If the whole chart is full, it's drawn over a line.
fn area_for(label: Label, taken: [Area], screen: Screen) -> Area? {
  is_sliver = label.line.to.x - label.line.from.x < 1.0
  if is_sliver and not label.is_current { return none }

  close = clear_area(label, taken, screen, rows: 9)
  if close is not none or not label.is_current { return close }
  clear_area(label, taken, screen, rows: 60) else clear_area(label, [], screen, rows: 9)
}

// Tries places three pixels apart, in that many rows each side of the label's line.
fn clear_area(label: Label, taken: [Area], screen: Screen, rows: Int) -> Area? {
  (line, width) = (label.line.area(screen), text_width(label.text))
  columns = rows / 3 + ((line.width + width) / 6.0).to_int_clamped(0, 100)
  reach = Area { ..line, width: F64(columns * 6) + width, height: F64(rows * 6) + text_height }
  var nearby = taken.filter(it => it.overlaps(reach))

  var best: Area? = none
  var least_stray = screen.width + screen.height
  for column in -columns..=columns {
    for row in -rows..=rows {
      (x, y) = (line.x + F64(column * 3), line.y + F64(row * 3))
      area = Area { x, y, width, height: text_height }
      distance = stray(area, line, label.side)
      if distance >= least_stray or not area.fits(screen) { continue }
      if nearby.find_where(it => it.overlaps(area)) is some(blocker) {
        // It probably blocks the next place too, and there may be thousands.
        nearby.swap(0, blocker)
      } else {
        best = area
        least_stray = distance
      }
    }
  }

  best
}

// How far a label there would seem from its usual place. Sliding along its line hardly shows.
fn stray(area: Area, line: Area, side: Side) -> F64 {
  (slide, drop) = ((area.x - line.x).abs(), area.y - line.y)
  overhang = max(0.0, slide + (area.width - line.width) / 2.0)
  crossing = if drop * side.drop < 0.0 { 8.0 } else { 0.0 }
  slide / 10.0 + overhang + (drop.abs() - side.drop.abs()).abs() + crossing
}
