// Where a moment or a number of guests falls on the chart, as a percentage of its width or height.

// Each stretch between two neighboring `edges` is as wide as the next, however long it lasts. On a
// true scale, an event that's booked a year ahead would have all its checkpoints in one corner.
pub data TimeScale { edges: List<Moment> } where edges.size >= 2

pub fn TimeScale.edge_x(self, index: Int) -> F64 { 100.0 * F64(index) / F64(@edges.size - 1) }

pub fn TimeScale.x(self, at: Moment) -> F64 {
  next = @edges.find_where(edge => edge > at) else return 100.0
  if next == 0 { return 0.0 }
  (start, end) = (@edges[next - 1], @edges[next])
  @edge_x(next - 1) + @edge_x(1) * F64((at - start).ms()) / F64(max(1, (end - start).ms()))
}

pub data GuestScale { low: Int, high: Int } where low < high

// Leaves room above and below the numbers for their labels.
pub fn GuestScale.around(numbers: [Int]) -> GuestScale {
  (least, most) = (numbers.min() else 0, numbers.max() else 0)
  margin = max(2, (most - least) / 5)
  GuestScale { low: least - margin, high: most + margin }
}

pub fn GuestScale.y(self, guests: Int) -> F64 { 100.0 * F64(@high - guests) / F64(@high - @low) }

// A few round numbers to mark on the axis.
pub fn GuestScale.ticks(self) -> List<Int> {
  steps = [1, 10, 100, 1_000, 10_000].flat_map(power => [power, power * 2, power * 5])
  step = steps.first_where(it => (@high - @low) / it < 6) else 100_000
  var ticks = List<Int>()
  for multiple in max(0, @low).ceil_div(step)..=@high / step { ticks.push(multiple * step) }
  ticks
}

test "each stretch is equally wide, and a moment outside them is at the nearest end" {
  start = Moment.epoch()
  scale = TimeScale { edges: [start, start + 100h, start + 102h] }
  expect [-1h, 50h, 100h, 101h, 200h].map(it => scale.x(start + it))
    == [0.0, 25.0, 50.0, 75.0, 100.0]
  expect TimeScale { edges: [start, start] }.x(start) == 100.0
}

test "the axis has round numbers, and none below zero" {
  expect GuestScale.around([80, 120]).ticks() == [80, 90, 100, 110, 120]
  expect GuestScale.around([0]).ticks() == [0, 1, 2]
  expect GuestScale.around([0, 100_000]).ticks() == [0, 50_000, 100_000]
}
