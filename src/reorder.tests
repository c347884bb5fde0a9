const window = 200ms

fn point(position: Int) -> Point { Point { position, ticks: position * 960 } }

fn positions(gaps: [Gap]) -> List<Int> {
  gaps.flat_map(gap => List.filled_by(gap.size(), index => gap.before.position + 1 + index))
}

test "a packet is awaited to the very end of its window" {
  var reorder = Reorder.new(point(1), 0s)
  expect reorder.add(point(5), 1s)
  expect reorder.take_lost(1s + window, window).is_empty()
  expect reorder.add(point(3), 1s + window)
  expect reorder.settled() == point(1)

  expect positions(reorder.take_lost(1s + window + 1us, window)) == [2, 4]
  expect reorder.settled() == point(5)
  expect not reorder.add(point(2), 2s)
  expect reorder.take_lost(1h, window).is_empty()
}

test "a stream can begin out of order" {
  var reorder = Reorder.new(point(4), 0s)
  expect reorder.add(point(1), 10ms) and reorder.add(point(2), 20ms)
  expect reorder.first == point(1) and reorder.last == point(4)
  expect positions(reorder.take_lost(1s, window)) == [3]
}

type Position = Int where 0 <= it < 12
type Tenths = Int where 0 <= it <= 3
type Step = arrive(Position) | pass(Tenths)

// The model keeps every arrival. A packet is lost once an earlier one has come, and a later one
// came more than a window ago.
test "the window gives up on the same packets as a plain model" (
  start: Position,
  steps: List<Step>,
) {
  var reorder = Reorder.new(point(start), 0s), now = 0s
  var arrivals: List<(Int, Duration)> = [(start, 0s)], lost = List<Int>()
  for step in steps {
    match step {
      :arrive(position) => {
        is_new = not lost.has(position) and not arrivals.any(arrival => arrival.0 == position)
        expect reorder.add(point(position), now) == is_new
        if is_new { arrivals.push((position, now)) }
      }
      :pass(tenths) => {
        now += 100ms * tenths
        due = List.filled_by(12, position => position).filter(position => {
          not lost.has(position)
            and not arrivals.any(arrival => arrival.0 == position)
            and arrivals.any(arrival => arrival.0 < position)
            and arrivals.any(arrival => arrival.0 > position and now - arrival.1 > window)
        })

        expect positions(reorder.take_lost(now, window)) == due
        lost.extend(due)
      }
    }
  }
}
