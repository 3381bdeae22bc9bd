import ./counter { Place }

fn held(line: Size, size: Size = 1) -> Held {
  place = Place { run: 1, uptime: 0 }
  Held {
    record: Record { line, reading: 0, values: List.filled(size, u8('x')) },
    places: Places { likely: place, wary: place },
  }
}

fn dated(best: Int?, earliest: Int, latest: Int) -> Dating {
  Dating { best, bounds: Bounds { earliest, latest }, basis: :estimated }
}

const some_time = dated(5, 0, 9)

// Passes one record through the buffer for each dating.
fn times(datings: [Dating]) -> List<When> {
  var holding = Holding()
  for line, each in datings {
    holding.add(held(line))
    holding.release_oldest(each, each.bounds)
  }

  holding.take_released().map(released => released.when)
}

test "records leave oldest first, and once" {
  var holding = Holding()
  for line in [7, 8, 9] { holding.add(held(line)) }
  for _ in 0..2 { holding.release_oldest(some_time, some_time.bounds) }
  expect holding.take_released().map(released => released.record)
    == [held(7).record, held(8).record]
  expect holding.take_released().is_empty()
  expect holding.waiting.size == 1
}

test "the uncertainty reaches the further bound" {
  expect times([dated(100, 90, 130), dated(200, 150, 210)]) == [:time(100, 30), :time(200, 50)]
}

test "after a late estimate, times wait for it and say how far off they may be" {
  expect times([dated(100, 50, 150), dated(70, 65, 75), dated(none, 70, 80), dated(110, 109, 111)])
    == [:time(100, 50), :time(100, 35), :range(70, 100), :time(110, 1)]
}

test "no time is before the start of an earlier range" {
  expect times([dated(none, 100, 200), dated(95, 80, 110)]) == [:range(100, 200), :time(100, 20)]
}

test "the buffer fills by count or by bytes" {
  var holding = Holding()
  holding.add(held(1, max_held_bytes - 1))
  holding.add(held(2))
  expect holding.is_overfull(1) and not holding.is_overfull(2)

  holding.add(held(3))
  expect holding.is_overfull(99)
  holding.release_oldest(some_time, some_time.bounds)
  expect not holding.is_overfull(99)
}
