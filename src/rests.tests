// Minibuses that stand between stops, and the ranges that are promised after them.
import ./replays { Replay, Seen, main_road, path }

// Four minibuses drive from Market to Fork in 100 s each. Returns Fork's range for the next, in
// minutes, when that's at Market.
fn range_after(stander: [Seen]) -> (Int, Int) {
  var reports = stander + main_road().reports(path(800, [1000]), start: 3810, plate: "F")
  for n in 0..4 {
    reports += main_road().reports(path(800, [2200]), start: 3000 + n * 150, plate: "B{n}")
  }

  var replay = Replay.new(reports)
  [row] = replay.arrivals("fork", 3830) else panic("only F is on its way")
  :coming(range) = row.status.value else panic("F is moving")
  (range.min_minutes, range.max_minutes)
}

// A stands at 1,300 m from this second until 3,700 s, and then drives on past Fork.
fn stands_from(start: Int, way_in: [Int] = [1100, 1200]) -> List<Seen> {
  places = way_in + List.filled((3700 - start) / 10, 1300) + path(1300, [2200])
  main_road().reports(places, start: start - 10 * way_in.size)
}

test "a minibus that was parked by the road spoils no range, matched or not" {
  expect range_after(stands_from(20)) == (1, 3)
  expect range_after(stands_from(0, [])) == (1, 3)
}

test "a halt of 15 minutes is traffic, and a longer one isn't" {
  expect range_after(stands_from(2800)) == (1, 22)
  expect range_after(stands_from(2790)) == (1, 3)
}
