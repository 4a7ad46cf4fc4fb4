import ./coder
import ./made_up/seasoned_logs { Seasoned }

test "a cut that's the same in every ring takes far fewer patches than it has points" {
  seasoned = Seasoned { ring_count: 12, width: each(0, 20), is_wedge: each(true, false) }
  var scan = seasoned.scan()
  for edit ring in scan.rings { ring.points = seasoned.scan().rings[0].points }
  points = 12 * 30 * if seasoned.width == 0 { 1 } else { 2 }
  expect coder.pack(scan, 2000).patches.size <= points / 3
}
