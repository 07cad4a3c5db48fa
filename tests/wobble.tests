// The gap between the fingers wobbles while a pinch drags a list. Gaps here are in mm.

import thinair { Panel }
import ./rig { Rig, page, total_scroll }

// Returns a rig that has closed a pinch low on a list, in `steps` samples, and held it for 200 ms.
fn pinching(gap: F64, steps: Int) -> Rig {
  var rig = Rig([Panel { ..page(), scrolling: :vertical }])
  rig.point(0.0, -0.2, List.filled_by(steps, step => 60.0 + (gap - 60.0) * F64(step) / F64(steps)))
  rig.point(0.0, -0.2, List.filled(20, gap))
  rig
}

fn Rig.scrolled(self) -> F64 { total_scroll(@events).0.y }

// Drags up by 40 cm, a sample for each gap, and returns how far behind the list was at each.
fn Rig.drag(edit self, gaps: [F64]) -> List<F64> {
  var lags = List<F64>()
  for i, gap in gaps {
    dragged = 0.4 * F64(i + 1) / F64(gaps.size)
    @point(0.0, dragged - 0.2, [gap])
    lags.push(dragged - @scrolled())
  }

  lags
}

test "a drag keeps up, and scrolls all the way, while the gap wobbles" {
  (period, first) = each((2, 0), (2, 1), (10, 0), (10, 9))
  var rig = pinching(5.0, each(1, 5, 20))
  lags = rig.drag(List.filled_by(100, i => if i % period == first { 4.0 } else { 7.0 }))
  rig.point(0.0, 0.2, List.filled(20, 5.0) + [20.0, 40.0])
  expect (rig.scrolled() - 0.4).abs() < 1e-9
  expect lags[13..].all(lag => lag <= 0.05)
}
