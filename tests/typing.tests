// One pinch follows another on a row of keys. Gaps here are in mm.

import thinair { Button, Event, Panel, Target }
import vectors { vec2 }
import ./rig { Rig, page }

// Keys that are 8 cm square, with the first at the center of the page.
fn keys(ids: [Str]) -> Panel {
  buttons = List.filled_by(ids.size, i => {
    Button { id: ids[i], center: vec2(0.08 * F64(i), 0.0), size: vec2(0.08, 0.08) }
  })

  Panel { ..page("keys"), buttons }
}

fn typed(button: Str) -> List<Event> {
  key = Target { panel: "keys", button }
  [:pressed(key), :activated(key)]
}

// Moves the ray's x and the gap evenly, from one pose to another.
fn Rig.leg(edit self, from: (F64, F64), to: (F64, F64), samples: Int, period: Duration = 10ms) {
  for step in 1..=samples {
    done = F64(step) / F64(samples)
    @now += period - 10ms
    @point(from.0 + (to.0 - from.0) * done, 0.0, [from.1 + (to.1 - from.1) * done])
  }
}

test "a quick second pinch activates its own key, with samples 33 ms apart" {
  var rig = Rig([keys(["a", "b"])])
  first = List.filled(10, (0.0, 60.0)) + [(0.0, 45.0), (0.0, 10.0), (0.0, 10.0), (0.04, 22.0)]
  second = [(0.08, 35.0), (0.08, 22.0), (0.08, 10.0), (0.08, 10.0), (0.08, 40.0)]
  for pose in first + second { rig.leg(pose, pose, 1, 33ms) }
  expect rig.drain() == typed("a") + typed("b")
}

test "so it does when the fingers never stop between the two" {
  (samples, between_them) = (each(3..=10), each(35.0, 45.0))
  var rig = Rig([keys(["a", "b"])])
  rig.point(0.0, 0.0, List.filled(20, 60.0))
  rig.leg((0.0, 60.0), (0.0, 5.0), samples)
  rig.leg((0.0, 5.0), (0.08, between_them), samples)
  rig.leg((0.08, between_them), (0.08, 5.0), samples)
  rig.leg((0.08, 5.0), (0.08, 60.0), samples)
  expect rig.drain() == typed("a") + typed("b")
}
