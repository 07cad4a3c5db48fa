// A poke goes in at a slant, so the fingertip isn't under the spot where it landed.

import thinair { Button, Event, Panel, Target }
import vectors { vec2, vec3 }
import ./kit/checks { is_near }
import ./kit/hands { finger }
import ./kit/rig { Rig }

// Goes into the list at 45 degrees to 30 mm deep, and drags up by 5 mm for each sample.
fn slanted_drag(samples: Int) -> Rig {
  var rig = Rig.with_list(0.4)
  for i in 0..=20 {
    rig.show(finger(0.0, 0.03 - 0.003 * F64(i), 0.03 - 0.003 * F64(i)))
  }

  rig.drag(0.005, samples)
  rig
}

test "a drag that rests 1 cm short of the edge goes on, after a slanting poke" {
  var rig = slanted_drag(34)
  rig.wait(1200ms)
  expect not rig.drain().has(:scroll_ended("list"))
  expect rig.is_at(0.57, 0.015) and not rig.is_coasting()
  expect is_near(rig.view().fingertip, vec3(0.0, 0.14, -0.5))
}

test "it ends once the fingertip has left the panel" {
  var rig = slanted_drag(42)
  expect rig.drain().last() == :scroll_ended("list")
}

test "a slanting poke that slides back keeps its button until the fingertip has left it" {
  ok = Target { panel: "dialog", button: "ok" }
  (x, samples, ending) =
    each((-0.03, 30, Event.activated(ok)), (-0.07, 50, Event.canceled(ok, :slid_off)))
  button = Button { id: "ok", center: vec2(0.0, 0.0), size: vec2(0.08, 0.04) }
  dialog = Panel {
    id: "dialog",
    center: vec3(0.0, 0.0, -0.5),
    size: vec2(0.3, 0.2),
    buttons: [button],
  }

  var rig = Rig([dialog])
  rig.trace([(-0.03, 0.0, -0.47), (0.03, 0.0, -0.53)], 20)
  rig.trace([(0.03, 0.0, -0.53), (x, 0.0, -0.53)], samples)
  rig.trace([(x, 0.0, -0.53), (x, 0.0, -0.47)], 20)
  expect rig.drain() == [:pressed(ok), ending]
}
