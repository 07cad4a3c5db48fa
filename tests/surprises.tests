// The scene changes under a hand that's about to pinch.

import thinair { Panel, Target }
import vectors { vec3 }
import ./rig { Rig, next, page, total_scroll }

fn dialog() -> Panel { page("dialog", "delete", -1.8) }

const delete = Target { panel: "dialog", button: "delete" }

fn Rig.begin_to_close(edit self) {
  @point(0.0, 0.0, List.filled(20, 60.0) + [50.0, 40.0, 30.0, 20.0])
}

fn Rig.close_and_open(edit self) { @point(0.0, 0.0, [10.0, 5.0, 20.0, 40.0]) }

test "a pinch doesn't press a dialog or a button that comes up as the fingers close" {
  var rig = Rig([page()])
  rig.begin_to_close()
  rig.scene.put(each(dialog(), page(button: "buy")))
  rig.close_and_open()
  expect rig.drain() == []
}

test "a pinch doesn't press what was behind a dialog that goes as the fingers close" {
  var rig = Rig([page(), dialog()])
  rig.begin_to_close()
  if each(true, false) {
    _ = rig.scene.remove("dialog")
  } else {
    rig.scene.put(Panel { ..dialog(), center: vec3(3.0, 0.0, -1.8) })
  }

  rig.close_and_open()
  expect rig.drain() == []
}

test "a pinch that was aimed at no button presses none" {
  var rig = Rig(if each(true, false) { [] } else { [Panel { ..page(), buttons: [] }] })
  rig.begin_to_close()
  rig.scene.put(page())
  rig.close_and_open()
  expect rig.drain() == []
}

test "a pinch presses a dialog that came up before the fingers began to close" {
  var rig = Rig([page()])
  rig.point(0.0, 0.0, List.filled(20, 60.0))
  expect rig.pointer.view.hovered == next
  rig.scene.put(dialog())
  rig.point(0.0, 0.0, List.filled(30, 60.0))
  rig.begin_to_close()
  rig.close_and_open()
  expect rig.drain() == [:pressed(delete), :activated(delete)]
}

test "a pinch can scroll a dialog that comes up as the fingers close" {
  var rig = Rig([page()])
  rig.begin_to_close()
  rig.scene.put(Panel { ..dialog(), scrolling: :vertical })
  rig.point(0.0, 0.0, [10.0])
  rig.point(0.0, 0.2, [10.0, 40.0])
  (total, others) = total_scroll(rig.drain())
  expect others == [:scroll_started("dialog"), :scroll_ended("dialog")]
  expect (total.y - 0.18).abs() < 1e-9
}

test "a hand that turns a long way as it closes presses a dialog that has just come up there" {
  var rig = Rig([page()])
  rig.point(0.3, 0.0, [60.0, 60.0, 40.0, 20.0])
  rig.scene.put(dialog())
  rig.close_and_open()
  expect rig.drain() == [:pressed(delete), :activated(delete)]
}
