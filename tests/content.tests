// Content behind a window, and its offset.

import thinair { BadContent, BadPanel, Button, Content, Event, Panel, Window }
import vectors { vec2, vec3 }
import ./kit/checks { click, lost }
import ./kit/hands { finger, ray }
import ./kit/panels { list, on_list, rows_of }
import ./kit/rig { Rig }

test "the offset moves the content's buttons, and not the ordinary ones" {
  var rig = Rig.with_list(0.4)
  rig.tap(0.0, 0.07)
  expect rig.drain() == click(on_list("r10"))
  rig.tap(-0.07, 0.12)
  expect rig.drain() == click(on_list("back"))
}

test "a row that's cut off by the window isn't hovered or pressed" {
  var rig = Rig.with_list(0.4)
  rig.tap(0.05, 0.12)
  expect rig.drain_all() == []
}

test "a row that's half cut off can be poked and pinched just up to the window's edge" {
  (y, expected) = each((0.089, click(on_list("r10"))), (0.091, []))
  var rig = Rig.with_list(0.42)
  rig.tap(0.05, y)
  expect rig.drain() == expected

  var far = Rig.with_list(0.42, Panel { ..list(), center: vec3(0.0, 0.0, -2.0) })
  far.point(0.05, y, [0.06, 0.005, 0.06])
  expect far.drain() == expected
  expect (far.view().hovered is none) == expected.is_empty()
}

test "a press that slides out of the window is canceled, though the row goes on" {
  var rig = Rig.with_list(0.43, Panel { ..list(), scrolling: :off })
  rig.land(0.05, 0.085)
  rig.drag(each(0.016, 0.018), 1)
  is_off = rig.hands[0]?.index_tip.y is some(y) and y > 0.102
  rig.lift()
  row = on_list("r10")
  expect rig.drain() == if is_off { lost(row, :slid_off) } else { click(row) }
}

test "an ordinary button lies on top of the content" {
  floating = Button { id: "add", center: vec2(0.07, -0.1), size: vec2(0.04, 0.04) }
  var rig = Rig.with_list(0.4, Panel { ..list(), buttons: [floating] })
  rig.tap(0.07, -0.1)
  rig.tap(0.0, -0.1)
  expect rig.drain() == click(on_list("add")) + click(on_list("r14"))
}

test "a content button sinks, and holds the fingertip at its bottom" {
  var rig = Rig.with_list(0.4)
  rig.land(0.0, 0.07)
  expect rig.depth_of("list", "r10") == 0.008
  expect rig.view().fingertip == finger(0.0, 0.07, -0.008).index_tip
}

test "an offset is brought within the limits, and a bad one changes nothing" {
  var rig = Rig.with_list(5.0)
  expect rig.scene.offset_of("list") == vec2(0.0, 1.76)
  bad = each(0.0 / 0.0, F64.infinity())
  expect rig.scene.set_offset("list", each(vec2(0.0, bad), vec2(bad, 0.0))) fails :not_finite
  expect rig.scene.offset_of("list") == vec2(0.0, 1.76)
  rig.scene.set_offset("list", vec2(-1.0, -1.0))
  expect rig.scene.offset_of("list") is some(offset) and "{offset.x} {offset.y}" == "0 0"
}

test "wide content moves left, by up to its extra width" {
  var rig = Rig.with_list(content: Content { ..rows_of(), size: vec2(0.7, 2.0) })
  (asked, given) = each((1.0, 0.0), (-0.15, -0.15), (-1.0, 0.2 - 0.7))
  rig.scene.set_offset("list", vec2(asked, 0.0))
  expect rig.scene.offset_of("list") == vec2(given, 0.0)
  rig.tap(0.0, 0.07)
  expect rig.drain() == if given == 0.0 { click(on_list("r0")) } else { [] }
}

test "only a panel with content has an offset" {
  var rig = Rig.with_list()
  _ = rig.scene.remove_content("list")
  id = each("list", "other")
  expect rig.scene.offset_of(id) is none
  expect rig.scene.set_offset(id, vec2(0.0, 0.0)) fails :no_content
}

test "putting a panel again keeps its offset, within the new limits" {
  var rig = Rig.with_list(1.0)
  rig.scene.put(Panel { ..list(), center: vec3(0.01, 0.0, -0.5) })
  expect rig.offset() == 1.0
  rig.scene.put_content("list", rows_of(15))
  expect rig.is_at(0.36)
  rig.scene.put_content("list", rows_of(3))
  expect rig.offset() == 0.0
  rig.scene.put_content("list", rows_of())
  expect rig.offset() == 0.0
}

test "removing a panel or its content forgets the offset" {
  var rig = Rig.with_list(1.0)
  if each(true, false) {
    expect rig.scene.remove("list") == list()
  } else {
    expect rig.scene.remove_content("list") == rows_of()
  }

  rig.scene.put(list())
  expect rig.scene.content_of("list") is none
  rig.scene.put_content("list", rows_of())
  expect rig.offset() == 0.0
}

test "bad content is refused, and the old content stays where it was" {
  var rig = Rig.with_list(1.0)
  (few, bad) = (rows_of(3), each(0.0, -1.0, F64.infinity(), 0.0 / 0.0))
  (window, row) = (few.window, few.buttons[0])
  size = each(vec2(0.2, bad), vec2(bad, 0.2))
  edit scene = rig.scene
  expect scene.put_content("other", few) fails BadContent.no_panel
  expect scene.put_content("list", Content { ..few, size }) fails BadContent.size
  expect scene.put_content("list", Content { ..few, coast_time: -1us }) fails BadContent.coast_time
  for wrong in [Window { ..window, size }, Window { ..window, center: size / 0.0 }] {
    expect scene.put_content("list", Content { ..few, window: wrong }) fails BadContent.window
  }

  flat = Content { ..few, buttons: [Button { ..row, size }] }
  expect scene.put_content("list", flat) fails BadPanel.button("r0")
  expect rig.scene.content_of("list") == rows_of() and rig.offset() == 1.0
}

test "no two of a panel's buttons can share an id" {
  var rig = Rig.with_list(1.0)
  row = rows_of().buttons[0]
  twin = Button { ..row, id: each("r0", "back") }
  content = Content { ..rows_of(3), buttons: [row, twin] }
  expect rig.scene.put_content("list", content) fails BadPanel.duplicate_button(twin.id)
  expect rig.scene.put(Panel { ..list(), buttons: [row] }) fails :duplicate_button("r0")
  expect rig.scene.get("list") == list() and rig.scene.content_of("list") == rows_of()
  expect rig.offset() == 1.0
}

test "a slide that lands outside the window, or on an ordinary button, doesn't scroll" {
  floating = Button { id: "add", center: vec2(0.05, 0.0), size: vec2(0.04, 0.04) }
  var rig = Rig.with_list(0.4, Panel { ..list(), buttons: [floating] })
  add = on_list("add")
  (y, expected) = each((0.12, List<Event>()), (0.0, lost(add, :slid_off)))
  rig.land(0.05, y)
  rig.drag(-0.002, 50)
  rig.lift()
  expect rig.drain() == expected and rig.offset() == 0.4
}

test "a press on an ordinary button can slide along it, as if the panel didn't scroll" {
  var rig = Rig.with_list(0.4)
  rig.land(-0.07, 0.13)
  rig.drag(-0.002, 10)
  rig.lift()
  expect rig.drain() == click(on_list("back"))
}

test "a held row is lost if the offset is set to anything else, even if it's set back" {
  offsets = each([0.41, 0.41], [0.41, 0.4], [0.4, 0.4])
  var rig = Rig.with_list(0.4)
  rig.land(0.0, 0.07)
  if each(false, true) { rig.show(none) }
  for y in offsets { rig.scene.set_offset("list", vec2(0.0, y)) }
  rig.frame()
  rig.show(finger(0.0, 0.07, -0.01))
  rig.lift()
  expect rig.drain()
    == if offsets.has(0.41) { lost(on_list("r10"), :became_scroll) } else { click(on_list("r10")) }
}

test "a held row is lost if the offset is set sideways and back" {
  var rig = Rig.with_wide_list()
  rig.land(0.0, 0.07)
  for x in [-0.01, 0.0] { rig.scene.set_offset("list", vec2(x, 0.0)) }
  rig.lift()
  expect rig.drain() == lost(on_list("r0"), :became_scroll)
}

test "a row isn't activated by a poke or a pinch that lets go just after the offset changed" {
  (z, hands) = each(
    (-0.5, [0.03, -0.01, 0.03].map(height => finger(0.0, 0.07, height))),
    (-2.0, [0.06, 0.005, 0.06].map(gap => ray(0.0, 0.07, gap))),
  )

  var rig = Rig.with_list(0.4, Panel { ..list(), center: vec3(0.0, 0.0, z) })
  for hand in hands[..2] { rig.show(hand) }
  rig.scene.set_offset("list", vec2(0.0, 0.4001))
  rig.show(hands[2])
  expect rig.drain() == lost(on_list("r10"), :became_scroll)
}

test "a row that's only touched is lost when the offset changes, and then can't be pressed" {
  var rig = Rig.with_list(0.4)
  for z in [0.03, -0.002] { rig.show(finger(0.0, 0.07, z)) }
  rig.scene.set_offset("list", vec2(0.0, 0.401))
  rig.show(finger(0.0, 0.07, -0.02))
  rig.lift()
  expect rig.drain() == []
}

test "putting the content again takes a held row only if that moves it or removes the row" {
  (counts, expected) = each(
    ([50, 16], click(on_list("r10"))),
    ([15, 50], lost(on_list("r10"), :became_scroll)),
    ([50, 10], lost(on_list("r10"), :removed)),
  )

  var rig = Rig.with_list(0.39)
  rig.land(0.0, 0.07)
  rig.scene.put(list())
  for count in counts { rig.scene.put_content("list", rows_of(count)) }
  rig.lift()
  expect rig.drain() == expected
}

test "a held row goes with its content, even if it's back at once or as an ordinary button" {
  var rig = Rig.with_list()
  rig.land(0.0, 0.07)
  _ = rig.scene.remove_content("list")
  match each(0..3) {
    0 => rig.scene.put_content("list", rows_of())
    1 => rig.scene.put(Panel { ..list(), buttons: rows_of().buttons })
    else => {}
  }

  rig.lift()
  expect rig.drain() == lost(on_list("r0"), :removed)
}

test "an ordinary button is kept whatever the content does" {
  var rig = Rig.with_list(0.4)
  rig.land(-0.07, 0.12)
  rig.scene.set_offset("list", vec2(0.0, 0.0))
  rig.frame()
  rig.scene.put_content("list", rows_of(3))
  rig.frame()
  _ = rig.scene.remove_content("list")
  rig.lift()
  expect rig.drain() == click(on_list("back"))
}

test "a held button is lost if it becomes a row" {
  var rig = Rig.with_list()
  rig.land(-0.07, 0.12)
  rig.scene.put(Panel { ..list(), buttons: [] })
  rig.scene.put_content("list", Content { ..rows_of(), buttons: list().buttons })
  rig.lift()
  expect rig.drain() == lost(on_list("back"), :removed)
}
