// Content behind a window, and its offset.

import thinair { BadContent, BadPanel, Button, Content, Event, Panel, Window }
import vectors { vec2, vec3 }
import ./kit/checks { click, lost }
import ./kit/hands { finger, ray }
import ./kit/panels { list, on_list, rows_of }
import ./lists { Desk }

test "the offset moves the content's buttons, and not the ordinary ones" {
  var desk = Desk(0.4)
  desk.tap(0.0, 0.07)
  expect desk.drain() == click(on_list("r10"))
  desk.tap(-0.07, 0.12)
  expect desk.drain() == click(on_list("back"))
}

test "a row that's cut off by the window isn't hovered or pressed" {
  var desk = Desk(0.4)
  desk.tap(0.05, 0.12)
  expect desk.events[0] == []
}

test "a row that's half cut off can be poked and pinched just up to the window's edge" {
  (y, expected) = each((0.089, click(on_list("r10"))), (0.091, []))
  var desk = Desk(0.42)
  desk.tap(0.05, y)
  expect desk.drain() == expected

  var far = Desk(0.42, Panel { ..list(), center: vec3(0.0, 0.0, -2.0) })
  for gap in [0.06, 0.005, 0.06] { far.show(ray(0.05, y, gap)) }
  expect far.drain() == expected
  expect (far.pointers[0].view.hovered is none) == expected.is_empty()
}

test "a press that slides out of the window is canceled, though the row goes on" {
  var desk = Desk(0.43, Panel { ..list(), scrolling: :off })
  desk.land(0.05, 0.085)
  desk.drag(each(0.016, 0.018), 1)
  is_off = desk.hands[0]?.index_tip.y is some(y) and y > 0.102
  desk.lift()
  row = on_list("r10")
  expect desk.drain() == if is_off { lost(row, :slid_off) } else { click(row) }
}

test "an ordinary button lies on top of the content" {
  floating = Button { id: "add", center: vec2(0.07, -0.1), size: vec2(0.04, 0.04) }
  var desk = Desk(0.4, Panel { ..list(), buttons: [floating] })
  desk.tap(0.07, -0.1)
  desk.tap(0.0, -0.1)
  expect desk.drain() == click(on_list("add")) + click(on_list("r14"))
}

test "a content button sinks, and holds the fingertip at its bottom" {
  var desk = Desk(0.4)
  desk.land(0.0, 0.07)
  expect desk.pointers[0].depth_of("list", "r10") == 0.008
  expect desk.pointers[0].view.fingertip == finger(0.0, 0.07, -0.008).index_tip
}

test "an offset is brought within the limits, and a bad one changes nothing" {
  var desk = Desk(5.0)
  expect desk.scene.offset_of("list") == vec2(0.0, 1.76)
  bad = each(0.0 / 0.0, F64.infinity())
  expect desk.scene.set_offset("list", each(vec2(0.0, bad), vec2(bad, 0.0))) fails :not_finite
  expect desk.scene.offset_of("list") == vec2(0.0, 1.76)
  desk.scene.set_offset("list", vec2(-1.0, -1.0))
  expect desk.scene.offset_of("list") is some(offset) and "{offset.x} {offset.y}" == "0 0"
}

test "wide content moves left, by up to its extra width" {
  var desk = Desk(content: Content { ..rows_of(), size: vec2(0.7, 2.0) })
  (asked, given) = each((1.0, 0.0), (-0.15, -0.15), (-1.0, 0.2 - 0.7))
  desk.scene.set_offset("list", vec2(asked, 0.0))
  expect desk.scene.offset_of("list") == vec2(given, 0.0)
  desk.tap(0.0, 0.07)
  expect desk.drain() == if given == 0.0 { click(on_list("r0")) } else { [] }
}

test "only a panel with content has an offset" {
  var desk = Desk()
  _ = desk.scene.remove_content("list")
  id = each("list", "other")
  expect desk.scene.offset_of(id) is none
  expect desk.scene.set_offset(id, vec2(0.0, 0.0)) fails :no_content
}

test "putting a panel again keeps its offset, within the new limits" {
  var desk = Desk(1.0)
  desk.scene.put(Panel { ..list(), center: vec3(0.01, 0.0, -0.5) })
  expect desk.offset() == 1.0
  desk.scene.put_content("list", rows_of(15))
  expect desk.is_at(0.36)
  desk.scene.put_content("list", rows_of(3))
  expect desk.offset() == 0.0
  desk.scene.put_content("list", rows_of())
  expect desk.offset() == 0.0
}

test "removing a panel or its content forgets the offset" {
  var desk = Desk(1.0)
  if each(true, false) {
    expect desk.scene.remove("list") == list()
  } else {
    expect desk.scene.remove_content("list") == rows_of()
  }

  desk.scene.put(list())
  expect desk.scene.content_of("list") is none
  desk.scene.put_content("list", rows_of())
  expect desk.offset() == 0.0
}

test "bad content is refused, and the old content stays where it was" {
  var desk = Desk(1.0)
  (few, bad) = (rows_of(3), each(0.0, -1.0, F64.infinity(), 0.0 / 0.0))
  (window, row) = (few.window, few.buttons[0])
  size = each(vec2(0.2, bad), vec2(bad, 0.2))
  edit scene = desk.scene
  expect scene.put_content("other", few) fails BadContent.no_panel
  expect scene.put_content("list", Content { ..few, size }) fails BadContent.size
  expect scene.put_content("list", Content { ..few, coast_time: -1us }) fails BadContent.coast_time
  for wrong in [Window { ..window, size }, Window { ..window, center: size / 0.0 }] {
    expect scene.put_content("list", Content { ..few, window: wrong }) fails BadContent.window
  }

  flat = Content { ..few, buttons: [Button { ..row, size }] }
  expect scene.put_content("list", flat) fails BadPanel.button("r0")
  expect desk.scene.content_of("list") == rows_of() and desk.offset() == 1.0
}

test "no two of a panel's buttons can share an id" {
  var desk = Desk(1.0)
  row = rows_of().buttons[0]
  twin = Button { ..row, id: each("r0", "back") }
  content = Content { ..rows_of(3), buttons: [row, twin] }
  expect desk.scene.put_content("list", content) fails BadPanel.duplicate_button(twin.id)
  expect desk.scene.put(Panel { ..list(), buttons: [row] }) fails :duplicate_button("r0")
  expect desk.scene.get("list") == list() and desk.scene.content_of("list") == rows_of()
  expect desk.offset() == 1.0
}

test "a slide that lands outside the window, or on an ordinary button, doesn't scroll" {
  floating = Button { id: "add", center: vec2(0.05, 0.0), size: vec2(0.04, 0.04) }
  var desk = Desk(0.4, Panel { ..list(), buttons: [floating] })
  add = on_list("add")
  (y, expected) = each((0.12, List<Event>()), (0.0, lost(add, :slid_off)))
  desk.land(0.05, y)
  desk.drag(-0.002, 50)
  desk.lift()
  expect desk.drain() == expected and desk.offset() == 0.4
}

test "a press on an ordinary button can slide along it, as if the panel didn't scroll" {
  var desk = Desk(0.4)
  desk.land(-0.07, 0.13)
  desk.drag(-0.002, 10)
  desk.lift()
  expect desk.drain() == click(on_list("back"))
}

test "a held row is lost if the offset is set to anything else, even if it's set back" {
  offsets = each([0.41, 0.41], [0.41, 0.4], [0.4, 0.4])
  var desk = Desk(0.4)
  desk.land(0.0, 0.07)
  if each(false, true) { desk.show(none) }
  for y in offsets { desk.scene.set_offset("list", vec2(0.0, y)) }
  desk.frame()
  desk.show(finger(0.0, 0.07, -0.01))
  desk.lift()
  expect desk.drain()
    == if offsets.has(0.41) { lost(on_list("r10"), :became_scroll) } else { click(on_list("r10")) }
}

test "a row isn't activated by a poke or a pinch that lets go just after the offset changed" {
  (z, hands) = each(
    (-0.5, [0.03, -0.01, 0.03].map(height => finger(0.0, 0.07, height))),
    (-2.0, [0.06, 0.005, 0.06].map(gap => ray(0.0, 0.07, gap))),
  )

  var desk = Desk(0.4, Panel { ..list(), center: vec3(0.0, 0.0, z) })
  for hand in hands[..2] { desk.show(hand) }
  desk.scene.set_offset("list", vec2(0.0, 0.4001))
  desk.show(hands[2])
  expect desk.drain() == lost(on_list("r10"), :became_scroll)
}

test "a row that's only touched is lost too, and then can't be pressed" {
  var desk = Desk(0.4)
  for z in [0.03, -0.002] { desk.show(finger(0.0, 0.07, z)) }
  desk.scene.set_offset("list", vec2(0.0, 0.401))
  desk.show(finger(0.0, 0.07, -0.02))
  desk.lift()
  expect desk.drain() == []
}

test "putting the content again takes a held row only if that moves it or removes the row" {
  (counts, expected) = each(
    ([50, 16], click(on_list("r10"))),
    ([15, 50], lost(on_list("r10"), :became_scroll)),
    ([50, 10], lost(on_list("r10"), :removed)),
  )

  var desk = Desk(0.39)
  desk.land(0.0, 0.07)
  desk.scene.put(list())
  for count in counts { desk.scene.put_content("list", rows_of(count)) }
  desk.lift()
  expect desk.drain() == expected
}

test "a held row goes with its content, even if it's back at once or as an ordinary button" {
  var desk = Desk()
  desk.land(0.0, 0.07)
  _ = desk.scene.remove_content("list")
  match each(0..3) {
    0 => desk.scene.put_content("list", rows_of())
    1 => desk.scene.put(Panel { ..list(), buttons: rows_of().buttons })
    else => {}
  }

  desk.lift()
  expect desk.drain() == lost(on_list("r0"), :removed)
}

test "an ordinary button is kept whatever the content does" {
  var desk = Desk(0.4)
  desk.land(-0.07, 0.12)
  desk.scene.set_offset("list", vec2(0.0, 0.0))
  desk.frame()
  desk.scene.put_content("list", rows_of(3))
  desk.frame()
  _ = desk.scene.remove_content("list")
  desk.lift()
  expect desk.drain() == click(on_list("back"))
}

test "a held button is lost if it becomes a row" {
  var desk = Desk()
  desk.land(-0.07, 0.12)
  desk.scene.put(Panel { ..list(), buttons: [] })
  desk.scene.put_content("list", Content { ..rows_of(), buttons: list().buttons })
  desk.lift()
  expect desk.drain() == lost(on_list("back"), :removed)
}
