// Panels that hide each other, or lie in one plane.

import math { pi }
import random
import thinair { Button, Event, Hand, Panel, Target, Vec2, Vec3 }
import vectors { vec2, vec3 }
import ./kit/checks { click, is_near }
import ./kit/hands { closed, hand_at, hand_toward, open }
import ./kit/panels { keypad, right }
import ./kit/rig { Rig }
import ./kit/room { Board, between, jitter, random_board, spot_in }

// In these, a panel hides a button, but isn't one that the finger can land on.

fn cover(z: F64) -> Panel { Panel { ..keypad("cover", z), buttons: [] } }

test "a poke doesn't press a button that a popup was laid on at the last moment" {
  var rig = Rig()
  rig.trace([(0.05, 0.0, 0.05), (0.05, 0.0, each(0.003, -0.003))])
  rig.scene.put(cover(each(0.0, 0.001)))
  rig.tip(0.05, 0.0, -0.02)
  expect rig.drain() == [] and is_near(rig.view().fingertip, vec3(0.05, 0.0, 0.0))
  rig.tip(0.05, 0.0, 0.05)
  expect rig.drain() == []
}

test "a poke doesn't press through a panel that came up during a dropout" {
  var rig = Rig()
  rig.tip(0.05, 0.0, 0.03)
  rig.scene.put(cover(0.01))
  rig.show(none)
  rig.trace([(0.05, 0.0, -0.02), (0.05, 0.0, 0.05)])
  expect rig.drain() == []
}

test "a finger doesn't hover or press through the back of a panel" {
  var rig = Rig([keypad(), Panel { ..cover(0.02), facing: vec3(0.0, 0.0, -1.0) }])
  rig.trace([(0.05, 0.0, 0.1), (0.05, 0.0, -0.02), (0.05, 0.0, 0.1)], each(1, 20))
  expect rig.drain_all() == []
}

test "a press that has begun outlasts a popup" {
  var rig = Rig()
  rig.trace([(0.05, 0.0, 0.05), (0.05, 0.0, -0.02)])
  rig.scene.put(cover(0.0))
  rig.trace([(0.05, 0.0, -0.02), (0.05, 0.0, 0.05)])
  expect rig.drain() == click(right)
}

test "a covered button is never pressed, whenever its cover came and whichever way that faces" (
  seed: u32,
) {
  var rng = random.new(seed)
  var board = random_board("pad", edit rng)
  board.buttons.truncate(1)
  board.buttons[0].center = vec2(0.0, 0.0)
  target = Target { panel: "pad", button: "a" }
  var rig = Rig([board.panel()])

  // The same panel is no cover if it's off to one side, or is a back in the button's own plane.
  is_aside = each(false, true)
  height = [0.0, 0.000016, 0.001, between(0.0, 0.24, edit rng)][rng.below(4)]
  center = board.to_world(vec3(if is_aside { 0.7 } else { 0.0 }, 0.0, height))
  var lid = Board { ..board, id: "lid", center, buttons: [] }
  is_reversed = rng.below(2) == 0
  if is_reversed { lid.angles.x += 180.0.to_radians() }

  heights = [0.3, 0.1, 0.02, 0.004, -0.0005, -0.04, 0.3]
  arrival = rng.below(6)
  for step, z in heights {
    if step == arrival { rig.scene.put(lid.panel()) }
    if step < 6 and rng.below(3) == 0 { rig.show(none) }
    rig.show(board.place(hand_at(0.0, 0.0, z)))
  }

  is_clear = is_aside or (is_reversed and height <= 0.00005)
  expected: List<Event> = if is_clear { click(target) } else { [] }
  expect rig.drain() == expected
}

test "a panel hides nothing unless it's both over the button and in my way" {
  (center, shoulder) =
    each((vec3(0.05, 0.0, 0.1), vec3(0.6, 0.0, 0.2)), (vec3(0.35, 0.0, 0.1), vec3(0.65, 0.0, 0.2)))

  var rig = Rig([keypad(), Panel { ..cover(0.0), center, size: vec2(0.1, 0.1) }])
  for z in [0.05, -0.02, 0.05] { rig.show(Hand { ..hand_at(0.05, 0.0, z), shoulder }) }
  expect rig.drain() == click(right)
}

test "a panel that's far enough out to be reached right through hides nothing" {
  (height, is_pressed) = each((0.249, false), (0.251, true))
  var rig = Rig([keypad(), cover(height)])
  rig.trace([(0.05, 0.0, 0.05), (0.05, 0.0, -0.02)])
  expect rig.drain().has(:pressed(right)) == is_pressed
}

// In these, panels lie in one plane.

test "of two panels in the same place, the later is poked" {
  var rig = Rig([keypad("earlier"), keypad()])
  rig.trace([(0.05, 0.0, 0.1), (0.05, 0.0, -0.1)])
  expect rig.drain() == [:pressed(right)]
}

test "of two panels in the same place, the later is pinched" {
  var rig = Rig([keypad("earlier"), keypad()])
  rig.aim([(0.05, 0.0, open), (0.05, 0.0, closed)])
  expect rig.drain() == [:pressed(right)]
}

test "of two panels that are back to back in one place, the front is pointed at" {
  back = Panel { ..keypad("back"), facing: vec3(0.0, 0.0, -1.0) }
  var rig = Rig(each([back, keypad()], [keypad(), back]))
  rig.tip(0.05, 0.0, 2.0)
  expect rig.view().hovered == right
}

test "of panels in one place, the last added is on top, whatever is changed or removed" {
  var rig = Rig([keypad("first"), keypad("second"), keypad()])
  _ = rig.scene.remove("first")
  rig.scene.put(keypad("second"))
  rig.tip(0.05, 0.0, each(0.05, 2.0))
  expect rig.view().hovered == right
  rig.tip(0.05, 0.0, -0.02)
  expect rig.drain() == [:pressed(right)]
}

// A square board that's covered by one button.
fn tile(id: Str, center: Vec3, angles: Vec3, width: F64) -> Board {
  size = vec2(width, width)
  buttons: List<Button> = [Button { id: "all", center: vec2(0.0, 0.0), size }]
  Board { id, center, angles, size, buttons, scrolling: :off }
}

// It faces (0.3, 0.1, 1).
fn wall() -> Board {
  tile("wall", vec3(0.0, 0.0, -2.0), vec3(-(0.1 / 1.09.sqrt()).atan(), 0.3.atan(), 0.0), 1.0)
}

fn Board.popup(self, lift: F64) -> Board {
  tile("popup", @to_world(vec3(0.1, 0.05, lift)), @angles, 0.4)
}

// The same place, seen from the other side.
fn Board.reverse(self, id: Str) -> Board {
  angles = vec3(-@angles.x, @angles.y + 180.0.to_radians(), -@angles.z)
  Board { ..self, id, angles }
}

type Use = poke | pinch

// Hovers over a spot on a board and clicks it, and then takes the hand away. One of the poke's
// samples is right on the surface, where rounding can put it on either side.
fn Rig.visit(edit self, board: Board, spot: Vec2, use: Use) -> List<Event> {
  if use == :poke {
    for z in [0.05, 0.03, 0.01, 0.0, -0.01, -0.02, 0.02] {
      @show(board.place(hand_at(spot.x, spot.y, z)))
    }
  } else {
    for gap in [0.06, 0.06, 0.04, 0.01, 0.06] {
      @show(board.place(hand_toward(vec3(0.3, -0.2, 2.0), Vec3.of(spot, 0.0), gap)))
    }
  }

  @drain_all() + @reset()
}

// A click, inside the hover that goes with it.
fn visited(panel: Str, button: Str = "all") -> List<Event> {
  target = Target { panel, button }
  [Event.hover_started(target)] + click(target) + [Event.hover_ended(target)]
}

fn spots() -> List<Vec2> {
  List.filled_by(25, i => vec2(0.1, 0.05) + vec2(F64(i % 5 - 2), F64(i / 5 - 2)) * 0.097)
}

test "a popup that's laid flat on a turned panel is on top, unless it's over 0.05 mm behind" {
  (lift, top) = each((0.0, "popup"), (-0.000049, "popup"), (-0.000051, "wall"), (-0.001, "wall"))
  use = each(Use.all)
  var rig = Rig([wall().panel(), wall().popup(lift).panel()])
  for spot in spots() { expect rig.visit(wall(), spot, use) == visited(top) }
}

test "each side of a two-sided sign works, whichever was added first" {
  sides = [wall(), wall().reverse("back")]
  (side, use) = (sides[each(0, 1)], each(Use.all))
  var rig = Rig(each(sides, [sides[1], sides[0]]).map(board => board.panel()))
  for spot in spots() { expect rig.visit(side, spot, use) == visited(side.id) }
}

test "of any panels in one plane, the last one added that faces me is on top" (seed: u32) {
  var rng = random.new(seed), rig = Rig([]), fronts = List<Board>()
  plane = tile("plane", jitter(30.0, edit rng), jitter(pi, edit rng), 1.0)
  for id in ["a", "b", "c", "d", "e"] {
    center = plane.to_world(Vec3.of(spot_in(vec2(0.4, 0.4), edit rng), 0.0))
    angles = Vec3.of(plane.angles.xy(), between(-pi, pi, edit rng))
    board = tile(id, center, angles, between(0.2, 0.8, edit rng))
    is_front = rng.below(3) > 0
    rig.scene.put(if is_front { board.panel() } else { board.reverse(id).panel() })
    if is_front { fronts.push(board) }
  }

  for _ in 0..10 {
    spot = spot_in(vec2(0.6, 0.6), edit rng)
    position = plane.to_world(Vec3.of(spot, 0.0))
    top = fronts.last_where(board => board.covers(board.to_local(position).xy()))
    expected: List<Event> = if top is some(board) { visited(board.id) } else { [] }
    for use in Use.all { expect rig.visit(plane, spot, use) == expected }
  }
}

test "a popup that leans out of a panel's plane is only on top where it's in front" {
  var popup = wall().popup(0.0)
  popup.angles.y += 0.001
  (x, top) = each((0.09, "popup"), (0.11, "wall"))
  var rig = Rig([wall().panel(), popup.panel()])
  expect rig.visit(wall(), vec2(x, 0.05), each(Use.all)) == visited(top)
}
