// A hand lands on content that's coasting.

import thinair { Button, Content, Event, Hand, Panel }
import vectors { vec2, vec3 }
import ./kit/checks { click }
import ./kit/hands { finger, hand_toward, ray }
import ./kit/panels { list, on_list, rows_of }
import ./kit/rig { Rig, dragging_feed }

// Where a flick has got to after 300 ms, and where it would end.
const caught = 0.414375
const uncaught = 0.659375

// Returns a list that was flicked 280 ms ago, so that the next tap lands at 300.
fn coasting() -> Rig {
  var rig = Rig.with_list()
  rig.flick()
  rig.wait(280ms)
  _ = rig.drain()
  rig
}

test "a tap stops a coasting list and presses nothing, and the next one activates a row" {
  var rig = coasting()
  rig.tap(0.0, 0.0)
  expect rig.is_at(caught) and not rig.is_coasting() and rig.drain() == []
  rig.tap(0.0, 0.0)
  expect rig.is_at(caught) and rig.drain() == click(on_list("r12"))
}

test "a finger that catches presses nothing, however long or deep it goes on" {
  var rig = coasting()
  rig.show(finger(0.0, 0.0, 0.03))
  rig.show(finger(0.0, 0.0, each(-0.001, -0.02, -0.4)))
  expect rig.is_at(caught) and rig.view().push is none
  rig.wait(2s)
  for z in [-0.03, 0.03] { rig.show(finger(0.0, 0.0, z)) }
  expect rig.is_at(caught) and rig.drain() == []
}

test "a pinch stops a coasting list and presses nothing, and the next one activates a row" {
  var rig = coasting()
  rig.scene.put(Panel { ..list(), center: vec3(0.0, 0.0, -2.0) })
  rig.point(0.0, 0.0, [0.06, 0.005, 0.06])
  expect rig.is_at(caught) and not rig.is_coasting() and rig.drain() == []
  rig.point(0.0, 0.0, [0.06, 0.005, 0.06])
  expect rig.drain() == click(on_list("r12"))
}

test "a hand that catches can drag" {
  var rig = coasting()
  rig.land(0.0, 0.0)
  rig.drag(-0.002, 25)
  rig.lift()
  expect rig.is_at(caught - 0.05) and rig.drain().first() == :scroll_started("list")
}

test "a coasting list's header and ordinary buttons work as usual, and don't stop it" {
  var rig = coasting()
  floating = Button { id: "add", center: vec2(0.07, -0.1), size: vec2(0.04, 0.04) }
  rig.scene.put(Panel { ..list(), buttons: list().buttons + [floating] })
  (x, y, expected) = each(
    (-0.07, 0.12, click(on_list("back"))),
    (0.07, -0.1, click(on_list("add"))),
    (0.05, 0.12, List<Event>()),
  )

  rig.tap(x, y)
  rig.wait(1s)
  expect rig.is_at(uncaught) and rig.drain() == expected
}

test "two hands that catch a list together both press nothing" {
  var rig = coasting()
  for z in [0.03, -0.02, 0.03] {
    rig.hands = [finger(-0.05, 0.0, z), finger(0.05, -0.04, z)]
    rig.frame()
  }

  expect rig.is_at(caught) and rig.drain(0) == [] and rig.drain(1) == []
}

test "two hands that catch a list at slightly different times press nothing until the next tap" {
  var rig = coasting()
  rig.lag = each(0s, 1us, 1ms)
  for z in [0.03, -0.02, 0.03] {
    rig.hands = [finger(-0.05, 0.0, z), finger(0.05, -0.04, z)]
    rig.frame()
  }

  expect rig.is_at(caught) and rig.drain(0) == [] and rig.drain(1) == []
  rig.tap(0.05, -0.04, 1)
  expect rig.drain(1) == click(on_list("r13"))
}

test "a tap presses nothing if the list reaches its end while the finger goes in unseen" {
  var rig = Rig.with_list(1.5)
  rig.flick()
  rig.wait(50ms)
  _ = rig.drain()
  for z in [0.03, 0.001] { rig.show(finger(0.0, 0.0, z)) }
  for _ in 0..4 { rig.show(none) }
  for z in [-0.019, 0.03] { rig.show(finger(0.0, 0.0, z)) }
  expect rig.offset() == 1.76 and rig.drain() == []
}

test "a hand that was already resting on a list only stops its coasting by dragging" {
  var rig = Rig.with_list()
  rig.land(0.05, 0.0, 1)
  rig.flick()
  rig.wait(300ms)
  expect rig.is_at(caught) and rig.is_coasting()
  rig.drag(0.02, 1, 1)
  rig.lift(1)
  expect rig.is_at(caught + 0.00695 + 0.02) and not rig.is_coasting()
}

test "a tap activates a row if the list had stopped by the sample before it lands" {
  var rig = coasting()
  (wait, expected) =
    each((690ms, List<Event>()), (700ms, List<Event>()), (710ms, click(on_list("r18"))))
  rig.wait(wait)
  rig.tap(0.0, 0.0)
  expect rig.drain() == expected
}

type Stop = runs_out | limit | caught | set | turned_off | shrunk | replaced

// Has the first hand flick the list in frame 2, and has that stop by frame 6.
fn Rig.flick_and_stop(edit self, stop: Stop, frame: Int) {
  if frame == 2 { @hands[0] = finger(0.0, 0.04, 0.006) }
  if frame != 6 { return }
  match stop {
    :runs_out | :limit => {}
    :caught => @hands[0] = finger(0.0, 0.04, -0.01)
    :set => @scene.set_offset("list", vec2(0.0, @offset()))
    :turned_off => @scene.put(Panel { ..list(), scrolling: :off })
    :shrunk => @scene.put_content("list", rows_of(8))
    :replaced => {
      _ = @scene.remove_content("list")
      @scene.put_content("list", rows_of())
    }
  }
}

fn poke_or_pinch(is_poke: Bool, x: F64, y: F64, is_down: Bool) -> Hand {
  if is_poke {
    return finger(x, y, if is_down { -0.02 } else { 0.03 })
  }

  hand_toward(vec3(0.0, 0.0, 1.0), vec3(x, y, -0.5), if is_down { 0.005 } else { 0.06 })
}

test "a hand catches just if the list has coasted since it was last seen, whatever stopped it" {
  (stop, is_poke, is_on_row) = (each(Stop.all), each(true, false), each(true, false))
  (landing, unseen) = (each(5..=11), each(0, 1, 4))
  content = Content { ..rows_of(), coast_time: if stop is :runs_out { 20ms } else { 1s } }
  var rig = Rig.with_list(if stop is :limit { 1.58 } else { 0.0 }, list(), content)
  var has_coasted = false
  rig.lag = each(0s, 1us)
  rig.wind_up()
  (x, y) = if is_on_row { (0.05, 0.003) } else { (-0.07, 0.12) }
  for frame in 0..=landing {
    is_seen = not (landing - unseen <= frame < landing)
    rig.hands[1] = if is_seen { poke_or_pinch(is_poke, x, y, frame == landing) } else { none }
    rig.flick_and_stop(stop, frame)
    rig.frame()
    if is_seen and frame < landing { has_coasted = false }
    if rig.is_coasting() { has_coasted = true }
  }

  rig.show(poke_or_pinch(is_poke, x, y, false), 1)
  row = "r{((0.09 + rig.offset() - y) / 0.04).floor()}"
  expect rig.drain(1)
    == if not is_on_row {
      click(on_list("back"))
    } else if has_coasted {
      []
    } else {
      click(on_list(row))
    }
}

test "a tap that comes out at 45 degrees stops a coasting list for good" {
  var rig = Rig.with_list()
  rig.flick()
  rig.wait(200ms)
  _ = rig.drain()
  rig.hooked_tap(15, 3)
  rig.wait(1s)
  expect rig.is_at(0.42, 0.015) and rig.drain() == []
}

test "two hands that pinch a coasting feed a microsecond apart both press nothing" {
  var rig = dragging_feed()
  rig.sweep(0.1, 0.01, [0.015, 0.025, 0.035])
  expect rig.is_coasting()
  _ = rig.drain()
  rig.lag = 1us
  for gap in List.filled(30, 0.06) + [0.005, 0.005, 0.06] {
    rig.hands = [ray(0.0, 0.2, gap), ray(0.0, -0.2, gap)]
    rig.frame()
  }

  expect rig.is_at(0.66, 0.015) and not rig.is_coasting()
  expect rig.drain(0) == [] and rig.drain(1) == []
}
