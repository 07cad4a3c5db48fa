// A hand lands on content that's coasting.

import thinair { Button, Content, Event, Hand, Panel }
import vectors { vec2, vec3 }
import ./kit/checks { click }
import ./kit/hands { finger, hand_toward, ray }
import ./kit/panels { list, on_list, rows_of }
import ./lists { Desk }

// Where a flick has got to after 300 ms, and where it would end.
const caught = 0.414375
const uncaught = 0.659375

// Returns a list that was flicked 280 ms ago, so that the next tap lands at 300.
fn coasting() -> Desk {
  var desk = Desk()
  desk.flick()
  desk.wait(280ms)
  _ = desk.drain()
  desk
}

test "a tap stops the list and presses nothing, and the next one activates a row" {
  var desk = coasting()
  desk.tap(0.0, 0.0)
  expect desk.is_at(caught) and not desk.is_coasting() and desk.drain() == []
  desk.tap(0.0, 0.0)
  expect desk.is_at(caught) and desk.drain() == click(on_list("r12"))
}

test "a finger that catches presses nothing, however long or deep it goes on" {
  var desk = coasting()
  desk.show(finger(0.0, 0.0, 0.03))
  desk.show(finger(0.0, 0.0, each(-0.001, -0.02, -0.4)))
  expect desk.is_at(caught) and desk.pointers[0].view.push is none
  desk.wait(2s)
  for z in [-0.03, 0.03] { desk.show(finger(0.0, 0.0, z)) }
  expect desk.is_at(caught) and desk.drain() == []
}

test "a pinch catches too" {
  var desk = coasting()
  desk.scene.put(Panel { ..list(), center: vec3(0.0, 0.0, -2.0) })
  for gap in [0.06, 0.005, 0.06] { desk.show(ray(0.0, 0.0, gap)) }
  expect desk.is_at(caught) and not desk.is_coasting() and desk.drain() == []
  for gap in [0.06, 0.005, 0.06] { desk.show(ray(0.0, 0.0, gap)) }
  expect desk.drain() == click(on_list("r12"))
}

test "a hand that catches can drag" {
  var desk = coasting()
  desk.land(0.0, 0.0)
  desk.drag(-0.002, 25)
  desk.lift()
  expect desk.is_at(caught - 0.05) and desk.drain().first() == :scroll_started("list")
}

test "the header and ordinary buttons work as usual, and don't stop it" {
  var desk = coasting()
  floating = Button { id: "add", center: vec2(0.07, -0.1), size: vec2(0.04, 0.04) }
  desk.scene.put(Panel { ..list(), buttons: list().buttons + [floating] })
  (x, y, expected) = each(
    (-0.07, 0.12, click(on_list("back"))),
    (0.07, -0.1, click(on_list("add"))),
    (0.05, 0.12, List<Event>()),
  )

  desk.tap(x, y)
  desk.wait(1s)
  expect desk.is_at(uncaught) and desk.drain() == expected
}

test "two hands that catch it together both press nothing" {
  var desk = coasting()
  for z in [0.03, -0.02, 0.03] {
    desk.hands = [finger(-0.05, 0.0, z), finger(0.05, -0.04, z)]
    desk.frame()
  }

  expect desk.is_at(caught) and desk.drain(0) == [] and desk.drain(1) == []
}

test "so they do if the clock is read afresh for each, and the next tap activates a row" {
  var desk = coasting()
  desk.lag = each(0s, 1us, 1ms)
  for z in [0.03, -0.02, 0.03] {
    desk.hands = [finger(-0.05, 0.0, z), finger(0.05, -0.04, z)]
    desk.frame()
  }

  expect desk.is_at(caught) and desk.drain(0) == [] and desk.drain(1) == []
  desk.tap(0.05, -0.04, 1)
  expect desk.drain(1) == click(on_list("r13"))
}

test "a tap presses nothing if the list reaches its end while the finger goes in unseen" {
  var desk = Desk(1.5)
  desk.flick()
  desk.wait(50ms)
  _ = desk.drain()
  for z in [0.03, 0.001] { desk.show(finger(0.0, 0.0, z)) }
  for _ in 0..4 { desk.show(none) }
  for z in [-0.019, 0.03] { desk.show(finger(0.0, 0.0, z)) }
  expect desk.offset() == 1.76 and desk.drain() == []
}

test "a hand that was already resting there only stops it by dragging" {
  var desk = Desk()
  desk.land(0.05, 0.0, 1)
  desk.flick()
  desk.wait(300ms)
  expect desk.is_at(caught) and desk.is_coasting()
  desk.drag(0.02, 1, 1)
  desk.lift(1)
  expect desk.is_at(caught + 0.00695 + 0.02) and not desk.is_coasting()
}

test "a tap activates a row if the list had stopped by the sample before it lands" {
  var desk = coasting()
  (wait, expected) =
    each((690ms, List<Event>()), (700ms, List<Event>()), (710ms, click(on_list("r18"))))
  desk.wait(wait)
  desk.tap(0.0, 0.0)
  expect desk.drain() == expected
}

type Stop = runs_out | limit | caught | set | turned_off | shrunk | replaced

// Has the first hand flick the list in frame 2, and has that stop by frame 6.
fn Desk.flick_and_stop(edit self, stop: Stop, frame: Int) {
  if frame == 2 { @hands[0] = finger(0.0, 0.04, 0.006) }
  if frame != 6 { return }
  match stop {
    :runs_out | :limit => {}
    :caught => @hands[0] = finger(0.0, 0.04, -0.01)
    :set => @scene.set_offset("list", vec2(0.0, @offset()))
    :turned_off => @scene.put(Panel { ..list(), scrolling: :off })
    :shrunk => @scene.put_content("list", rows_of(8))
    :replaced => {
      _ = @scene.remove_content("list")
      @scene.put_content("list", rows_of())
    }
  }
}

fn poke_or_pinch(is_poke: Bool, x: F64, y: F64, is_down: Bool) -> Hand {
  if is_poke {
    return finger(x, y, if is_down { -0.02 } else { 0.03 })
  }

  hand_toward(vec3(0.0, 0.0, 1.0), vec3(x, y, -0.5), if is_down { 0.005 } else { 0.06 })
}

test "a hand catches just if the list has coasted since it was last seen, whatever stopped it" {
  (stop, is_poke, is_on_row) = (each(Stop.all), each(true, false), each(true, false))
  (landing, unseen) = (each(5..=11), each(0, 1, 4))
  content = Content { ..rows_of(), coast_time: if stop is :runs_out { 20ms } else { 1s } }
  var desk = Desk(if stop is :limit { 1.58 } else { 0.0 }, list(), content), has_coasted = false
  desk.lag = each(0s, 1us)
  desk.wind_up()
  (x, y) = if is_on_row { (0.05, 0.003) } else { (-0.07, 0.12) }
  for frame in 0..=landing {
    is_seen = not (landing - unseen <= frame < landing)
    desk.hands[1] = if is_seen { poke_or_pinch(is_poke, x, y, frame == landing) } else { none }
    desk.flick_and_stop(stop, frame)
    desk.frame()
    if is_seen and frame < landing { has_coasted = false }
    if desk.is_coasting() { has_coasted = true }
  }

  desk.show(poke_or_pinch(is_poke, x, y, false), 1)
  row = "r{((0.09 + desk.offset() - y) / 0.04).floor()}"
  expect desk.drain(1)
    == if not is_on_row {
      click(on_list("back"))
    } else if has_coasted {
      []
    } else {
      click(on_list(row))
    }
}
