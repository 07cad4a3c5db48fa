// A pinch's ray drifts a little before the fingers open. Gaps here are in mm.

import thinair { Event, Target, Vec2 }
import vectors { vec2 }
import ./lists { Desk, ray }

const post = Target { panel: "feed", button: "post" }

// Moves the ray and the gap evenly, from one pose to another.
fn Desk.glide(edit self, from: (Vec2, F64), to: (Vec2, F64), samples: Int) {
  for step in 1..=samples {
    done = F64(step) / F64(samples)
    spot = from.0.mix(to.0, done)
    @show(ray(spot.x, spot.y, from.1 + (to.1 - from.1) * done))
  }
}

// Returns a feed that's been pinched at its center, and whose ray has then drifted and rested.
fn drifted(drift: Vec2) -> Desk {
  var desk = Desk.with_feed()
  for gap in List.filled(20, 60.0) + List.filled(20, 5.0) { desk.show(ray(0.0, 0.0, gap)) }
  desk.glide((Vec2.zero(), 5.0), (drift, 5.0), 10)
  desk.wait(200ms)
  desk
}

fn Desk.has_clicked(edit self) -> Bool {
  @drain() == [Event.pressed(post), :activated(post)] and @offset() == 0.0
}

test "a drift and an opening that are each a click are a click together" {
  (drift, turn, samples) =
    each((0.03, 0.1, 3), (0.03, 0.1, 5), (0.03, 0.1, 10), (0.03, 0.1, 15), (0.01, 0.16, 10))

  var desk = drifted(vec2(0.0, drift))
  desk.glide((vec2(0.0, drift), 5.0), (vec2(0.0, drift + turn), 35.0), samples)
  expect desk.has_clicked()
}

test "a longer drift or a wider turn still scrolls" {
  (drift, turn) = each((0.07, 0.1), (0.03, 0.3))
  var desk = drifted(vec2(0.0, drift))
  desk.glide((vec2(0.0, drift), 5.0), (vec2(0.0, drift + turn), 35.0), 10)
  expect desk.drain()[..2] == [Event.pressed(post), :canceled(post, :became_scroll)]
}
