// A music player floats within reach, and a lamp's switch floats across the room. A scripted hand
// stands in for a headset's, and each event is printed with its time.

import thinair { Button, Content, Event, Hand, Panel, Pointer, Scene, Vec3, Window }
import vectors { vec2, vec3 }

const frame_time = 10ms
const shoulder = vec3(0.2, 1.4, 0.0)
const open = 0.06
const shut = 0.005

type App { scene: Scene, pointer: Pointer, now: Duration = 0s, hand: Hand }

fn main() {
  var scene = Scene.new()
  scene.put(player())
  scene.put_content("songs", songs())
  scene.put(lamp())
  var app = App { scene, pointer: Pointer.new(), hand: reaching(0.0, 1.3, -0.42) }

  Console.print("Poke a song, at a slant:")
  app.move_hand(reaching(0.0, 1.29, -0.52), 200ms)
  app.print_push("songs", "Clair de Lune")
  app.move_hand(reaching(0.0, 1.3, -0.45), 200ms)

  Console.print("Drag the list up:")
  app.move_hand(reaching(0.0, 1.3, -0.51), 100ms)
  app.move_hand(reaching(0.0, 1.36, -0.51), 40ms)
  app.move_hand(app.hand, 100ms)
  app.move_hand(reaching(0.0, 1.36, -0.45), 100ms)
  app.print_offset("songs")

  Console.print("Press again, and lose the hand:")
  app.move_hand(reaching(0.0, 1.36, -0.52), 100ms)
  for _ in 0..30 { app.frame(none) }

  Console.print("Pinch the lamp's switch. Closing the fingers drags the ray 15 cm below it:")
  app.hand = pointing(1.2, 1.6, open)
  app.move_hand(app.hand, 200ms)
  app.move_hand(pointing(1.2, 1.45, shut), 150ms)
  app.move_hand(pointing(1.2, 1.6, open), 150ms)

  Console.print("Flick the list, and let it coast:")
  app.move_hand(reaching(0.0, 1.2, -0.45), 10ms)
  app.move_hand(reaching(0.0, 1.2, -0.505), 50ms)
  app.move_hand(reaching(0.0, 1.28, -0.505), 80ms)
  app.move_hand(reaching(0.0, 1.31, -0.48), 30ms)
  app.move_hand(app.hand, 300ms)
  app.print_offset("songs")

  for heading in ["Catch it:", "Poke a song again:"] {
    Console.print(heading)
    app.move_hand(reaching(0.0, 1.29, -0.52), 50ms)
    app.move_hand(reaching(0.0, 1.29, -0.48), 50ms)
    app.print_offset("songs")
  }
}

fn player() -> Panel {
  shuffle = Button { id: "Shuffle", center: vec2(0.0, 0.125), size: vec2(0.08, 0.04) }
  Panel {
    id: "songs",
    center: vec3(0.0, 1.3, -0.5),
    size: vec2(0.2, 0.3),
    buttons: [shuffle],
    scrolling: :vertical,
  }
}

// The songs slide under the player's header.
fn songs() -> Content {
  var titles: List<Text> = ["Gymnopédie", "Clair de Lune", "Arabesque"]
  for number in 1..=24 { titles.push("Prelude {number}") }
  var buttons = List<Button>()
  for row, id in titles {
    buttons.push(Button { id, center: vec2(0.0, 0.05 - 0.05 * F64(row)), size: vec2(0.18, 0.045) })
  }

  window = Window { center: vec2(0.0, -0.035), size: vec2(0.2, 0.22) }
  Content { window, size: vec2(0.2, 0.05 * F64(titles.size)), buttons }
}

fn lamp() -> Panel {
  switch = Button { id: "Lamp", center: vec2(0.0, 0.0), size: vec2(0.12, 0.12) }
  Panel { id: "wall", center: vec3(1.2, 1.6, -2.0), size: vec2(0.4, 0.4), buttons: [switch] }
}

// This is what a real app does on each frame, with the hand that its tracker reports.
fn App.frame(edit self, hand: Hand?) {
  @now += frame_time
  for event in @pointer.update_and_scroll(@now, hand, edit @scene) {
    Console.print("{@now.ms().text().pad_start(6)} ms  {describe(event)}")
  }
}

fn describe(event: Event) -> Text {
  match event {
    :hover_started(target) => "over {target.button}"
    :hover_ended(target) => "off {target.button}"
    :pressed(target) => "pressed {target.button}"
    :activated(target) => "ACTIVATED {target.button}"
    :canceled(target, reason) => "canceled {target.button} ({reason.name})"
    :scroll_started(panel) => "began to scroll {panel}"
    :scrolled(panel, movement) => "scrolled {panel} by {millimeters(movement.y)}"
    :scroll_ended(panel) => "finished scrolling {panel}"
  }
}

// A real app would draw these.
fn App.print_push(self, panel: Str, button: Str) {
  drawn = @pointer.view.fingertip else return
  sunk = millimeters(@pointer.depth_of(panel, button))
  held = millimeters((drawn - @hand.index_tip).length())
  Console.print("           the button has sunk {sunk}, and the fingertip is held back {held}")
}

fn App.print_offset(self, panel: Str) {
  offset = @scene.offset_of(panel) else return
  state = if @scene.is_coasting(panel) { "coasting" } else { "still" }
  Console.print("           the list is {state}, at {millimeters(offset.y)}")
}

fn millimeters(meters: F64) -> Text { "{(meters * 1000.0).to_fixed(0)} mm" }

// The rest is the scripted hand.

fn App.move_hand(edit self, to: Hand, time: Duration) {
  from = @hand
  frames = time / frame_time
  for frame in 1..=frames {
    done = F64(frame) / F64(frames)
    @frame(Hand {
      ..to,
      index_tip: from.index_tip.mix(to.index_tip, done),
      thumb_tip: from.thumb_tip.mix(to.thumb_tip, done),
      knuckle: from.knuckle.mix(to.knuckle, done),
    })
  }

  @hand = to
}

// An open hand with its fingertip at a point.
fn reaching(x: F64, y: F64, z: F64) -> Hand { hand_with_knuckle(vec3(x, y, z + 0.08), open) }

// A hand that points at a spot on the far wall.
fn pointing(x: F64, y: F64, gap: F64) -> Hand {
  hand_with_knuckle(shoulder.mix(vec3(x, y, -2.0), 0.2), gap)
}

fn hand_with_knuckle(knuckle: Vec3, gap: F64) -> Hand {
  index_tip = knuckle - vec3(0.0, 0.0, 0.08)
  Hand { index_tip, thumb_tip: index_tip - vec3(0.0, gap, 0.0), knuckle, shoulder, confidence: 0.9 }
}
