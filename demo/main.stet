// A music player floats within reach, and a lamp's switch floats across the room. A scripted hand
// stands in for a headset's, and each event is printed with its time.

import thinair { Button, Event, Hand, Panel, Pointer, Scene, Vec3 }
import vectors { vec2, vec3 }

const frame_time = 10ms
const shoulder = vec3(0.2, 1.4, 0.0)
const open = 0.06
const shut = 0.005

type App { scene: Scene, pointer: Pointer, now: Duration = 0s, hand: Hand }

fn main() {
  var scene = Scene.new()
  scene.put(songs())
  scene.put(lamp())
  var app = App { scene, pointer: Pointer.new(), hand: reaching(0.0, 1.3, -0.42) }

  Console.print("Poke a song, at a slant:")
  app.move_hand(reaching(0.0, 1.29, -0.52), 200ms)
  app.print_push("songs", "Clair de Lune")
  app.move_hand(reaching(0.0, 1.3, -0.45), 200ms)

  Console.print("Drag the list up:")
  app.move_hand(reaching(0.0, 1.3, -0.51), 100ms)
  app.move_hand(reaching(0.0, 1.36, -0.51), 40ms)
  app.move_hand(reaching(0.0, 1.36, -0.45), 100ms)

  Console.print("Press again, and lose the hand:")
  app.move_hand(reaching(0.0, 1.36, -0.52), 100ms)
  for _ in 0..30 { app.frame(none) }

  Console.print("Pinch the lamp's switch. Closing the fingers drags the ray 15 cm below it:")
  app.hand = pointing(1.2, 1.6, open)
  app.move_hand(app.hand, 200ms)
  app.move_hand(pointing(1.2, 1.45, shut), 150ms)
  app.move_hand(pointing(1.2, 1.6, open), 150ms)
}

fn songs() -> Panel {
  var buttons = List<Button>()
  for row, id in ["Gymnopédie", "Clair de Lune", "Arabesque"] {
    buttons.push(Button { id, center: vec2(0.0, 0.05 - 0.05 * F64(row)), size: vec2(0.18, 0.045) })
  }

  Panel {
    id: "songs",
    center: vec3(0.0, 1.3, -0.5),
    size: vec2(0.2, 0.2),
    buttons,
    scrolling: :vertical,
  }
}

fn lamp() -> Panel {
  switch = Button { id: "Lamp", center: vec2(0.0, 0.0), size: vec2(0.12, 0.12) }
  Panel { id: "wall", center: vec3(1.2, 1.6, -2.0), size: vec2(0.4, 0.4), buttons: [switch] }
}

// This is what a real app does on each frame, with the hand that its tracker reports.
fn App.frame(edit self, hand: Hand?) {
  @now += frame_time
  for event in @pointer.update(@now, hand, @scene) {
    Console.print("{@now.ms().text().pad_start(6)} ms  {describe(event)}")
    if event is :scrolled(id, movement) and @scene.get(id) is some(panel) {
      buttons = panel.buttons.map(button => Button { ..button, center: button.center + movement })
      @scene.put(Panel { ..panel, buttons })
    }
  }
}

fn describe(event: Event) -> Text {
  match event {
    :hover_started(target) => "over {target.button}"
    :hover_ended(target) => "off {target.button}"
    :pressed(target) => "pressed {target.button}"
    :activated(target) => "ACTIVATED {target.button}"
    :canceled(target, reason) => "canceled {target.button} ({reason.name})"
    :scroll_started(panel) => "began to scroll {panel}"
    :scrolled(panel, movement) => "scrolled {panel} by {millimeters(movement.y)}"
    :scroll_ended(panel) => "finished scrolling {panel}"
  }
}

// A real app would draw these.
fn App.print_push(self, panel: Str, button: Str) {
  drawn = @pointer.view.fingertip else return
  sunk = millimeters(@pointer.depth_of(panel, button))
  held = millimeters((drawn - @hand.index_tip).length())
  Console.print("           the button has sunk {sunk}, and the fingertip is held back {held}")
}

fn millimeters(meters: F64) -> Text { "{(meters * 1000.0).to_fixed(0)} mm" }

// The rest is the scripted hand.

fn App.move_hand(edit self, to: Hand, time: Duration) {
  from = @hand
  frames = time / frame_time
  for frame in 1..=frames {
    done = F64(frame) / F64(frames)
    @frame(Hand {
      ..to,
      index_tip: from.index_tip.mix(to.index_tip, done),
      thumb_tip: from.thumb_tip.mix(to.thumb_tip, done),
      knuckle: from.knuckle.mix(to.knuckle, done),
    })
  }

  @hand = to
}

// An open hand with its fingertip at a point.
fn reaching(x: F64, y: F64, z: F64) -> Hand { hand_with_knuckle(vec3(x, y, z + 0.08), open) }

// A hand that points at a spot on the far wall.
fn pointing(x: F64, y: F64, gap: F64) -> Hand {
  hand_with_knuckle(shoulder.mix(vec3(x, y, -2.0), 0.2), gap)
}

fn hand_with_knuckle(knuckle: Vec3, gap: F64) -> Hand {
  index_tip = knuckle - vec3(0.0, 0.0, 0.08)
  Hand { index_tip, thumb_tip: index_tip - vec3(0.0, gap, 0.0), knuckle, shoulder, confidence: 0.9 }
}
