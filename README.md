# thinair
Buttons in thin air. You supply panels in space and samples of a tracked hand. This package turns them into hovers, presses and scrolls: by poking when the hand is near, and by pointing and pinching when it's far. It also says how far each button has sunk, and where to draw the fingertip so that it stops at the surface. It reads no clock or device, and draws nothing.

Add it with `stet add PATH/TO/THIS/FOLDER ui/thinair`. Lengths are in meters, and space is right-handed.

```stet
import ui/thinair { Button, Hand, Panel, Pointer, Scene }
import vectors { vec2, vec3 }

fn main() {
  play = Button { id: "play", center: vec2(0.0, 0.0), size: vec2(0.06, 0.04) }
  var scene = Scene.new()
  scene.put(Panel { id: "menu", center: vec3(0.0, 1.3, -0.5), size: vec2(0.3, 0.2), buttons: [play] })

  // Keep one Pointer for each hand, and update it on every frame.
  var pointer = Pointer.new()
  for frame, z in [-0.45, -0.53, -0.45] {
    hand = Hand {
      index_tip: vec3(0.0, 1.3, z),
      thumb_tip: vec3(0.0, 1.25, z + 0.04),
      knuckle: vec3(0.0, 1.3, z + 0.08),
      shoulder: vec3(0.2, 1.4, 0.0),
      confidence: 0.9,
    }

    for event in pointer.update(frame * 20ms, hand, scene) {
      if event is :activated(target) { Console.print("{target.button}!") }
    }
  }
}
```
That prints `play!`. demo/main.stet is a longer program, which also scrolls, pinches and loses the hand.

## Using it
| Call | What it does |
|-|-|
| `scene.put(panel)` | Adds a panel, or replaces the one with its id, which is how you move or change it. A panel faces +z unless you set `facing` and `up`. Set `scrolling` to let it be dragged. |
| `scene.get(id)`, `scene.remove(id)` | Read a panel, and take it away. |
| `Pointer.new(settings)` | Starts following a hand. The settings are optional, and core/settings.stet explains each. |
| `pointer.update(now, hand, scene)` | Takes a sample and returns the events. Pass `none` if the tracker has no hand. |
| `pointer.view` | What to draw: `fingertip`, `ray`, `cursor`, `hovered`, `push`, `mode` and `tracking`. |
| `pointer.depth_of(panel, button)` | How far this hand has pushed a button in. With two hands, draw the larger. |
| `pointer.reset()` | Cancels what the hand is doing, and returns those events. Call it when the user teleports. |

| Event | What it means |
|-|-|
| `hover_started`, `hover_ended` | The fingertip or the ray is over a button, or has left it. |
| `pressed` | The button has reached the bottom of its travel, or a pinch has closed on it. |
| `activated` | The hand let go. **Act on this one.** |
| `canceled` | The press ended some other way, and the event says why. |
| `scroll_started`, `scrolled`, `scroll_ended` | The hand is dragging a panel's content. Add each movement to its buttons' centers, within your own limits. |

`put` and `new` fail on numbers that are out of range. `update` fails if time goes back, or if a confidence is below 0 or above 1. NOTES.md has the finer rules.

An update takes time in proportion to the number of panels: about 5 µs for 100 panels of 100 buttons each, on one desktop core.

## What's proved
These hold for every call of `update` that returns, with any hand, scene and settings.
- A hand only gets hold of a button on the second of two tracked samples in a row. Either the fingertip went from in front of that panel's plane to on or behind it, or open fingers closed into a pinch.
- A poke or a pinch never moves on to another button. It can only activate the one that it was pressing, and that ends it.
- Nothing is activated unless both this sample and the last were tracked, within the grace period of each other.
- Within the grace period, an untracked sample causes no events and keeps the press. The first update after the grace period cancels it.
- For each button, `pressed` events equal `activated` and `canceled` ones together, apart from a press that's still held. That goes for `reset` too.
- A sample is refused only for the two reasons above, and then changes nothing.

## What's only tested
The proofs say what can't happen. That a good poke or pinch does press and activate is tested, and so is all the geometry: which side of a panel a point is on, which button a crossing or a ray meets, and when a hand has let go. So are which samples count as tracked, telling pokes from scrolls, that a scroll activates nothing, scroll distances, hovers, the order of events, switching between near and far, undoing the aim shift, button depths and the held fingertip.

The tests use scripted hands, and random sessions that a referee checks against the rules. The default settings haven't been tried with a real headset.
