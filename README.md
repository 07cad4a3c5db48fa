# thinair
Buttons in thin air. You supply panels in space and samples of a tracked hand. This package turns them into hovers, presses and scrolls: by poking when the hand is near, and by pointing and pinching when it's far. It also says how far each button has sunk, and where to draw the fingertip so that it stops at the surface. It reads no clock or device, and draws nothing.

Add it with `stet add PATH/TO/THIS/FOLDER ui/thinair`. Lengths are in meters, and space is right-handed.

```stet
import ui/thinair { Button, Hand, Panel, Pointer, Scene }
import vectors { vec2, vec3 }

fn main() {
  play = Button { id: "play", center: vec2(0.0, 0.0), size: vec2(0.06, 0.04) }
  var scene = Scene.new()
  scene.put(Panel { id: "menu", center: vec3(0.0, 1.3, -0.5), size: vec2(0.3, 0.2), buttons: [play] })

  // Keep one Pointer for each hand, and update it on every frame.
  var pointer = Pointer.new()
  for frame, z in [-0.45, -0.53, -0.45] {
    hand = Hand {
      index_tip: vec3(0.0, 1.3, z),
      thumb_tip: vec3(0.0, 1.25, z + 0.04),
      knuckle: vec3(0.0, 1.3, z + 0.08),
      shoulder: vec3(0.2, 1.4, 0.0),
      confidence: 0.9,
    }

    for event in pointer.update(frame * 20ms, hand, scene) {
      if event is :activated(target) { Console.print("{target.button}!") }
    }
  }
}
```
That prints `play!`. demo/main.stet is a longer program, which also flicks and catches a list, pinches and loses the hand.

## Lists
Give a panel content, and the package scrolls it behind a window, lets it coast, and stops it when a hand lands on it. Call `update_and_scroll` in place of `update`, for every pointer on every frame, with or without a hand, and with one clock.

```stet
import ui/thinair { Button, Content, Hand, Panel, Pointer, Scene, Window }
import vectors { vec2, vec3 }

fn main() {
  back = Button { id: "back", center: vec2(-0.07, 0.12), size: vec2(0.04, 0.04) }
  (center, size) = (vec3(0.0, 0.0, -0.5), vec2(0.2, 0.3))
  var scene = Scene.new()
  scene.put(Panel { id: "list", center, size, buttons: [back], scrolling: :vertical })

  // The rows are given where they are on the panel at an offset of zero.
  rows = List.filled_by(50, k => {
    Button { id: "row {k}", center: vec2(0.0, 0.07 - 0.04 * F64(k)), size: vec2(0.2, 0.04) }
  })

  window = Window { center: vec2(0.0, -0.03), size: vec2(0.2, 0.24) }
  scene.put_content("list", Content { window, size: vec2(0.2, 2.0), buttons: rows })

  // A finger flicks the list up, and is gone.
  var pointer = Pointer.new()
  for frame in 0..150 {
    tip = vec3(0.0, -0.13 + 0.01 * F64(frame), if 1 <= frame <= 16 { -0.51 } else { -0.494 })
    hand = Hand {
      index_tip: tip,
      thumb_tip: tip + vec3(0.0, -0.05, 0.04),
      knuckle: tip + vec3(0.0, 0.0, 0.08),
      shoulder: vec3(0.0, 0.0, 0.0),
      confidence: if frame <= 17 { 0.9 } else { 0.0 },
    }

    for event in pointer.update_and_scroll(frame * 10ms, hand, edit scene) {
      if event is :activated(target) { Console.print("{target.button}!") }
    }
  }

  // Draw each row at its center plus this, cut off at the window's edge.
  if scene.offset_of("list") is some(offset) { Console.print(offset.y.to_fixed(2)) }
}
```
That prints `0.66`: 16 cm of dragging, and 50 of coasting. At an offset of zero, the content's top left corner is at the window's. So y runs from 0 up to the content's extra height, and x from 0 down to minus its extra width. The panel's ordinary buttons stay put, and lie on top. A flick slows to a stop in the content's `coast_time`, which is 1 s unless you set it, and `0s` means no coasting.

## Near misses
Give a panel a margin, and a spot that's on no button counts as on the nearest one within that distance. That goes for hovers, pokes and pinches, and for ordinary and content buttons.

```stet
import ui/thinair { Button, Panel, Scene }
import vectors { vec2, vec3 }

fn main() {
  keys = List.filled_by(10, k => {
    Button { id: "{k}", center: vec2(0.025 * (F64(k) - 4.5), 0.0), size: vec2(0.02, 0.02) }
  })

  var scene = Scene.new()
  scene.put(Panel { id: "keys", center: vec3(0.0, 1.1, -0.4), size: vec2(0.3, 0.1), buttons: keys })
  scene.set_margin("keys", 0.004)
  if scene.margin_of("keys") is some(margin) { Console.print("{margin}") }
}
```
That prints `0.004`. The distance is a straight line, so on a grid of keys 5 mm apart it takes 3.6 mm to cover the spots where four corners meet. A spot that's on a button never goes to its neighbor, so a wider margin is safe there too. A slide may stray from its button by that much more, and drags start as they did.

The button hovers, sinks and is activated as usual. The cursor stays at the real spot, and the fingertip rests on the panel there. A margin doesn't reach from past the panel's edge, into a window from outside it, or under another panel.

## Using it
| Call | What it does |
|-|-|
| `scene.put(panel)` | Adds a panel, or replaces the one with its id, which is how you move or change it. A panel faces +z unless you set `facing` and `up`. Set `scrolling` to let it be dragged. |
| `scene.get(id)`, `scene.remove(id)` | Read a panel, and take it away. |
| `scene.put_content(id, content)` | Gives a panel content, or replaces it. The offset and any coasting are kept, within the new limits. Putting the panel again keeps them too. |
| `scene.content_of(id)`, `scene.remove_content(id)` | Read a panel's content, and take it away. |
| `scene.offset_of(id)`, `scene.is_coasting(id)` | Say how far the content has scrolled, and whether it's coasting. |
| `scene.set_offset(id, offset)` | Moves the content, within its limits, and stops any coasting. |
| `scene.set_margin(id, meters)`, `scene.margin_of(id)` | Set and read how far a hand can miss a panel's buttons. It starts at zero, and lasts until the panel is removed. |
| `Pointer.new(settings)` | Starts following a hand. The settings are optional, and core/settings.stet explains each. |
| `pointer.update(now, hand, scene)` | Takes a sample and returns the events. Pass `none` if the tracker has no hand. |
| `pointer.update_and_scroll(now, hand, edit scene)` | The same, and it also drags, coasts and catches content, which `update` never moves. |
| `pointer.view` | What to draw: `fingertip`, `ray`, `cursor`, `hovered`, `push`, `mode` and `tracking`. |
| `pointer.depth_of(panel, button)` | How far this hand has pushed a button in. With two hands, draw the larger. |
| `pointer.reset()` | Cancels what the hand is doing, and returns those events. Call it when the user teleports. |

| Event | What it means |
|-|-|
| `hover_started`, `hover_ended` | The fingertip or the ray is over a button or within the margin of one, or has left it. |
| `pressed` | The button has reached the bottom of its travel, or a pinch has closed on it. |
| `activated` | The hand let go. **Act on this one.** |
| `canceled` | The press ended some other way, and the event says why. |
| `scroll_started`, `scrolled`, `scroll_ended` | The hand is dragging a panel. If that has content, its offset follows. Otherwise add each movement to its buttons' centers, within your own limits. Coasting sends no events. |

`put`, `put_content` and `new` fail on numbers that are out of range, and `set_offset` on ones that aren't finite. `set_margin` fails on one that's below zero or isn't finite, or if there's no such panel. No two of a panel's buttons can share an id, counting its content's. Both updates fail if time goes back, or if a confidence is below 0 or above 1. Give it a clock that keeps running while your app is paused, since the grace period and a pinch's aim are both timed by it. NOTES.md has the finer rules.

**Panels in one plane.** Two panels are in one plane if all of one is within 0.05 mm of the other's plane. Where they overlap, a front beats a back, and then the one added later wins. That goes for hovers, pokes and pinches, so you can lay a popup flat on a panel, or make a two-sided sign.

**A wobbling pinch.** Fingers that part during a drag may be wobbling or letting go, so the content waits for them. It catches up once they've stopped parting, and have either come back or moved the ray by more than their parting excuses. If they open instead, it stays put. So a gap that goes back and forth within a band of 8 mm loses no distance. With the default settings, the limits are these:
- The content lags for as long as the gap keeps widening, and for 100 ms or so more if it stays wide.
- Fingers that stop more than about 8.5 mm wider have loosened, and the movement that this excuses is never scrolled. Before the scroll has started, that's measured from their tightest.
- A release can scroll until the gap has widened by 2 mm, and all along if it widens by less than that in 100 ms.

An update takes time in proportion to the number of panels: about 7 µs for 100 panels of 100 buttons each, on one desktop core. The sample in which a poke lands takes another pass over the panels for each one that it crosses. It also searches the buttons of the panel that the hand is over or pointing at, which takes about 45 µs for a list of 10,000 rows. Over a gap on a panel with a margin, that takes about six times as long.

## What's proved
These hold for every call of `update` that returns, with any hand, scene and settings. The numbers are the rules in NOTES.md. The claims are on `update` in core/pointer.stet, and their terms are in core/rules.stet. `update_and_scroll` is proved to give the events and the view that `update` does, once the content has coasted up to that time, so they hold for it too.

**What can't happen**
- (1, 2) A hand only gets hold of a button on the second of two tracked samples that came in a row or within `max_dropout`, and within the grace period. For a poke, the straight step between them went in through that panel's front, before that of any other that it was approaching, unless that one was under another in its plane, and the button is the one that the spot counts as on. The first sample didn't have the shoulder behind that panel and the finger pointing out through its front. For a pinch, a far hand's open fingers closed, the panel is the first that its corrected ray meets or is in one plane with that, it faces the hand, and the button is the one that the spot counts as on. After a near miss, no other panel hides that button's nearest part from the finger, or blocks a ray to it.
- (10) A spot that's on a button counts as on the one on top there, whatever the margin. One that's on none counts as on nothing if the margin is zero or it's past the panel's edge. Otherwise it counts as on a button just if there's one within the margin, and no other is nearer by more than a nanometer. Content buttons only count from inside the window.
- (6) A corrected pinch only takes the button that was recorded for the sample from which the fingers set off.
- (2) A poke or a pinch never moves on to another button. It can only activate the one that it was pressing, and that ends it. A poke only presses at the bottom of the button's own travel, where no other panel hides it, and only activates once the fingertip is clear in front. A pinch only activates once the fingers are open.
- (3) Nothing is activated unless both this sample and the last were tracked, within the grace period of each other. Within the grace period, an untracked sample causes no events and keeps the press. The first update after the grace period cancels it.
- A press isn't activated once any update's scene has lacked its button, or had its panel jump, whether or not the hand was tracked then. For a poke, a jump is measured at the spot that the fingertip was last seen over, too.
- (8) A hand only gets hold of a content button inside the window, off the ordinary buttons, and while the content isn't coasting. It isn't activated once an update has found that the offset changed, even if it changed back, or that the content was removed or put back.
- (4) Once a poke or a pinch has reported any scrolling, it activates nothing, in that update or later.
- (5) For each button, `pressed` events equal `activated` and `canceled` ones together, apart from a press that's still held. Scrolls start and end in pairs in the same way. That goes for `reset` too.
- (7) After a tracked sample, only the hand's own button is sunk, and by no more than its travel in that scene. While a poke lasts and its panel hasn't gone or jumped, the fingertip is drawn no deeper than the panel's face, or than the bottom of the button if it's over the one that it's pushing. During a brief loss the view stays as it was, even if the scene changes.
- A pointer remembers at most 4,000 samples of its aim.
- A sample is refused only for the two reasons above, and then changes nothing.

**What does happen**
- A free, tracked fingertip that has been clear in front of a button and goes in through a spot that counts as on it takes that button, and presses it on reaching the bottom. A far hand's pinch presses the button that its corrected ray is on, if that's the recorded one. Both hold across a dropout too. This leaves out a hand that reaches from behind, a poke at a hidden spot, a near miss of a button that's hidden or blocked, a catch, ties between panels, a ray that meets two in one plane, a poke that slides or goes right through, and a pinch whose real ray no longer meets the front of the panel's plane.
- While the button stays and isn't hidden before it's pressed, its panel doesn't jump, its content stands still and the hand doesn't slide or go right through, the press is kept, and letting go in view activates it.
- Those two are about one sample at a time. core/wholes.stet joins them up for a new pointer and a poke of three samples: in front, at the bottom, and out again. Longer pokes and whole pinches are only tested.

**Scenes and settings**
- `put` accepts exactly the panels whose numbers are in range, whose directions settle which way they're turned, and whose buttons have ids distinct from each other's and from its content's. It stores that panel, or else changes nothing. It keeps all content, offsets and margins, and a new panel's margin is zero. `put` and `remove` leave the other panels alone, and in order.
- `put_content` accepts exactly the content whose panel is there, whose numbers are in range, and whose ids are distinct in the same way. It stores that and brings the offset within the new limits, or else changes nothing. `set_offset` accepts exactly the finite offsets for a panel with content, gives the nearest that the limits allow, and stops any coasting. Those two and `remove_content` leave the other panels and all margins alone.
- `set_margin` accepts exactly the finite margins of zero or more, for a panel that's there. It stores that one and leaves the panels, content, offsets and other margins alone, or else changes nothing.
- (9) The offset is always within its limits.
- `Pointer.new` accepts exactly the settings that are in range, and keeps them. A pointer that's new, reset or has lost its hand holds nothing, and has no approach or open fingers to press with.

## What's only tested
The claims share some helpers with the code, so a slip in one of these would be in both:
- The basic geometry: which directions settle how a panel is turned, a point's coordinates on it, whether a rectangle or a window holds it, whether a button shows there, which part of one is nearest and how far that is, where a ray meets a plane, whether two panels are in one plane and which is on top, whether one hides a spot of another or blocks a ray to a missed button, and whether a panel has jumped.
- Which samples count as tracked, the gap between the fingers, the hand's real ray, and whether a hand is near or far.
- (6) The corrected ray. It's proved to be within `max_aim_shift` of the real one, but that it points where you did before your fingers closed is tested. So are finding that sample, recording its button, and telling that a hand has moved on.
- How far a pinch's ray can turn before it slides, and which part of a slide counts toward a scroll.

No claim covers how hands move content: that the offset follows a drag, which of two hands moves it, when and how far it coasts, and that a catch stops it. Nor does any cover these: that a slide does start a scroll or cancel a press, scroll distances, ties between panels, which of two equally near buttons wins, hovers and cursors, the order of events, and that a touch on a bare panel holds the fingertip. Nor does any say how long a poke lasts once it has no button. So it's only tested that a finger whose press was canceled or became a scroll stays held on that panel, and doesn't go on to press one behind it.

The tests use scripted hands, and try most of the numbers in NOTES.md from both sides. They also play good pokes, pinches and drags on random panels that face any way and are being carried, and have a referee with geometry of its own watch random sessions among panels that move, change and go. Both of those use random settings, and the sessions run with and without margins. Near misses are also compared with a model that tries every cell of a grid. Another referee watches two hands poke, pinch, flick and catch a list that changes. The default settings haven't been tried with a real headset.

Two lookups of a panel that was just found are checked at run time, and would panic if it weren't there.
