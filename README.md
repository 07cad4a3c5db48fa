# thinair
Buttons in thin air. You supply panels in space and samples of a tracked hand. This package turns them into hovers, presses and scrolls: by poking when the hand is near, and by pointing and pinching when it's far. It also says how far each button has sunk, and where to draw the fingertip so that it stops at the surface. It reads no clock or device, and draws nothing.

Add it with `stet add PATH/TO/THIS/FOLDER ui/thinair`. Lengths are in meters, and space is right-handed.

```stet
import ui/thinair { Button, Hand, Panel, Pointer, Scene }
import vectors { vec2, vec3 }

fn main() {
  play = Button { id: "play", center: vec2(0.0, 0.0), size: vec2(0.06, 0.04) }
  var scene = Scene.new()
  scene.put(Panel { id: "menu", center: vec3(0.0, 1.3, -0.5), size: vec2(0.3, 0.2), buttons: [play] })

  // Keep one Pointer for each hand, and update it on every frame.
  var pointer = Pointer.new()
  for frame, z in [-0.45, -0.53, -0.45] {
    hand = Hand {
      index_tip: vec3(0.0, 1.3, z),
      thumb_tip: vec3(0.0, 1.25, z + 0.04),
      knuckle: vec3(0.0, 1.3, z + 0.08),
      shoulder: vec3(0.2, 1.4, 0.0),
      confidence: 0.9,
    }

    for event in pointer.update(frame * 20ms, hand, scene) {
      if event is :activated(target) { Console.print("{target.button}!") }
    }
  }
}
```
That prints `play!`. demo/main.stet is a longer program, which also flicks and catches a list, pinches and loses the hand.

## Lists
Give a panel content, and the package scrolls it behind a window, lets it coast, and stops it when a hand lands on it. Call `update_and_scroll` in place of `update`, for every pointer on every frame, with or without a hand, and with one clock.

```stet
import ui/thinair { Button, Content, Hand, Panel, Pointer, Scene, Window }
import vectors { vec2, vec3 }

fn main() {
  back = Button { id: "back", center: vec2(-0.07, 0.12), size: vec2(0.04, 0.04) }
  (center, size) = (vec3(0.0, 0.0, -0.5), vec2(0.2, 0.3))
  var scene = Scene.new()
  scene.put(Panel { id: "list", center, size, buttons: [back], scrolling: :vertical })

  // The rows are given where they are on the panel at an offset of zero.
  rows = List.filled_by(50, k => {
    Button { id: "row {k}", center: vec2(0.0, 0.07 - 0.04 * F64(k)), size: vec2(0.2, 0.04) }
  })

  window = Window { center: vec2(0.0, -0.03), size: vec2(0.2, 0.24) }
  scene.put_content("list", Content { window, size: vec2(0.2, 2.0), buttons: rows })

  // A finger flicks the list up, and is gone.
  var pointer = Pointer.new()
  for frame in 0..150 {
    tip = vec3(0.0, -0.13 + 0.01 * F64(frame), if 1 <= frame <= 16 { -0.51 } else { -0.494 })
    hand = Hand {
      index_tip: tip,
      thumb_tip: tip + vec3(0.0, -0.05, 0.04),
      knuckle: tip + vec3(0.0, 0.0, 0.08),
      shoulder: vec3(0.0, 0.0, 0.0),
      confidence: if frame <= 17 { 0.9 } else { 0.0 },
    }

    for event in pointer.update_and_scroll(frame * 10ms, hand, edit scene) {
      if event is :activated(target) { Console.print("{target.button}!") }
    }
  }

  // Draw each row at its center plus this, cut off at the window's edge.
  if scene.offset_of("list") is some(offset) { Console.print(offset.y.to_fixed(2)) }
}
```
That prints `0.66`: 16 cm of dragging, and 50 of coasting. At an offset of zero, the content's top left corner is at the window's. So y runs from 0 up to the content's extra height, and x from 0 down to minus its extra width. The panel's ordinary buttons stay put, and lie on top. A flick slows to a stop in the content's `coast_time`, which is 1 s unless you set it, and `0s` means no coasting.

## Near misses
Give a panel a margin, and a spot that's on no button counts as on the nearest one within that distance. That goes for hovers, pokes and pinches, and for ordinary and content buttons.

```stet
import ui/thinair { Button, Panel, Scene }
import vectors { vec2, vec3 }

fn main() {
  keys = List.filled_by(10, k => {
    Button { id: "{k}", center: vec2(0.025 * (F64(k) - 4.5), 0.0), size: vec2(0.02, 0.02) }
  })

  var scene = Scene.new()
  scene.put(Panel { id: "keys", center: vec3(0.0, 1.1, -0.4), size: vec2(0.3, 0.1), buttons: keys })
  scene.set_margin("keys", 0.004)
  if scene.margin_of("keys") is some(margin) { Console.print("{margin}") }
}
```
That prints `0.004`. The distance is a straight line, so on a grid of keys 5 mm apart it takes 3.6 mm to cover the spots where four corners meet. A spot that's on a button never goes to its neighbor, so a wider margin is safe there too. A slide may stray from its button by that much more, and drags start as they did.

The button hovers, sinks and is activated as usual. The cursor stays at the real spot, and the fingertip rests on the panel there. A margin doesn't reach from past the panel's edge, into a window from outside it, or under another panel.

## Using it
| Call | What it does |
|-|-|
| `scene.put(panel)` | Adds a panel, or replaces the one with its id, which is how you move or change it. A panel faces +z unless you set `facing` and `up`. Set `scrolling` to let it be dragged. |
| `scene.get(id)`, `scene.remove(id)` | Read a panel, and take it away. |
| `scene.put_content(id, content)` | Gives a panel content, or replaces it. The offset and any coasting are kept, within the new limits. Putting the panel again keeps them too. |
| `scene.content_of(id)`, `scene.remove_content(id)` | Read a panel's content, and take it away. |
| `scene.offset_of(id)`, `scene.is_coasting(id)` | Say how far the content has scrolled, and whether it's coasting. |
| `scene.set_offset(id, offset)` | Moves the content, within its limits, and stops any coasting. |
| `scene.set_margin(id, meters)`, `scene.margin_of(id)` | Set and read how far a hand can miss a panel's buttons. It starts at zero, and lasts until the panel is removed. |
| `Pointer.new(settings)` | Starts following a hand. The settings are optional, and core/settings.stet explains each. |
| `pointer.update(now, hand, scene)` | Takes a sample and returns the events. Pass `none` if the tracker has no hand. |
| `pointer.update_and_scroll(now, hand, edit scene)` | The same, and it also drags, coasts and catches content, which `update` never moves. |
| `pointer.view` | What to draw: `fingertip`, `ray`, `cursor`, `hovered`, `push`, `mode` and `tracking`. |
| `pointer.depth_of(panel, button)` | How far this hand has pushed a button in. With two hands, draw the larger. |
| `pointer.reset()` | Cancels what the hand is doing, and returns those events. Call it when the user teleports. |

| Event | What it means |
|-|-|
| `hover_started`, `hover_ended` | The fingertip or the ray is over a button or within the margin of one, or has left it. |
| `pressed` | The button has reached the bottom of its travel, or a pinch has closed on it. |
| `activated` | The hand let go. **Act on this one.** |
| `canceled` | The press ended some other way, and the event says why. |
| `scroll_started`, `scrolled`, `scroll_ended` | The hand is dragging a panel. If that has content, its offset follows. Otherwise add each movement to its buttons' centers, within your own limits. Coasting sends no events. |

`put`, `put_content` and `new` fail on numbers that are out of range, and `set_offset` on ones that aren't finite. `set_margin` fails on one that's below zero or isn't finite, or if there's no such panel. No two of a panel's buttons can share an id, counting its content's. Both updates fail if time goes back, or if a confidence is below 0 or above 1. Give it a clock that keeps running while your app is paused, since the grace period and a pinch's aim are both timed by it. NOTES.md has the finer rules.

An update takes time in proportion to the number of panels: about 7 µs for 100 panels of 100 buttons each, on one desktop core. The sample in which a poke lands takes another pass over the panels for each one that it crosses. It also searches the buttons of the panel that the hand is over or pointing at, which takes about 45 µs for a list of 10,000 rows. Over a gap on a panel with a margin, that takes about six times as long.

## What's proved
These hold with any hand, scene and settings, for every call of `update` that returns. They hold for `update_and_scroll` too, which is proved to give the same events and view once the content has coasted up to that time. The numbers are the rules in NOTES.md, and most of the claims are on `update` in core/pointer.stet. All of them rest on some measurements that are only tested, which the next section lists.

**Getting a button**
- (1, 2) A poke only gets the button that it lands on, going in through the front of the first panel that it crosses, of those that it was approaching. A finger that sticks out through a panel from behind isn't approaching it.
- (2) A pinch only gets a button when a far hand's open fingers close. It's the one that the corrected ray lands on, on the front of the first panel in its way.
- (6) If a pinch's aim is corrected, it only gets a button that the hand pointed at in an earlier sample. That this is the sample in which the fingers began to close is only tested.
- (1) A poke doesn't get a button if another panel hides the spot. After a near miss, neither a poke nor a pinch gets one whose nearest part is hidden or blocked. To hide a spot from a finger, a panel has to lie flat on it, or be both straight over it within `push_through` (25 cm) and between it and your shoulder.
- (10) A spot that's on a button counts as on the top one there, whatever the margin. Any other spot on the panel counts as on the nearest button within the margin, to a nanometer, or on nothing if there's none.
- (8) A hand only gets a content button from inside the window, off the ordinary buttons, and if the content isn't coasting and hasn't coasted since that hand's last tracked sample. That's proved in two parts: the scene records it whatever call stops the content, and the hand goes by that record.
- (3) A hand only gets a button on the second of two tracked samples. They have to come in a row or within `max_dropout`, and within the grace period.

**Pressing and letting go**
- (2) A poke or a pinch never moves on to another button. It can only activate the one that it was pressing, and that ends it.
- (1, 2) A poke only presses at the bottom of the button's travel, and not if a panel has come to hide the spot that it landed on or had slid to. It only activates once the fingertip is clear in front, and a pinch only once the fingers are open.
- (3) Nothing is activated unless this sample and the last were both tracked, within the grace period of each other. During that period, an untracked sample causes no events and keeps the press. The first update after it cancels the press.
- A press isn't activated once any update has found its button gone or its panel jumped, even if the hand was unseen then. That leaves out an ordinary button that goes and comes back between two updates.
- (8) A content button isn't activated if its content has moved or been removed since the hand got it, even if that's been undone.
- (4) Once a poke or a pinch has reported any scrolling, it activates nothing.
- (5) Each press is either still held or has ended exactly once, as `activated` or `canceled`. Scrolls start and end in pairs too. Both hold through a `reset`.

**What's drawn**
- (7) After a tracked sample, only the hand's own button is sunk, and by no more than its travel. During a brief loss the view stays as it was, even if the scene changes.
- (7) While a poke lasts and its panel hasn't gone or jumped, the fingertip is drawn no deeper than that panel's face, or than the bottom of its button if it's over that.
- (7) With a button or without, a poke goes on while the fingertip is over its panel. That leaves out a fingertip that's clear in front or over `push_through` deep, a panel that has gone or jumped, and a hand that's lost or reset.

**Good gestures work**
- A free finger that comes from clear in front and lands on a button gets it, and presses it on reaching the bottom. A far hand's pinch presses the button that its corrected ray lands on, if that's the one that it pointed at earlier. Both hold across a dropout.
- That leaves out what the rules above refuse, ties between panels, and a panel that jumps. It also leaves out a poke that slides or goes right through, and a pinch whose real ray no longer meets the front of the panel's plane.
- A press is kept, and letting go in view activates it, unless a rule above ends it, the button moves from under the hand, or the hand slides or goes right through.
- These are proved one sample at a time. The only whole gesture that's proved is a new pointer's poke of three samples: in front, at the bottom, and out again.

**Scenes and settings**
- `put`, `put_content`, `set_offset`, `set_margin` and `Pointer.new` accept exactly what's valid: numbers in range, a `facing` and `up` that settle how a panel is turned, distinct button ids, and a panel or content that's there to be changed. They store what they accept, and otherwise change nothing.
- Those calls, `remove` and `remove_content` leave the other panels alone. `put` and `remove` keep their order. Putting a panel again keeps its content, offset and margin, and a new panel's margin is zero. Changing content keeps the margin, and changing the margin keeps the content and its offset.
- (9) The offset is always within its limits. `set_offset` and `put_content` bring it to the nearest that they allow, and `set_offset` stops any coasting.
- A sample is refused just if time goes back or its confidence is below 0 or above 1, and then nothing changes.
- A pointer that's new, reset or past its grace period holds nothing, and has to see the finger in front or the fingers open before it can press.
- A pointer remembers at most 4,000 samples of its aim.

## What's only tested
The claims take these from the code, so a slip in one could break a rule above and still be proved:
- Geometry: how a panel is turned, where a point or a ray is on it, what shows of a button and how far off that is, which panels are in one plane and which is on top, what hides or blocks a spot, and whether a panel has jumped.
- The hand: which samples count as tracked, the gap between the fingers, the real ray, and whether it's near or far.
- (8) The link from a panel's content to the hand: that rows are pressed where `offset_of` puts them, and that a hand is told when the content has moved or been replaced.
- (6) A pinch's aim: which earlier sample it goes back to and that this is after the last pinch, which button that pointed at, where the corrected ray points, and whether the hand has moved on. The correction is only proved to be within `max_aim_shift`.
- Slides: where a hand counts as having slid to, how far it may stray, how far a pinch's ray can turn first, and which part counts toward a scroll.

No claim covers these:
- How hands move content: that the offset follows a drag, which of two hands moves it, when and how far it coasts, and that a catch stops it.
- That a slide does start a scroll or cancel a press, and how far it scrolls.
- That a whole poke is no slide if it's steep all the way, that a slanting poke which slides keeps a button that the fingertip is still over, and that a pinch's drift leaves what opening excuses.
- That a finger whose panel has gone doesn't go on to press one behind it.
- Ties between panels or between equally near buttons, hovers, cursors, and the order of events.

The tests use scripted hands, and try most of the numbers in NOTES.md from both sides. They also play good pokes, pinches and drags on random panels that face any way and are being carried, and have a referee with geometry of its own watch random sessions among panels that move, change and go. Both of those use random settings, and the sessions run with and without margins. Near misses are also compared with a model that tries every cell of a grid. Another referee watches two hands poke, pinch, flick and catch a list that changes. Quick runs of pinches, steep pokes that turn anywhere, slides after a slant and drifting pinches are drawn at random too. The default settings haven't been tried with a real headset.

Two lookups of a panel that was just found are checked at run time, and would panic if it weren't there.

## Known limits
- **There's one known bug: content can jump when the second of two dragging hands takes over.** Land two fingers on a list, and drag each up by 20 mm in turn. Lose the second hand, and move both up by 75 mm. Then reset the first hand's pointer, and bring the second back 170 ms after it was last seen. The list should stay put, but it jumps by 75 mm.
- **A pinch that closes very slowly has none of its shift undone.** At under about 18 mm a second, the fingers count as resting, so the pinch can press the button next to the one that you aimed at.
- **A panel that goes while your finger is in it leaves the space behind it dead.** That finger can't hover over anything there or press it until you draw it back past where the panel was.
- **A hidden list can still be dragged.** A panel that covers a list keeps a finger that's already behind it from pressing the rows, but not from dragging or flicking them.
- **A dialog that's replaced between two updates by one with the same ids takes over its press.** Letting go then activates the new dialog's button. Give the new one another id to prevent that. Content buttons lose their press if the content is removed first.
- **A loss can complete a press if you skip updates during it.** A pointer can't tell a gap of up to 200 ms between calls from a slow frame. So update on every frame, and pass `none` when there's no hand.
