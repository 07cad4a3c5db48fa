# thinair
In a headset, a finger passes straight through a virtual button, because nothing is there to stop it. This Stet package works out what the user meant. You give it flat panels with buttons on them, and a sample of each tracked hand on every frame. It tells you when a button is hovered over, pressed or activated, and when a panel is scrolled.

A hand that's near a panel *pokes* it with a fingertip. A hand that's far away points a *ray*, from the shoulder through the knuckle, and *pinches* to press. Closing the fingers shifts that ray, and the package undoes the shift. It also says how far each button has sunk, and where to draw the fingertip so that it stops at the surface. It reads no clock or device, and draws nothing.

## Pressing a button
Add the package to your project with `stet add PATH/TO/THIS/FOLDER ui/thinair`. Lengths are in meters, and space is right-handed. This program pokes one button.

```stet
import ui/thinair { Button, Hand, Panel, Pointer, Scene }
import vectors { vec2, vec3 }

fn main() {
  play = Button { id: "play", center: vec2(0.0, 0.0), size: vec2(0.06, 0.04) }
  var scene = Scene.new()
  scene.put(Panel { id: "menu", center: vec3(0.0, 1.3, -0.5), size: vec2(0.3, 0.2), buttons: [play] })

  // Keep one Pointer for each hand, and update it on every frame.
  var pointer = Pointer.new()
  for frame, z in [-0.45, -0.53, -0.45] {
    hand = Hand {
      index_tip: vec3(0.0, 1.3, z),
      thumb_tip: vec3(0.0, 1.25, z + 0.04),
      knuckle: vec3(0.0, 1.3, z + 0.08),
      shoulder: vec3(0.2, 1.4, 0.0),
      confidence: 0.9,
    }

    for event in pointer.update(frame * 20ms, hand, scene) {
      if event is :activated(target) { Console.print("{target.button}!") }
    }
  }
}
```
Save it as src/main.stet, and `stet run src/main.stet` prints `play!`. The button is pressed when the finger has pushed it in by its `travel`, which is 8 mm unless you set it. It's activated when the finger comes back out.

| Event | What it means |
|-|-|
| `hover_started`, `hover_ended` | The fingertip or the ray has come over a button, or has left it. |
| `pressed` | A poke has pushed the button all the way in, or a pinch has closed on it. |
| `activated` | The hand let go. **Act on this one.** |
| `canceled` | The press ended some other way, and the event says why. |
| `scroll_started`, `scrolled`, `scroll_ended` | The hand is dragging a panel whose `scrolling` you've set. If the panel has no content, add each movement to its buttons' centers yourself. |

Pass `none` when the tracker has no hand. A press outlasts a loss of up to 200 ms, which is called the *grace period*. Use a clock that keeps running while your app is paused.

## Scrolling a list
A panel can have *content*, which is a sheet of buttons that's seen through a window and cut off at its edge. The panel's ordinary buttons stay put, and lie on top. The package moves the content with a drag, and lets it coast after a flick, which sends no events. A hand that lands on coasting content stops it, and presses nothing.

To use content, call `update_and_scroll` in place of `update`. Call it for every pointer on every frame, with or without a hand, and with one clock.

```stet
import ui/thinair { Button, Content, Hand, Panel, Pointer, Scene, Window }
import vectors { vec2, vec3 }

fn main() {
  back = Button { id: "back", center: vec2(-0.07, 0.12), size: vec2(0.04, 0.04) }
  (center, size) = (vec3(0.0, 0.0, -0.5), vec2(0.2, 0.3))
  var scene = Scene.new()
  scene.put(Panel { id: "list", center, size, buttons: [back], scrolling: :vertical })

  // The rows are given where they are on the panel at an offset of zero.
  rows = List.filled_by(50, k => {
    Button { id: "row {k}", center: vec2(0.0, 0.07 - 0.04 * F64(k)), size: vec2(0.2, 0.04) }
  })

  window = Window { center: vec2(0.0, -0.03), size: vec2(0.2, 0.24) }
  scene.put_content("list", Content { window, size: vec2(0.2, 2.0), buttons: rows })

  // A finger flicks the list up, and is gone.
  var pointer = Pointer.new()
  for frame in 0..150 {
    tip = vec3(0.0, -0.13 + 0.01 * F64(frame), if 1 <= frame <= 16 { -0.51 } else { -0.494 })
    hand = Hand {
      index_tip: tip,
      thumb_tip: tip + vec3(0.0, -0.05, 0.04),
      knuckle: tip + vec3(0.0, 0.0, 0.08),
      shoulder: vec3(0.0, 0.0, 0.0),
      confidence: if frame <= 17 { 0.9 } else { 0.0 },
    }

    for event in pointer.update_and_scroll(frame * 10ms, hand, edit scene) {
      if event is :activated(target) { Console.print("{target.button}!") }
    }
  }

  // Draw each row at its center plus this, cut off at the window's edge.
  if scene.offset_of("list") is some(offset) { Console.print(offset.y.to_fixed(2)) }
}
```
That prints `0.66`, which is 16 cm of dragging and 50 of coasting. At an offset of zero, the content's top left corner is at the window's. So y runs from 0 up to the content's extra height, and x from 0 down to minus its extra width. A flick stops within the content's `coast_time`, which is 1 s unless you set it, and `0s` turns coasting off.

## The other calls
| Call | What it does |
|-|-|
| `scene.put`, `get`, `remove` | These add, read and remove a panel. To move or change one, put it again with the same id. It faces +z unless you set `facing` and `up`. |
| `scene.put_content`, `content_of`, `remove_content` | These do the same for a panel's content. |
| `scene.offset_of`, `set_offset`, `is_coasting` | These read and set how far the content has scrolled, and say whether it's coasting. |
| `scene.set_margin`, `margin_of` | These set and read a panel's *margin*. A spot that's on no button counts as on the nearest one within that distance. |
| `Pointer.new(settings)` | This starts following a hand. The settings are optional, and core/settings.stet explains each. |
| `pointer.view` | This says what to draw, such as the fingertip, the ray, the cursor and the hovered button. |
| `pointer.depth_of(panel, button)` | This says how far the hand has pushed a button in. With two hands, draw the larger depth. |
| `pointer.reset()` | This cancels what the hand is doing, and returns those events. Call it when the user teleports. |

A call fails if a number is out of range, if the panel or content that it sets is missing, or if two of a panel's buttons would share an id, counting its content's. An update fails if time goes back, or if a confidence is below 0 or above 1. NOTES.md has the finer rules.

An update takes about 7 µs for 100 panels of 100 buttons each, on one desktop core. Searching a list of 10,000 rows under the hand adds about 45 µs, or six times that if it has to look for a near miss.

## Running the demo and the tests
Run these in this folder.
- `stet run demo/main.stet` has a scripted hand poke, pinch, flick and get lost, and prints each event.
- `stet test` runs the tests. Each file in tests/ covers one subject, and their helpers are in tests/kit/.
- `stet prove` proves the claims, which takes about a minute. Most are on `update` in core/pointer.stet.

## What's proved
These hold for any hand, scene and settings, in every update that returns. The numbers are those of the rules in NOTES.md. The proofs rely on some measurements that are only tested, which the next section lists.
- (1) A finger only presses a button that it reached through the front of its panel, once it has pushed that all the way in, and not if another panel hides it.
- (2) A poke or a pinch activates at most one button. That's the one that it landed on, and only when it lets go.
- (3) A press is only activated if the hand was tracked both in the update where it let go and in the one before. It outlasts a brief loss, and is canceled after the grace period.
- (4) Once a poke or a pinch has scrolled, it activates nothing.
- (5) Each press is still held or has ended exactly once, and so has each scroll.
- (6) If a pinch's shift is undone, it only presses a button that the hand pointed at in an earlier sample.
- (7) A button doesn't sink past its travel, and a poking fingertip is drawn no deeper than the panel's face or the bottom of its button. That lasts while the fingertip is in the panel, unless it goes right through, the hand is lost or reset, or the panel goes or *jumps*, by moving too far in one update. During a brief loss, the view stays as it was.
- (8) A content button is only activated if the hand landed on it inside the window, and the content stood still from then on. It can't be pressed if the content has coasted since that hand was last seen.
- (9) The offset is always within its limits.
- (10) A spot that's on a button counts as on the top one there, whatever the margin. Any other counts as on the nearest one within the margin, or on none.
- A press isn't activated once an update has found that its button has gone or its panel has jumped.
- A plain poke or pinch does press and activate its button, unless a rule above forbids it. A plain one stays on the button without sliding, doesn't go right through or turn away from the panel, and isn't a tie between panels. That's proved one sample at a time, and as a whole only for a poke of three samples.
- The calls that change a scene, and `Pointer.new`, accept exactly what's valid. They store that and leave the other panels alone, and a call that fails changes nothing. An update only fails for the two reasons above.

## What's only tested
The proofs take these from the code, so a slip in one could break a rule above and still be proved:
- They rely on the geometry, such as where a point or a ray is on a panel, what hides a spot, and whether a panel has jumped.
- They rely on how a hand is read, which is whether it's tracked, whether it's near, where its ray points and how far apart its fingers are.
- They rely on which earlier sample a pinch goes back to, where its ray is put back to, and whether the hand had moved on to another target.
- They rely on where a hand counts as having slid to, and how far it may stray from its button.
- They rely on rows being pressed where `offset_of` puts them, and on a hand being told that the content has moved.

Nothing is proved about when a slide starts a scroll or cancels a press, how hands drag, fling and catch content, or a finger whose panel has gone pressing nothing behind it. Nor is anything proved about hovers, cursors, ties or the order of events.

The tests cover those with scripted hands, and try most of the numbers in NOTES.md from both sides. They also play gestures on random panels with random settings, and compare near misses with a slow model. Referees with geometry of their own watch long random sessions. The default settings haven't been tried with a real headset.

Two lookups of a panel that was just found are checked at run time, and would panic if it weren't there.

## Known limits
- **There's one known bug: content can jump when the second of two dragging hands takes over.** Land two fingers on a list, and drag each up by 20 mm in turn. Lose the second hand, and move both up by 75 mm. Then reset the first hand's pointer, and bring the second back 170 ms after it was last seen. The list should stay put, but it jumps by 75 mm.
- **A pinch that closes very slowly has none of its shift undone.** At under about 18 mm a second, the fingers count as resting, so the pinch can press the button next to the one that you aimed at.
- **A panel that goes while your finger is in it leaves the space behind it dead.** That finger can't hover over anything there or press it until you draw it back past where the panel was.
- **A hidden list can still be dragged.** A panel that covers a list keeps a finger that's already behind it from pressing the rows, but not from dragging or flicking them.
- **A dialog that's replaced between two updates by one with the same ids takes over its press.** Letting go then activates the new dialog's button. Give the new one another id to prevent that. The same goes for a single button, unless it's a row of content that was removed.
- **A loss can complete a press if you skip updates during it.** A pointer can't tell a gap of up to 200 ms between calls from a slow frame. So update on every frame, and pass `none` when there's no hand.
