# Reviews

## 2027-01-09, at c9970f3
I read all of core/, and called the package from a program of my own. I tried quick pinches in a row, slanting pokes that go on to slide, catches and handovers across a loss, panels that go and come back, covered buttons, and slides with a margin. README.md's three examples print what it says. Nothing panicked. Time grew about in line with the rows, up to a million, and a tap on 1,000 panels in one place took 8 ms.

Below, settings are the defaults, the shoulder is at the origin, panels face +z, and samples are 10 ms apart unless it says otherwise. `Desk` and its moves are in tests/lists.tests. Its list's top edge is at y = 0.15.

### Bugs, worst first

**1. A quick second pinch activates the first pinch's key again.**
- Input: a 1 m panel at z = -2 has 8 cm keys, "a" at x = 0 and "b" at x = 0.08. Samples are 33 ms apart. I point at "a" with a gap of 60 mm. Then the ray's x and the gap in mm go (0, 45), (0, 10), (0, 10), (0.04, 22), (0.08, 35), (0.08, 22), (0.08, 10), (0.08, 10), (0.08, 40).
- Right: "a" and then "b", or at worst "a" alone, by rule 6. My fingers were open, with "b" hovered, as they began to close again, and the ray never left the middle of "b".
- Seen: "a" is pressed and activated twice. One more sample at (0, 10) gives "a" and "b". At 10 ms it happens too, with a gap that goes smoothly 60, 5, 35, 5, 60 mm, at 60 ms a leg, and a ray that moves to "b" as the fingers open.

**2. A catch activates a row, and not the one that I was over, if the list reaches its end during a dropout.**
- Input: `Desk(1.5)`, `flick()`, `wait(50ms)`. A finger at (0, 0) is then 30 mm in front, 1 mm in front, lost for four samples, 19 mm deep, and 30 mm in front.
- Right: nothing is pressed, by rule 8. The finger went in about 3 ms into that step, and the list was still coasting at 0.9 m/s 30 ms into it. With those four samples tracked, it's a catch and presses nothing.
- Seen: "r45" is hovered at 1 mm. The list moves another 33 mm, and "r46" is pressed and activated.

**3. After a slanting poke, a finger counts as having slid off a panel or a button that it's still on.**
- Input: `Desk(0.4)`. A finger starts 30 mm in front of (0, 0.03), and goes 3 mm down and 3 mm in for 20 samples, so it slants by 45 degrees and ends 30 mm deep. It drags up at 5 mm a sample to y = 0.14, and rests there.
- Right: the scroll goes on, the content stays put, and the fingertip is held on the panel, as after a straight poke. The finger never left the panel or let go (rule 7, and NOTES.md on when a scroll ends).
- Seen: the scroll ends at y = 0.135. The fingertip is drawn 30 mm through the panel, and the list coasts from 0.55 to 0.80 under the resting finger. From 60 mm deep, it ends at y = 0.11.
- A press is lost in the same way. I land at the center of a button 8 cm wide, slanting 45 degrees to the right, go 30 mm deep, and slide left at 2 mm a sample. It's canceled as `slid_off` at x = -0.026, though the fingertip never came within 10 mm of the button's edge. NOTES.md cancels only from 12 mm off the button.

**4. Content can jump when the second of two dragging hands takes over.** NOTES.md says that it carries on with no jump, and that a step of its own that began before then is dropped. So the offset should stay put in each of these.
- A 1 m feed at z = -2 has 10 m of content. Two hands pinch at y = -0.4, rest, and drag up together at 10 mm a sample for 38 samples, and then both rays stop. The second hand's gap is 12 mm in samples 31 to 39, and otherwise 5 mm. The first hand opens in sample 39. Seen: in sample 40 the offset jumps from 0.38 to 0.46.
- On `Desk(0.4)`, two fingers land at y = -0.12, and each drags up 20 mm in turn. The second is then unseen while both go up 75 mm more. The first's pointer is reset, and the second is back 170 ms after it was last seen. Seen: the offset jumps from 0.495 to 0.57. If the first lifts instead, it stays put.
- From the same start, the first is lost for good. 100 ms later the second is lost for 150 ms, and comes back 75 mm higher. Seen: the offset jumps from 0.42 to 0.495.

### For the owner to decide
I saw each of these. They may be deliberate, but could hurt a user.
- **A panel or a button that's removed and put back between two updates keeps its press,** and letting go activates it. So a dialog that's replaced by another with the same ids takes over the old one's press. NOTES.md says that it's canceled "even if it's back by then", and for a content button it is. Either the code or that line should change.
- **A dialog doesn't always protect what's behind it.** One straight poke goes through a bare dialog and activates a button 30 cm behind it, though not one 24 cm behind. A dialog that comes up 10 cm in front of a button, across my line of sight but not straight over it, doesn't stop a finger that's already past it. Both fit the rule for hidden spots.
- **A fingertip can be drawn through a popup, or through the panel under one.** With a popup laid flat on a panel, a finger that slides off the popup 20 mm deep is drawn 20 mm through the panel. One that lands on the open half of a button and reaches the bottom under the popup is drawn 8 mm through the popup, and activates that button.
- **A slide can stray 1.4 times as far past a corner.** With a margin of 8 mm, a slide to 21 mm straight off a button cancels, but one to 27 mm off its corner still activates. The margin itself is a straight line.
- **A loss can complete a press if the caller skips `update` meanwhile.** A finger that's pressing, and is next given 190 ms later and clear in front, activates. With `none` passed in between, it's canceled. README.md does say to update on every frame.
