# Reviews

Of the bugs below, only 4 is still open. 1 to 3 and 6 to 8 are fixed. The owner has settled 5 and the ten questions as the package behaves, and NOTES.md has those rules.

## 2027-01-09, at c9970f3
I read all of core/, and called the package from a program of my own. I tried quick pinches in a row, slanting pokes that go on to slide, catches and handovers across a loss, panels that go and come back, covered buttons, and slides with a margin. README.md's three examples print what it says. Nothing panicked. Time grew about in line with the rows, up to a million, and a tap on 1,000 panels in one place took 8 ms.

Below, settings are the defaults, the shoulder is at the origin, panels face +z, and samples are 10 ms apart unless it says otherwise. `Desk` and its moves are in tests/lists.tests. Its list's top edge is at y = 0.15.

### Bugs, worst first

**1. A quick second pinch activates the first pinch's key again.**
- Input: a 1 m panel at z = -2 has 8 cm keys, "a" at x = 0 and "b" at x = 0.08. Samples are 33 ms apart. I point at "a" with a gap of 60 mm. Then the ray's x and the gap in mm go (0, 45), (0, 10), (0, 10), (0.04, 22), (0.08, 35), (0.08, 22), (0.08, 10), (0.08, 10), (0.08, 40).
- Right: "a" and then "b", or at worst "a" alone, by rule 6. My fingers were open, with "b" hovered, as they began to close again, and the ray never left the middle of "b".
- Seen: "a" is pressed and activated twice. One more sample at (0, 10) gives "a" and "b". At 10 ms it happens too, with a gap that goes smoothly 60, 5, 35, 5, 60 mm, at 60 ms a leg, and a ray that moves to "b" as the fingers open.

**2. A catch activates a row, and not the one that I was over, if the list reaches its end during a dropout.**
- Input: `Desk(1.5)`, `flick()`, `wait(50ms)`. A finger at (0, 0) is then 30 mm in front, 1 mm in front, lost for four samples, 19 mm deep, and 30 mm in front.
- Right: nothing is pressed, by rule 8. The finger went in about 3 ms into that step, and the list was still coasting at 0.9 m/s 30 ms into it. With those four samples tracked, it's a catch and presses nothing.
- Seen: "r45" is hovered at 1 mm. The list moves another 33 mm, and "r46" is pressed and activated.

**3. After a slanting poke, a finger counts as having slid off a panel or a button that it's still on.**
- Input: `Desk(0.4)`. A finger starts 30 mm in front of (0, 0.03), and goes 3 mm down and 3 mm in for 20 samples, so it slants by 45 degrees and ends 30 mm deep. It drags up at 5 mm a sample to y = 0.14, and rests there.
- Right: the scroll goes on, the content stays put, and the fingertip is held on the panel, as after a straight poke. The finger never left the panel or let go (rule 7, and NOTES.md on when a scroll ends).
- Seen: the scroll ends at y = 0.135. The fingertip is drawn 30 mm through the panel, and the list coasts from 0.55 to 0.80 under the resting finger. From 60 mm deep, it ends at y = 0.11.
- A press is lost in the same way. I land at the center of a button 8 cm wide, slanting 45 degrees to the right, go 30 mm deep, and slide left at 2 mm a sample. It's canceled as `slid_off` at x = -0.026, though the fingertip never came within 10 mm of the button's edge. NOTES.md cancels only from 12 mm off the button.

**4. Content can jump when the second of two dragging hands takes over.** NOTES.md says that it carries on with no jump, and that a step of its own that began before then is dropped. So the offset should stay put in each of these.
- A 1 m feed at z = -2 has 10 m of content. Two hands pinch at y = -0.4, rest, and drag up together at 10 mm a sample for 38 samples, and then both rays stop. The second hand's gap is 12 mm in samples 31 to 39, and otherwise 5 mm. The first hand opens in sample 39. Seen: in sample 40 the offset jumps from 0.38 to 0.46.
- On `Desk(0.4)`, two fingers land at y = -0.12, and each drags up 20 mm in turn. The second is then unseen while both go up 75 mm more. The first's pointer is reset, and the second is back 170 ms after it was last seen. Seen: the offset jumps from 0.495 to 0.57. If the first lifts instead, it stays put.
- From the same start, the first is lost for good. 100 ms later the second is lost for 150 ms, and comes back 75 mm higher. Seen: the offset jumps from 0.42 to 0.495.

### For the owner to decide
I saw each of these. They may be deliberate, but could hurt a user.
- **A panel or a button that's removed and put back between two updates keeps its press,** and letting go activates it. So a dialog that's replaced by another with the same ids takes over the old one's press. NOTES.md says that it's canceled "even if it's back by then", and for a content button it is. Either the code or that line should change.
- **A dialog doesn't always protect what's behind it.** One straight poke goes through a bare dialog and activates a button 30 cm behind it, though not one 24 cm behind. A dialog that comes up 10 cm in front of a button, across my line of sight but not straight over it, doesn't stop a finger that's already past it. Both fit the rule for hidden spots.
- **A fingertip can be drawn through a popup, or through the panel under one.** With a popup laid flat on a panel, a finger that slides off the popup 20 mm deep is drawn 20 mm through the panel. One that lands on the open half of a button and reaches the bottom under the popup is drawn 8 mm through the popup, and activates that button.
- **A slide can stray 1.4 times as far past a corner.** With a margin of 8 mm, a slide to 21 mm straight off a button cancels, but one to 27 mm off its corner still activates. The margin itself is a straight line.
- **A loss can complete a press if the caller skips `update` meanwhile.** A finger that's pressing, and is next given 190 ms later and clear in front, activates. With `none` passed in between, it's canceled. README.md does say to update on every frame.

## 2027-01-09, second review, at d119b47
I read the code that runs in core/ again, and called the package from a program of my own. I tried taps that come out at another angle than they went in, pinches that drift or close slowly, hands with their own timestamps, and panels that change under a finger. I didn't retry the bugs above, and the code hasn't changed since.

I also played 500 random two-handed sessions of 15 s, and changed one thing at a time. The events, offsets and button depths stayed the same with the world turned and moved by 1 km, with the clock starting below zero or 57 years on, with distant panels added, and with everything put again on every frame. With no margin, they matched the package from before margins (22654f1). The demo runs, and nothing panicked. Removing 10,000 panels one by one takes 1.9 s, and 1,000 take 14 ms.

The setup is as above, and so is `Desk`.

### Bugs, worst first

**5. A slow pinch from a narrow gap has none of its shift undone, and activates the next key.**
- Input: a panel at z = -2 has a row of 8 cm keys that touch, with "0" at its center and "1" to the right. I point at the middle of "0" for 200 ms with a gap of 40 mm. Over 1.8 s the gap narrows evenly to 10 mm, while the ray drifts evenly 8 cm to the right, which is 2.3 degrees. Then I open.
- Right: "0", or nothing, by rule 6. NOTES.md only takes a new aim if the fingers rest, and only cuts the correction short after 2 s. These never stop, and take less.
- Seen: "1" is pressed and activated. So it is from 35 to 14 mm in 1.2 s. It's "0" if the first takes 1.6 s or starts from 80 mm, or if the second takes 1.1 s. If closing at under about 18 mm a second is meant to count as resting, NOTES.md has to say so.

**6. Two hands that catch a list together activate a row, unless their times are exactly equal.**
- Input: `Desk()`, `flick()`, `wait(280ms)`. Fingers at (-0.05, 0) and (0.05, -0.04) both go 30 mm in front, 20 mm deep and 30 mm in front, in the same three frames. In each frame the second pointer's `now` is 1 µs later than the first's, as when a caller reads its one clock for each call.
- Right: nothing is pressed, by rule 8. Both fingers went in 4 ms before the list was stopped. README.md asks for one clock, and not for one reading of it.
- Seen: the second hand presses and activates "r13", and so it does at 1 ms. With equal times, nothing is pressed. Unlike bug 2, this takes no dropout, and the list is far from its end.

**7. A straight tap that comes out at 45 degrees is lost at some depths, and can fling the list.**
- Input: `Desk(0.4)`. A finger goes straight in at (0, -0.01), from 30 mm in front to 15 mm deep, at 3 mm a sample. It then goes 3 mm out and 3 mm up in each sample, until it's 30 mm in front.
- Right: "r12" is activated, and the list stays put. No part of the path is flatter than 56 degrees, and it comes out 20 mm from where it went in, where NOTES.md allows 24. NOTES.md also says that a finger that comes out this steeply never flings.
- Seen: the press is canceled as `became_scroll`, and the list coasts to 0.52. From 12 or 18 mm deep, "r12" is activated.
- At 1 mm a sample, with a rest of 200 ms at the bottom, taps 13, 14 and 15 mm deep scroll the list by 18 to 20 mm. Those 9 to 12 and 16 to 18 mm deep activate.
- The same tap as a catch, 200 ms after `flick()` from `Desk()`, stops the list at 0.42 and then flings it on to 0.54.

**8. A pinch that has drifted a little loses its click as the fingers open, and jogs the list.**
- Input: a 1 m feed at z = -2 scrolls vertically, and one content button covers it. I pinch at its center, and hold for 200 ms at a gap of 5 mm. The ray drifts 3 cm up in 100 ms, which is 0.9 degrees, and rests for 200 ms. In 10 samples the gap then widens evenly to 35 mm, while the ray goes evenly 10 cm farther up, which is 2.9 degrees.
- Right: the button is activated. By NOTES.md, it takes 1.5 degrees to slide, and opening by 3 cm excuses about 5. The whole turn is only 3.7.
- Seen: the press is canceled as `became_scroll`, and the feed jumps by 6 cm. It's activated with the drift alone, or with no drift and all 13 cm, or even 17, as the fingers open. Opening in 3 or 15 samples fails too, but in 5 it works. A drift of 1 cm is enough if opening moves the ray by 16.

### For the owner to decide
I saw each of these. They may be deliberate, but could hurt a user.
- **A panel that goes while my finger is in it leaves the space behind it dead, for as long as I stay there.** A dialog 15 cm in front of a list is removed with my finger 1 cm into it. Five seconds later I hover over nothing, and three taps on the list, each from 10 cm out, do nothing. It works again once I draw back past where the dialog was, which I can no longer see.
- **A hidden list can still be dragged and flung.** A dialog comes up 5 cm in front of the list and covers all of it, with my finger already between them. A tap presses nothing, but a flick takes the list from 0.40 to 1.06.
- **A button that's laid over another on the same panel doesn't protect it.** With my finger 1 mm into a row, the panel is put again with an ordinary button that covers everything. 200 ms later I push on and let go, and the row is activated. A popup panel would have stopped that.
- **Changing a panel can scroll it under a still finger.** A list grows 6 cm at the bottom, with its top edge and rows staying where they are in space. A press on it is canceled as `became_scroll`, and it scrolls by 3 cm. And if I've slid 15 cm with scrolling off, and rested, turning it on makes the content jump by 15 cm.
- **A pinch that stopped during a brief loss can fling at its old speed.** I drag a feed at 1 m/s, and am next seen 190 ms later at the same spot, with my gap at 8 mm where it was 5. I open there, and it coasts 50 cm. If I come back at 5 mm, it stays put.
