# Notes

## Open question
Should a scroll be able to end twice? If a dragging finger slides off its panel and comes clear of it in one sample, the events are `scroll_ended`, `scroll_started` and `scroll_ended`. It looks like a slip, but they do pair up, and mending it would change an answer.

## Rules that must always hold
1. My finger only presses a button that it reached from the front, however fast it went through, and never one that's hidden behind another panel.
2. One poke or pinch activates at most one button, and that's the one that it landed on.
3. Losing my hand never completes a press, however short the loss. A press outlasts a brief loss, and is canceled after the grace period.
4. Scrolling never activates a button.
5. No button sticks: every press ends exactly once, as activated or canceled.
6. A corrected pinch activates the button that I was pointing at as my fingers began to close, or nothing.
7. My fingertip is never drawn through the panel that it's touching, and a button never sinks past its travel.
8. A content button is only activated if I landed on it inside the window, and the content stood still from then until I let go. Catching a list never activates anything.
9. A panel's offset is always within its limits.
10. A spot that's on a button never goes to its neighbor, whatever the margin.

## Other rules
These are the ones that SPEC.md and README.md don't give. The numbers are the default settings.

**Poking**
- A poke starts from over 5 mm in front of a panel, and lasts until the finger is that far out again. Going 25 cm past the bottom cancels it, and frees the finger to poke something beyond.
- I can't hover over a panel or poke it while my shoulder is behind it and my finger points out through its front. Reaching around it works, as does raising a finger through a desk panel and lowering it again.
- A spot is hidden from my finger if another panel lies on top of it, or is both straight over it within 25 cm and between it and my shoulder, whichever way that panel faces. A near hand doesn't hover there, and a poke is held but presses nothing, though a press that has begun goes on. Another button on the same panel hides nothing.
- The drawn fingertip sinks only while it's over its own button, and otherwise rests on the panel that it landed on. No other panel holds it, not even a popup on that one.

**Pointing and pinching**
- A hand turns near within 10 cm of either side of any panel, and far beyond 15 cm, but never during a poke or a pinch. A far hand can still poke. A pinch does nothing if the fingertip is near as it closes.
- A pinch closes at a gap of 15 mm and opens at 30 mm, and the fingers have to be seen open first.
- The back of a panel blocks a ray, unless there's a front in its plane at that spot.
- *Aim.* A pinch lands where the ray pointed as the fingers began to close, and its cursor and ray stay there until it slides. It can only press the button that I pointed at then, but it can scroll in any case. If my hand has since turned by over about 5 degrees, it was moving on, and the pinch lands and presses where the ray is now. A panel that moves away from the ray doesn't count as that. Closing begins afresh when the fingers open from a pinch, or narrow by no more than 2 mm in over 100 ms. Fingers that turn back short of 15 mm keep their first aim if they close past the same gap again within 100 ms. The aim goes back at most 2 s and 4,000 samples.
- *Parting fingers.* Fingers are parting while their gap is over 2 mm wider than at the last sample, or than at its narrowest in the last 100 ms. They may be wobbling or letting go, so a scroll waits for them, and for 100 ms or so more if they stay wide. It catches up once they've stopped, and have either come back or turned the ray by more than their parting excuses. If they open, it stays put. If they stop over about 8.5 mm wider, they've loosened, and what that excuses is never scrolled. Before a scroll starts, that's measured from their tightest. So a wobble within 8 mm loses no distance, and a release can scroll until the fingers are parting.

**Slides**
- *A poke* slides by moving over 12 mm at flatter than 56 degrees, or by coming out over 24 mm from where it went in or slid to. That movement begins at a flat step, so a poke with none doesn't slide before it comes out, however it zigzags. It's counted from where the finger landed, 12 mm at a time, so a slow slide can get up to 12 mm farther before it's noticed.
- *A pinch* slides once its ray has turned by 1.5 degrees. Closing or opening the fingers by 3 cm excuses about 5 degrees, and drift that's too small to be a slide uses up none of that. A turn comes with opening from the first sample in which the gap is widening, which is by over 20 mm a second. It becomes drift if the fingers come back, or stop too soon to excuse it. The exception is a wobbling drag: if the gap widens within 100 ms of coming back, a ray that carries on as it was going, at under twice that pace, isn't excused. All of this is measured on the panel. So at a slant of 70 degrees, a slide across the slope takes about 4.3 degrees, and 3 cm excuses only 3.7 up it.
- *Either slide* starts a scroll if it's along a way that the panel scrolls, and that lasts until the hand lets go or slides off the panel. Any other cancels the press once it's off the panel, or off what shows of the button by more than the panel's margin. "Off" allows a further 12 mm or 1.5 degrees, along each axis. After a slanting poke, the fingertip itself has to be off too, and a drag follows it for as long as it's over the panel.

**Panels**
- Where buttons overlap, the later one is on top. A button is cut off at its panel's edge.
- Two panels are in one plane if all of one is within 0.05 mm of the other's plane. Where they overlap, a front beats a back, and then the one that was added later wins, even if either has been put again since.
- Movement is measured against each panel. So one that's carried can be poked, one that glides onto a still finger is pressed, and one whose center moves under a still finger is dragged, even if it has only grown.
- A panel has jumped, and counts as removed and added again, if it moves 10 cm or turns 30 degrees between updates, tracked or not. For a finger that's approaching or poking, it has also jumped if its nearest spot to where the fingertip was last seen moves 10 cm.
- If an update finds a panel or a button gone, its press is canceled at the next tracked sample, even if it's back by then.
- A change to a button's travel, or to a panel's scrolling or margin, applies from the next tracked sample, even during a press. Turning scrolling off holds the content still, and turning it on after a slide makes that slide up. A press that a smaller margin leaves too far from its button is canceled as `slid_off`.

**Tracking**
- A sample is lost if its confidence is under 0.5 or NaN, or if any of its positions isn't finite. Over 200 ms between tracked samples is a loss too, even with no updates between them.
- A poke or a pinch that begins during a loss only presses if the tracked samples on either side are at most 50 ms apart, and within the grace period. Letting go during any loss cancels.
- Hands are independent. Two on one button each activate it, and two that drag one panel each report their own movement.

**Near misses**
- The margin is a straight line from a spot on the panel to the nearest part of a button that isn't cut off. In a tie, the button that would lie on top wins. Distances within a nanometer are a tie, and a button with under 2 nm showing is all cut off.
- If that nearest part is hidden from my finger or blocked from my ray, I hover over nothing and press nothing. The next nearest button doesn't take its place.
- The cursor stays at the real spot, and that settles whether the hand can reach a content button, drag or catch. So a near miss of an ordinary button from inside the window can drag, and presses nothing if the content is coasting.
- A margin starts at zero, and lasts until its panel is removed.

**Content**
- Putting a panel or its content again keeps the offset and any coasting, within the new limits and the ways that it still scrolls. A new `coast_time` applies to the next flick. Removing either forgets both.
- Setting the offset brings it within the limits and stops any coasting, and a drag carries on from there. It works along both axes, whichever ways the panel scrolls.
- A hand loses its content button if the offset changes or the content is removed, even if that's undone at once. The press is canceled at its next tracked sample, as `became_scroll` or `removed`, and it can still drag. Moving a button into or out of the content cancels its press too.
- On a panel with content, a hand can only scroll if it landed in the window and not on an ordinary button, though it may then leave the window. Movement past a limit is dropped.
- Of the hands that drag, the one whose scroll started first moves the content, even through a brief loss. In a tie, that's the one that was updated first. If its pointer is reset, it gives way at that pointer's next update, or else after the grace period. The next hand carries on with no coasting and no jump, so a step of its own that began before then is dropped. README.md has a known bug in this.

**Coasting**
- Content coasts when the last hand that's dragging it lets go in view or slides off the panel, and after no other ending.
- It sets off at the hand's average speed over the last 100 ms, or since it landed if that's less. Those end as a finger gets 5 mm in front, or as a pinch's gap begins to widen, which is before a brief loss that it comes back from wider. That movement has to be a slide that would start a scroll, so a finger with no flat step in it never flings.
- It slows evenly, and each axis stops dead at its limit, even if the content then grows. A clock that goes back doesn't move it back, and if that's by more than the coast has left, it goes to its end.
- A hand that lands on content catches it if it has coasted at all since that hand's last tracked sample, in the order of the calls, whatever stopped it. Removing the content and putting it back counts as stopping it, but a panel that's put back is new. A catch may go on to drag. A hand that was already resting there only stops the content by dragging.
