# Notes

## Rules that must always hold
1. My finger only presses a button that it reached from the front, however fast it went through, and never one that's hidden behind another panel.
2. One poke or pinch activates at most one button, and that's the one that it landed on.
3. Losing my hand never completes a press, however short the loss. A press outlasts a brief loss, and is canceled after the grace period.
4. Scrolling never activates a button.
5. No button sticks: every press ends exactly once, as activated or canceled.
6. A corrected pinch activates the button that I was pointing at as my fingers began to close, or nothing.
7. My fingertip is never drawn through the panel that it's touching, and a button never sinks past its travel.
8. A content button is only activated if I landed on it inside the window, and the content stood still from then until I let go. Catching a list never activates anything.
9. A panel's offset is always within its limits.
10. A spot that's on a button never goes to its neighbor, whatever the margin.

## Other rules
The numbers are the default settings.

A button is activated when it's let go, and not when it reaches the bottom or the pinch closes.

**Poking**
- A finger has to be more than 5 mm in front of a panel before it can poke it, and the poke lasts until it's that far out again.
- If my shoulder is behind a panel and my finger points out through its front, I can't hover over it or poke it, however far through I've gone. Reaching around it to poke its front works. Any other fingertip that gets over 5 mm in front can press, such as one that I raise through a desk panel and lower again.
- A spot is hidden from my finger if another panel lies on top of it in its plane, or is both straight over it within 25 cm and between it and my shoulder, whichever way that panel faces. A near hand doesn't hover there, and a poke there is held but presses nothing. A press that has already begun goes on. A hidden spot can still be dragged and flung, and a button that's laid over the one that I'm touching doesn't hide it.
- A touch that doesn't reach the bottom of the button's travel sinks the button, but doesn't press it.
- The drawn fingertip only sinks with a button while it's over that button. Anywhere else it rests on the panel, even if the press goes on. It's only held by the panel that it landed on, so it can be drawn through a popup on that, or through the panel under a popup that it has slid off.
- A poke that goes 25 cm past the bottom is canceled, and the finger is then free to poke something beyond.
- A poke may slant by up to 56 degrees. Flatter movement of more than 12 mm is a slide, and so is coming out more than 24 mm from where the finger went in or slid to. A slide begins at a flat step, so a poke with none is no slide until it comes out, at any depth or pace and however it turns or zigzags.
- A slide along a way that the panel scrolls starts a scroll. Any other slide cancels the press once it's more than 12 mm plus the panel's margin off the button, or more than 12 mm off the panel. Those are along each axis, so it's farther past a corner. Slides are noticed 12 mm at a time, so a slow one can get up to 12 mm farther first.
- After a slanting poke, a slide is measured from where I landed. But I've only slid off a button or a panel once the fingertip itself is that far off it too, and a drag follows the fingertip for as long as that's over the panel.
- A scroll ends when the hand lets go or slides off the panel. Only a panel's content coasts.

**Pointing and pinching**
- A hand turns near within 10 cm of any panel, on either side, and far beyond 15 cm. It doesn't switch during a poke or a pinch. A far hand can still poke, but a near hand's pinch does nothing. What counts is where the fingertip is as the pinch closes.
- A pinch closes at a gap of 15 mm and opens at 30 mm. The fingers have to be seen open first. It slides as a poke does, once the ray has turned by 1.5 degrees. Opening or closing the fingers by 3 cm excuses a turn of about 5 degrees.
- Drift that's too small to be a slide uses up none of the turn that opening excuses. For that, a turn counts from the first sample in which the gap widens by over 20 mm a second. It becomes drift if the fingers come back, or stop without having parted enough to excuse it.
- If the fingers part within 100 ms of coming back from a wobble, a ray that carries on as it was going, at under twice that pace, is dragging and isn't excused. So a wobbling drag starts as soon as a steady one.
- A pinch's slide is measured on the panel, so it varies with the slant. At 70 degrees, a drag up or down the slope still takes 1.5 degrees, but one across takes about 4.3, and opening the fingers by 3 cm excuses only 3.7 up the slope.
- A pinch lands where the ray pointed when the fingers began to close. If the ray has turned by more than about 5 degrees since then, the hand was moving on, and it lands where the ray is now.
- Each pinch begins afresh when the fingers open from the last, so it never goes by an aim or a gap from before that. Fingers that turn back short of 15 mm haven't pinched, and keep their first aim if they close past the same gap again within 100 ms.
- Unless the hand was moving on, a pinch presses nothing if the button where it lands isn't the one that I was pointing at, or I was pointing at none. It can still scroll. A panel that moves away from my ray doesn't count as my hand moving on.
- Fingers that rest for over 100 ms as they close take a new aim. Narrowing by no more than 2 mm in that time counts as resting, so a pinch that closes at under about 18 mm a second has none of its shift undone. If they take over 2 s to close, only the last 2 s of shift is undone, and at most the last 4,000 samples.
- Until a pinch slides, its cursor and ray stay on the spot where it landed.
- My fingers are parting while their gap is over 2 mm wider than at its narrowest in the last 100 ms, or than at the last sample. README.md says what a drag does meanwhile. A turn of the ray that's excused as they finish closing isn't part of a drag.
- The back of a panel blocks a ray, unless there's a front in its plane at that spot.

**Panels and hands**
- Where buttons overlap, the later one is on top. Replacing or moving a panel doesn't change its order among panels in one plane, which README.md gives. A button is cut off at its panel's edge.
- Movement is measured against each panel, so one that's carried can be poked, and one that glides onto a still finger is pressed. A panel that moves 10 cm or turns 30 degrees between updates counts as removed and added again. For a finger that's approaching or poking, so does one whose spot under the fingertip moves 10 cm. That's the nearest spot if the fingertip is past the edge, and the last one that it was seen over during a loss. Panels are followed through a brief loss too, as long as updates keep coming, so their steps don't add up to a jump.
- A change to a button's travel or to a panel's scrolling applies from the next tracked sample, even in the middle of a press. If scrolling is turned off during a scroll, the content stays put until the hand lets go. If it's turned on after a slide, the content makes that slide up. A panel whose center moves under a still finger is being dragged, even if it has only grown.
- If an update finds a panel or a button gone, its press is canceled at the next tracked sample, even if it's back by then, and the rest of that poke presses nothing behind it. Nor do I hover behind a panel that went, until I draw back past where it was. A panel or an ordinary button that goes and comes back between two updates keeps its press.
- A sample counts as lost if its confidence is under 0.5 or NaN, or if any of its positions isn't finite. More than 200 ms between tracked samples is a loss too, even with no updates between them. A shorter one isn't, unless an update says so.
- A poke or a pinch that begins during a loss starts a press if the tracked samples on either side are at most 50 ms apart, and within the grace period. After a longer loss it presses nothing. Letting go during any loss cancels.
- Hands are independent. Two on one button each activate it, and two that drag one panel each report their own movement.

**Near misses**
- A spot on a panel that's on no button counts as on the nearest one within the panel's margin, for hovers, pokes and pinches. The distance is a straight line to the nearest part that isn't cut off by the panel's edge or the window's.
- In a tie, the one that would lie on top wins. To allow for rounding, distances within a nanometer are a tie, and a button with under 2 nm showing is all cut off.
- The cursor stays at the real spot. The button sinks, but the drawn fingertip rests on the panel, since it isn't over the button (rule 7).
- Only a spot inside the window can count as on a content button (rule 8).
- If the nearest part of that button is hidden from my finger, or another panel is in the way of a ray from my hand to it, I hover over nothing and press nothing (rule 1). The next nearest doesn't take its place.
- The real spot settles whether a hand can drag, and whether it's catching. So a near miss of an ordinary button from inside the window can still drag the content, and presses nothing if that's coasting.
- A margin starts at zero, and has to be finite and not below zero. It lasts until its panel is removed.
- A new margin applies from the next tracked sample, even in the middle of a press. A press that a smaller one leaves too far from its button is canceled as `slid_off`.

**Content**
- A content button is cut off at the window's edge, so a slide that gets more than 12 mm plus the margin past that edge cancels its press. Ordinary buttons lie on top.
- Putting a panel or its content again keeps the offset, within the new limits. Either is refused if it would leave two of the panel's buttons with one id. Removing either forgets the offset and any coasting, and cancels a press on a content button as `removed`, even if it's put back at once. Moving a button into or out of the content cancels its press too.
- Setting the offset brings it within the limits and stops any coasting, and a drag carries on from there. It works along both axes, whichever ways the panel scrolls. An infinite offset is refused, as NaN is.
- A hand loses its content button whenever the offset changes, even if it changes back before the next sample. A press is canceled as `became_scroll` at that hand's next tracked sample, and the hand can still drag.

**Dragging content**
- On a panel with content, only a poke or a pinch that lands in the window, and not on an ordinary button, can scroll. That's settled as it lands, and the drag may then leave the window.
- The offset follows the scroll events, and movement past a limit is dropped.
- Of the hands that drag, the one whose scroll started first moves the content, even through a brief loss. In a tie, that's the one that was updated first. When it ends, the next carries on with no jump or coasting. So a step of its own that began before then, as across a brief loss, is dropped.
- A drag whose pointer is reset gives way at that pointer's next update, or after the grace period if there's none.

**Coasting**
- Content coasts when the last hand that's dragging it lets go in view or slides off the panel, and after no other ending.
- It sets off at the hand's average speed over the last 100 ms, or since it landed if that's less. Those end as a finger gets 5 mm in front, or as a pinch's fingers begin to part, which is before a brief loss that they come back from wider.
- That movement has to be a slide that would start a scroll: for a poke, flatter than 56 degrees, and more than 12 mm along the ways that the panel scrolls. So a finger that's nowhere that flat in those 100 ms never flings, however deep it was and wherever it comes out.
- It slows evenly to a stop in the content's `coast_time`, and each axis stops dead at its limit, even if the content then grows.
- Putting the panel or its content again keeps its coasting, along the ways that it still scrolls. A new `coast_time` applies to the next flick.
- A clock that goes back, as it may after a reset, doesn't move it back. If that's by more than the coast has left, it goes to its end.
- A poke or a pinch that lands on content is a catch if that's coasting, or has coasted at all since that hand's previous tracked sample, whatever stopped it. It stops the content and presses nothing, and may still drag. "Since" goes by the order of the calls. Removing the content and putting it back counts as stopping it, but a panel that's put back is new.
- A hand that was already resting there only stops it by dragging.
