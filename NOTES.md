# Notes

## Open questions
- **Does a release count if it happened during a brief loss of tracking?** The spec says that lost tracking "never completes" a press, so here it doesn't. A press survives a brief loss only if the hand is still pressing when it's seen again. The cost is that one dropped sample, just as the finger leaves, loses that click.
- **Does a press start if the finger crossed the panel, or the pinch closed, during a brief loss?** Here it doesn't, since nobody saw whether the finger came from the front.
- **When is a press complete?** The spec lets a press be canceled, so here a button is activated when it's let go, and not when it reaches the bottom.

## Rules that must always hold
1. My finger only presses a button if it came from the front, however fast it went through.
2. One poke or pinch activates at most one button, and that's the one that it landed on.
3. Losing my hand never activates anything. A press outlasts a brief loss, and is canceled after the grace period.
4. Scrolling never activates a button.
5. No button sticks: every press ends exactly once, as activated or canceled.
6. A pinch presses what I was pointing at before my fingers began to close.
7. My fingertip is never drawn through the panel that it's touching, and a button never sinks past its travel.
