// Checks that events come in an order that makes sense.

import thinair { Event, Target }

// What the events so far say is going on.
pub data Ledger { hovered: Target? = none, pressed: Target? = none, scrolling: Text? = none }

// Takes an event, and returns whether it could come next.
pub fn Ledger.accepts(edit self, event: Event) -> Bool {
  is_idle = @pressed is none and @scrolling is none
  match event {
    :hover_started(target) => replace(edit @hovered, target) is none
    :hover_ended(target) => @hovered.take() == target and @pressed is none
    :pressed(target) => replace(edit @pressed, target) is none and is_idle and @hovered == target
    :activated(target) | :canceled(target, _) => @pressed.take() == target
    :scroll_started(panel) => replace(edit @scrolling, panel) is none and is_idle
    :scrolled(panel, movement) => @scrolling == panel and movement.is_finite()
    :scroll_ended(panel) => @scrolling.take() == panel
  }
}
