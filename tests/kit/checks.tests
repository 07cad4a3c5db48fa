// What tests compare the answers with.

import thinair { Event, Reason, Target, Vec2, Vec3 }
import vectors { vec2 }

// The events of a press that activates a button.
pub fn click(target: Target) -> List<Event> { [:pressed(target), :activated(target)] }

// The events of one that's canceled.
pub fn lost(target: Target, reason: Reason) -> List<Event> {
  [:pressed(target), :canceled(target, reason)]
}

// The events that begin and end a scroll of the keypad.
pub const one_scroll: List<Event> = [:scroll_started("pad"), :scroll_ended("pad")]

// Adds up the scrolling in some events, and returns that with the other events.
pub fn total_scroll(events: [Event]) -> (Vec2, List<Event>) {
  var total = vec2(0.0, 0.0), others = List<Event>()
  for event in events {
    if event is :scrolled(_, movement) { total += movement } else { others.push(event) }
  }

  (total, others)
}

pub fn is_near(a: Vec3?, b: Vec3) -> Bool { a is some(point) and (point - b).length() < 1e-9 }

// What the events so far say is going on, to check that they come in an order that makes sense.
pub data Ledger { hovered: Target? = none, pressed: Target? = none, scrolling: Text? = none }

// Takes an event, and returns whether it could come next.
pub fn Ledger.accepts(edit self, event: Event) -> Bool {
  is_idle = @pressed is none and @scrolling is none
  match event {
    :hover_started(target) => replace(edit @hovered, target) is none
    :hover_ended(target) => @hovered.take() == target and @pressed is none
    :pressed(target) => replace(edit @pressed, target) is none and is_idle and @hovered == target
    :activated(target) | :canceled(target, _) => @pressed.take() == target
    :scroll_started(panel) => replace(edit @scrolling, panel) is none and is_idle
    :scrolled(panel, movement) => @scrolling == panel and movement.is_finite()
    :scroll_ended(panel) => @scrolling.take() == panel
  }
}
