// What one poke or pinch has turned out to be. Only this module reports presses, so the order in
// which they can happen is all here.

import ./panel { Target }
import ./surface { Vec2 }

// Each `pressed` is followed by exactly one `activated` or `canceled` for the same button. Each
// `scroll_started` is followed by exactly one `scroll_ended`. A Text is a panel's id.
pub type Event =
  | hover_started(Target)
  | hover_ended(Target)
  | pressed(Target)
  | activated(Target)  // The press was completed, so do what the button says.
  | canceled(Target, Reason)
  | scroll_started(Text)
  | scrolled(Text, Vec2)  // The hand dragged this far. Any content's offset follows by itself.
  | scroll_ended(Text)

pub type Reason =
  | became_scroll  // The hand began to scroll, or the content that its button is on moved.
  | slid_off
  | pushed_through
  | removed        // The button or its panel was removed, or the panel jumped.
  | tracking_lost  // The hand was lost for longer than the grace period, or let go while unseen.
  | reset

// A gesture gets its button as it lands, and can lose it but never gain another.
pub type Gesture = inert | touching(Target) | pressing(Target) | scrolling(Text)

// Returns the button that's being touched or pressed.
pub fn Gesture.target(self) -> read Target? {
  match self {
    :touching(target) | :pressing(target) => target
    :inert | :scrolling(_) => none
  }
}

pub fn Gesture.press(edit self, edit events: List<Event>) {
  :touching(target) = self else return
  events.push(:pressed(target))
  self = :pressing(target)
}

pub fn Gesture.start_scroll(edit self, panel: Str, edit events: List<Event>) {
  @cancel(:became_scroll, edit events)
  events.push(:scroll_started(panel))
  self = :scrolling(panel)
}

// Ends the gesture because the hand was seen to let go.
pub fn Gesture.complete(edit self, edit events: List<Event>) {
  match self {
    :pressing(target) => events.push(:activated(target))
    :scrolling(panel) => events.push(:scroll_ended(panel))
    :inert | :touching(_) => {}
  }

  self = :inert
}

// Ends the gesture without activating anything.
pub fn Gesture.cancel(edit self, reason: Reason, edit events: List<Event>) {
  match self {
    :pressing(target) => events.push(:canceled(target, reason))
    :scrolling(panel) => events.push(:scroll_ended(panel))
    :inert | :touching(_) => {}
  }

  self = :inert
}

// The claims about events are written in these terms.

pub spec fn presses(events: [Event], target: Target) -> Int {
  events.count(event => event == :pressed(target))
}

pub spec fn activations(events: [Event], target: Target) -> Int {
  events.count(event => event == :activated(target))
}

pub spec fn cancellations(events: [Event], target: Target) -> Int {
  events.count(event => event is :canceled(canceled, _) and canceled == target)
}

// How many more presses of a button have begun than have ended.
pub spec fn open_presses(events: [Event], target: Target) -> Int {
  presses(events, target) - activations(events, target) - cancellations(events, target)
}

pub spec fn Gesture.open_presses(self, target: Target) -> Int {
  if self == :pressing(target) { 1 } else { 0 }
}

// How many more scrolls of a panel have begun than have ended.
pub spec fn open_scrolls(events: [Event], panel: Text) -> Int {
  events.count(event => event is :scroll_started(id) and id == panel)
    - events.count(event => event is :scroll_ended(id) and id == panel)
}

pub spec fn Gesture.open_scrolls(self, panel: Text) -> Int {
  if self == :scrolling(panel) { 1 } else { 0 }
}

spec fn scroll_events(events: [Event]) -> Int {
  events.count(event => event is :scroll_started(_) | :scrolled(_, _) | :scroll_ended(_))
}

// Whether the new events tell of each scroll that begins or ends as a gesture turns into `next`. If
// they tell of any scrolling, they activate nothing, and the gesture is left with no button.
pub spec fn Gesture.scrolls_safely_to(
  self,
  next: Gesture,
  before: [Event],
  after: [Event],
) -> Bool {
  (every panel: Text {
    open_scrolls(after, panel) - open_scrolls(before, panel)
      == next.open_scrolls(panel) - @open_scrolls(panel)
  })
    and (scroll_events(after) == scroll_events(before)
      or (next.target() is none and @activates_only_if(false, before, after)))
}

// Whether a gesture may turn into `next` while the events grow from `before` to `after`. It gains
// no button and presses no other, and the events tell of each press that begins or ends.
pub spec fn Gesture.leads_to(self, next: Gesture, before: [Event], after: [Event]) -> Bool {
  (next.target() is none or next.target() == @target()) and every target: Target {
    (presses(after, target) == presses(before, target) or @target() == target)
      and open_presses(after, target) - open_presses(before, target)
        == next.open_presses(target) - @open_presses(target)
  }
}

// The same, where nothing is pressed or activated.
pub spec fn Gesture.drifts_to(self, next: Gesture, before: [Event], after: [Event]) -> Bool {
  @leads_to(next, before, after)
    and (next is not :pressing(_) or next == self)
    and every target: Target {
      presses(after, target) == presses(before, target)
        and activations(after, target) == activations(before, target)
    }
}

// Whether the only new activation, if there is one, is of the button that this gesture was
// pressing, and `has_let_go` is true.
pub spec fn Gesture.activates_only_if(
  self,
  has_let_go: Bool,
  before: [Event],
  after: [Event],
) -> Bool {
  every target: Target {
    activations(after, target)
      <= activations(before, target) + if has_let_go { @open_presses(target) } else { 0 }
  }
}

// Whether a gesture is left with no button, and the new events activate nothing.
pub spec fn Gesture.is_dropped(self, next: Gesture, before: [Event], after: [Event]) -> Bool {
  next.target() is none and @activates_only_if(false, before, after)
}

// Whether the new events say nothing of any press or scroll.
pub spec fn are_hovers(before: [Event], after: [Event]) -> Bool {
  Gesture.inert.drifts_to(:inert, before, after)
    and Gesture.inert.scrolls_safely_to(:inert, before, after)
    and scroll_events(after) == scroll_events(before)
}

// Whether a gesture on a button does just what the hand asks. Letting go activates the button if it
// was pressed. Otherwise the gesture goes on, and presses the button once it's down.
pub spec fn Gesture.obeys(
  self,
  next: Gesture,
  target: Target,
  effort: Effort,
  before: [Event],
  after: [Event],
) -> Bool {
  cancellations(after, target) == cancellations(before, target)
    and activations(after, target) - activations(before, target)
      == (if effort is :let_go { @open_presses(target) } else { 0 })
    and next == match effort {
      :part_way => self
      :down => :pressing(target)
      :let_go => :inert
    }
}

// What a hand is doing with its button.
pub spec type Effort = part_way | down | let_go
