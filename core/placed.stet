// A panel as the scene keeps it, and which of its buttons is where.

part margin

import ./floats
import ./panel {
  BadContent, BadPanel, Button, Content, Panel, Scrolling, Window, are_apart,
  are_distinct_and_can_sink, check_apart, has_id,
}
import ./rectangle { Rectangle }
import ./scroll { Pull }
import ./slot { Slot }
import ./surface { Surface, Vec2 }
import ./tick { ContentId, DragId, Tick }

// A panel that has been checked, with its place in space worked out.
pub type Placed {
  pub readonly panel: Panel,
  pub readonly surface: Surface,
  pub readonly slot: Slot = Slot.new(),
  pub readonly margin: F64 = 0.0,
}
  claim 0.0 <= @margin < F64.infinity()
  claim identical(Surface.of(@panel.center, @panel.size, @panel.facing, @panel.up), some(@surface))
  claim are_distinct_and_can_sink(@panel.buttons) and are_distinct_and_can_sink(@content_buttons())
  claim are_apart(@panel.buttons, @content_buttons())

pub fn Placed.new(take panel: Panel) -> Placed fails BadPanel {
  surface = panel.checked_surface()
  Placed { panel, surface }
}

// In these, `tick` is the scene's.

pub fn Placed.replace_panel(edit self, take panel: Panel, edit tick: Tick) fails BadPanel {
  surface = panel.checked_surface()
  check_apart(panel.buttons, @content_buttons())
  if edit @slot.to_change(edit tick) is some(scroll) { scroll.coast_only(panel.scrolling) }
  (@panel, @surface) = (panel, surface)
}

pub fn Placed.put_content(edit self, take content: Content, edit tick: Tick)
    fails BadContent | BadPanel {
  content.check()
  check_apart(@panel.buttons, content.buttons)
  @slot.put(content, edit tick)
}

pub fn Placed.remove_content(edit self, edit tick: Tick) -> Content? { @slot.remove(edit tick) }

// These do nothing if there's no content.

pub fn Placed.set_offset(edit self, offset: Vec2, edit tick: Tick) {
  if edit @slot.to_change(edit tick) is some(scroll) { scroll.set(offset) }
}

pub fn Placed.advance(edit self, now: Duration, edit tick: Tick) {
  if edit @slot.to_change(edit tick) is some(scroll) { scroll.advance(now) }
}

pub fn Placed.stop_coasting(edit self, edit tick: Tick) {
  if edit @slot.to_change(edit tick) is some(scroll) { scroll.stop() }
}

pub fn Placed.drag(edit self, now: Duration, pull: Pull, edit tick: Tick) {
  if edit @slot.to_change(edit tick) is some(scroll) { scroll.drag(now, pull) }
}

pub fn Placed.withdraw(edit self, drag: DragId) { @slot.withdraw(drag) }

// Returns the button on top at a point. Any part of one that's past the panel's edge is cut off, as
// is any part of a content button that's past the window's.
pub fn Placed.button_at(self, point: Vec2) -> read Button? {
  claim if not @surface.contains(point) {
    result is none
  } else if @pane_at(point) is some(pane) {
    is_on_top(result, @content_buttons(), point - pane.offset)
  } else {
    is_on_top(result, @panel.buttons, point)
  }

  claim if result is some(top) {
    identical(@button(top.id), result)
      and identical(@pane_of(top.id), @pane_at(point))
      and shows_at(top, point, @pane_at(point))
  }

  if not @surface.contains(point) { return none }
  if @pane_at(point) is some(pane) {
    return @content_buttons().last_where(button => button.contains(point - pane.offset))
  }

  @panel.buttons.last_where(button => button.contains(point))
}

pub fn Placed.button(self, id: Str) -> read Button? {
  claim if result is some(found) { found.id == id and found.travel > 0.0 }
  claim (result is none) == not (has_id(@panel.buttons, id) or has_id(@content_buttons(), id))

  if @panel.buttons.first_where(button => button.id == id) is some(found) { return found }
  @content_buttons().first_where(button => button.id == id)
}

fn Placed.content_buttons(self) -> [Button] {
  if @slot.scroll is some(scroll) { scroll.content.buttons } else { [] }
}

// A window, and where its content stands behind it. The rest is from its Scroll.
pub data Pane { window: Window, offset: Vec2, content: ContentId, moves: Int }

pub fn Placed.pane(self) -> Pane? {
  scroll = try @slot.scroll
  window = scroll.content.window
  Pane { window, offset: scroll.offset, content: scroll.id, moves: scroll.moves }
}

// Returns the pane if a point is in the window, and not on an ordinary button.
pub fn Placed.pane_at(self, point: Vec2) -> Pane? {
  pane = try @pane()
  is_covered = @panel.buttons.any(button => button.contains(point))
  if pane.window.contains(point) and not is_covered { pane } else { none }
}

// Returns the pane that a button is behind, or none for an ordinary button.
pub fn Placed.pane_of(self, button: Str) -> Pane? {
  pane = try @pane()
  if @panel.buttons.any(each => each.id == button) { none } else { pane }
}

// Whether a hand that lands at a point is catching the content, and so takes no button.
pub fn Placed.is_catch_at(self, point: Vec2, seen_tick: Tick) -> Bool {
  @slot.has_coasted_since(seen_tick) and @pane_at(point) is not none
}

// Returns the ways that a hand can scroll. Where there's content, it has to have landed on that.
pub fn Placed.scrolling_for(self, has_landed_on_content: Bool) -> Scrolling {
  if @slot.scroll is none or has_landed_on_content { @panel.scrolling } else { :off }
}

// Whether a point is within `margin` of what shows of a button. A content button has a `pane`.
pub fn shows_at(button: Button, point: Vec2, pane: Pane?, margin: F64 = 0.0) -> Bool {
  front = pane else return button.contains(point, margin)
  front.window.contains(point, margin) and button.contains(point - front.offset, margin)
}

// The claims about buttons are written in these terms.

// Whether `found` is the last of the buttons that holds a point, or is none because none does.
spec fn is_on_top(found: Button?, buttons: [Button], point: Vec2) -> Bool {
  top = found else return not buttons.any(each => each.contains(point))
  top.contains(point) and any i in 0..buttons.size {
    identical(buttons[i], top)
      and every later in i + 1..buttons.size { not buttons[later].contains(point) }
  }
}

// Whether a button is an ordinary one in both, or is on the same content, which hasn't moved.
pub spec fn has_stood_still(before: Pane?, after: Pane?) -> Bool {
  was = before else return after is none
  after is some(pane)
    and pane.content == was.content
    and pane.moves == was.moves
    and pane.offset == was.offset
}
