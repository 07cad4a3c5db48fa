// The panels that hands can reach. Each is checked as it comes in.

part margin

import ./floats
import ./panel {
  BadContent, BadMargin, BadOffset, BadPanel, Button, Content, Cursor, Panel, Scrolling, Target,
  Window, are_apart, are_distinct_and_can_sink, check_apart, has_id,
}
import ./rectangle { Rectangle }
import ./scroll { Pull, Scroll }
import ./slot { Slot }
import ./surface { Surface, Vec2, Vec3, is_within }
import ./tick { ContentId, DragId, Tick }

// A panel that has been checked, with its place in space worked out.
pub type Placed {
  pub readonly panel: Panel,
  pub readonly surface: Surface,
  slot: Slot = Slot.new(),
  pub readonly margin: F64 = 0.0,
}
  claim 0.0 <= @margin < F64.infinity()
  claim identical(Surface.of(@panel.center, @panel.size, @panel.facing, @panel.up), some(@surface))
  claim are_distinct_and_can_sink(@panel.buttons) and are_distinct_and_can_sink(@content_buttons())
  claim are_apart(@panel.buttons, @content_buttons())

pub type Scene { internal readonly panels: Map<Text, Placed>, internal readonly tick: Tick = 0 }
  claim every id, placed in @panels { placed.panel.id == id }

  // Content can't move, or be replaced, and look afterward as if it had stood still.
  claim every method {
    @tick >= old @tick and every id: Text {
      if @scroll_of(id) is some(scroll) {
        scroll.id.put_at > old @tick
          or ((old self).scroll_of(id) is some(before) and scroll.follows(before))
      }
    }
  }

  claim every _, placed in @panels {
    placed.slot.scroll is not some(scroll) or scroll.id.put_at <= @tick
  }

  // Whatever stops content, a hand that was last seen before then can tell that it has coasted.
  claim every method {
    every id: Text {
      if @panels.get(id) is some(placed) {
        placed.slot.remembers_coasting_of((old self).panels.get(id)?.slot, old @tick)
      }
    }
  }

  claim @tick >= 0 and every _, placed in @panels { placed.slot.coasted_tick <= @tick }

pub fn Scene.new() -> Scene { Scene { panels: Map() } }

// Adds a panel, or replaces the one with the same id. That's how to move it or change its buttons.
// It keeps its margin, and any content, with its offset and its coasting.
pub fn Scene.put(edit self, take panel: Panel) fails BadPanel {
  claim succeeds
    == ((old panel).is_sound()
      and if (old self).content_of((old panel).id) is some(content) {
        are_apart((old panel).buttons, content.buttons)
      })

  claim if fails {
    identical(self, old self)
  } else {
    identical(@get((old panel).id), some(old panel))
  }

  claim every id: Text {
    id == (old panel).id or identical(@get(id), (old self).get(id))
  }

  claim every id: Text {
    identical(@content_of(id), (old self).content_of(id))
      and identical(@offset_of(id), (old self).offset_of(id))
  }

  claim every id: Text {
    is_new = succeeds and id == (old panel).id and (old self).get(id) is none
    identical(@margin_of(id), if is_new { some(0.0) } else { (old self).margin_of(id) })
  }

  // A new panel goes last, and one that's replaced keeps its place. The order settles ties.
  claim if succeeds {
    @order()
      == (old self).order() + if (old @panels).has((old panel).id) { [] } else { [(old panel).id] }
  }

  surface = panel.checked_surface()
  id = panel.id
  if edit @panels.get(id) is some(placed) {
    check_apart(panel.buttons, placed.content_buttons())
    if edit placed.slot.to_change(edit @tick) is some(scroll) { scroll.coast_only(panel.scrolling) }
    (placed.panel, placed.surface) = (panel, surface)
  } else {
    @panels[id] = Placed { panel, surface }
  }
}

// Gives a panel content, or replaces what it has. That keeps its offset, within the new limits, and
// its coasting. Its buttons are refused as a panel's are.
pub fn Scene.put_content(edit self, panel: Str, take content: Content) fails BadContent | BadPanel {
  claim succeeds
    == ((old self).get(panel) is some(under)
      and (old content).is_sound()
      and are_apart(under.buttons, (old content).buttons))
  claim if fails {
    identical(self, old self)
  } else {
    identical(@content_of(panel), some(old content))
      and @offset_of(panel) is some(offset)
      and (old content).is_nearest_allowed(offset, (old self).offset_of(panel) else Vec2.zero())
  }

  claim @changes_only_content_of(panel, old self)

  edit placed = @panels.get(panel) else fail BadContent.no_panel
  content.check()
  check_apart(placed.panel.buttons, content.buttons)
  placed.slot.put(content, edit @tick)
}

// Removes a panel's content and returns it, or returns none if there isn't any.
pub fn Scene.remove_content(edit self, panel: Str) -> Content? {
  claim identical(result, (old self).content_of(panel)) and @content_of(panel) is none
  claim @changes_only_content_of(panel, old self)

  edit placed = @panels.get(panel) else return none
  placed.slot.remove(edit @tick)
}

// Removes a panel and returns it, or returns none if there's no such panel.
pub fn Scene.remove(edit self, id: Str) -> Panel? {
  claim identical(result, (old self).get(id)) and @get(id) is none
  claim identical(@panels.entry_list(), (old @panels).entry_list().filter(entry => entry.key != id))

  removed = @get(id)

  // This keeps the others in order, which is what settles ties between them.
  @panels.retain((other, _) => other != id)
  removed
}

pub fn Scene.get(self, id: Str) -> Panel? { @panels.get(id)?.panel }

pub fn Scene.content_of(self, panel: Str) -> Content? { @panels.get(panel)?.slot.scroll?.content }

// Returns what to add to the centers of a panel's content buttons, or none if it has no content.
pub fn Scene.offset_of(self, panel: Str) -> Vec2? {
  claim if @content_of(panel) is some(content) {
    result is some(offset) and content.allows(offset)
  } else {
    result is none
  }

  @panels.get(panel)?.slot.scroll?.offset
}

pub fn Scene.is_coasting(self, panel: Str) -> Bool {
  @panels.get(panel) is some(placed) and placed.slot.is_coasting()
}

// Moves a panel's content, as far as its limits allow, and stops any coasting.
pub fn Scene.set_offset(edit self, panel: Str, offset: Vec2) fails BadOffset {
  claim succeeds == (offset.is_finite() and (old self).content_of(panel) is not none)
  claim if succeeds {
    @content_of(panel) is some(content)
      and @offset_of(panel) is some(given)
      and content.is_nearest_allowed(given, offset)
      and not @is_coasting(panel)
  }

  claim if fails { identical(self, old self) }
  claim @changes_only_content_of(panel, old self)

  if not offset.is_finite() { fail :not_finite }
  edit placed = @panels.get(panel) else fail :no_content
  edit scroll = placed.slot.to_change(edit @tick) else fail :no_content
  scroll.set(offset)
}

internal fn Scene.advance(edit self, now: Duration) {
  for _, edit placed in @panels {
    invariant every id: Text {
      if @scroll_of(id) is some(scroll) {
        (old self).scroll_of(id) is some(before) and scroll.follows(before)
      }
    }

    if edit placed.slot.to_change(edit @tick) is some(scroll) { scroll.advance(now) }
  }
}

// These pass a hand's doings on to a panel's content, which may have gone since the hand landed.

internal fn Scene.stop_coasting(edit self, panel: Str) {
  edit placed = @panels.get(panel) else return
  if edit placed.slot.to_change(edit @tick) is some(scroll) { scroll.stop() }
}

internal fn Scene.drag(edit self, panel: Str, now: Duration, pull: Pull) {
  edit placed = @panels.get(panel) else return
  if edit placed.slot.to_change(edit @tick) is some(scroll) { scroll.drag(now, pull) }
}

internal fn Scene.withdraw(edit self, panel: Str, drag: DragId) {
  edit placed = @panels.get(panel) else return
  placed.slot.withdraw(drag)
}

internal fn Scene.begin_drag(edit self) -> DragId {
  @tick += 1
  DragId { begun_at: @tick }
}

internal fn Scene.has_panel_within(self, distance: F64, point: Vec3) -> Bool {
  @panels.any((_, placed) => placed.surface.distance_to(point) <= distance)
}

// Returns the panel that's on top at a point of this one. Of fronts in one plane, that's the last.
internal fn Scene.top_at(self, panel: Str, point: Vec2) -> Str {
  under = @panels.get(panel) else return panel
  var top = panel
  for id, placed in @panels {
    if placed.surface.overlaps_at(under.surface, point) or id == panel { top = id }
  }

  top
}

// Whether a point of a panel has another lying on it, or one over it that's within `range` and in
// the way of the shoulder. Being over it isn't enough, since a screen is over a sloping keyboard.
internal fn Scene.hides(self, panel: Str, point: Vec2, shoulder: Vec3, range: F64) -> Bool {
  under = @panels.get(panel) else return false
  (spot, above) = (under.surface.to_world(point), under.surface.to_world(point, range))
  @top_at(panel, point) != panel or @panels.any((id, other) => {
    other.surface.is_between(spot, above)
      and other.surface.is_between(spot, shoulder)
      and not (id == panel or other.surface.shares_plane_with(under.surface))
  })
}

internal fn Scene.target_under(self, cursor: Cursor) -> Target? {
  button = try (try @panels.get(cursor.panel)).button_for(cursor.point)
  Target { panel: cursor.panel, button: button.id }
}

// Returns the button on top at a point. Any part of one that's past the panel's edge is cut off, as
// is any part of a content button that's past the window's.
pub fn Placed.button_at(self, point: Vec2) -> read Button? {
  claim if not @surface.contains(point) {
    result is none
  } else if @pane_at(point) is some(pane) {
    is_on_top(result, @content_buttons(), point - pane.offset)
  } else {
    is_on_top(result, @panel.buttons, point)
  }

  claim if result is some(top) {
    identical(@button(top.id), result)
      and identical(@pane_of(top.id), @pane_at(point))
      and shows_at(top, point, @pane_at(point))
  }

  if not @surface.contains(point) { return none }
  if @pane_at(point) is some(pane) {
    return @content_buttons().last_where(button => button.contains(point - pane.offset))
  }

  @panel.buttons.last_where(button => button.contains(point))
}

pub fn Placed.button(self, id: Str) -> read Button? {
  claim if result is some(found) { found.id == id and found.travel > 0.0 }
  claim (result is none) == not (has_id(@panel.buttons, id) or has_id(@content_buttons(), id))

  if @panel.buttons.first_where(button => button.id == id) is some(found) { return found }
  @content_buttons().first_where(button => button.id == id)
}

fn Placed.content_buttons(self) -> [Button] {
  if @slot.scroll is some(scroll) { scroll.content.buttons } else { [] }
}

// A window, and where its content stands behind it. The rest is from its Scroll.
pub data Pane { window: Window, offset: Vec2, content: ContentId, moves: Int }

pub fn Placed.pane(self) -> Pane? {
  scroll = try @slot.scroll
  window = scroll.content.window
  Pane { window, offset: scroll.offset, content: scroll.id, moves: scroll.moves }
}

// Returns the pane if a point is in the window, and not on an ordinary button.
pub fn Placed.pane_at(self, point: Vec2) -> Pane? {
  pane = try @pane()
  is_covered = @panel.buttons.any(button => button.contains(point))
  if pane.window.contains(point) and not is_covered { pane } else { none }
}

// Whether a hand that lands at a point is catching the content, and so takes no button.
pub fn Placed.is_catch_at(self, point: Vec2, seen_tick: Tick) -> Bool {
  @slot.has_coasted_since(seen_tick) and @pane_at(point) is not none
}

// Returns the pane that a button is behind, or none for an ordinary button.
pub fn Placed.pane_of(self, button: Str) -> Pane? {
  pane = try @pane()
  if @panel.buttons.any(each => each.id == button) { none } else { pane }
}

// Returns the ways that a hand can scroll. Where there's content, it has to have landed on that.
pub fn Placed.scrolling_for(self, has_landed_on_content: Bool) -> Scrolling {
  if @slot.scroll is none or has_landed_on_content { @panel.scrolling } else { :off }
}

// Whether a point is within `margin` of what shows of a button. A content button has a `pane`.
pub fn shows_at(button: Button, point: Vec2, pane: Pane?, margin: F64 = 0.0) -> Bool {
  front = pane else return button.contains(point, margin)
  front.window.contains(point, margin) and button.contains(point - front.offset, margin)
}

// The claims are written in these terms.

// Whether `found` is the last of the buttons that holds a point, or is none because none does.
spec fn is_on_top(found: Button?, buttons: [Button], point: Vec2) -> Bool {
  top = found else return not buttons.any(each => each.contains(point))
  top.contains(point) and any i in 0..buttons.size {
    identical(buttons[i], top)
      and every later in i + 1..buttons.size { not buttons[later].contains(point) }
  }
}

spec fn Scene.scroll_of(self, panel: Str) -> Scroll? { @panels.get(panel)?.slot.scroll }

spec fn Scene.changes_only_content_of(self, panel: Str, before: Scene) -> Bool {
  every id: Text {
    identical(@get(id), before.get(id))
      and identical(@margin_of(id), before.margin_of(id))
      and (id == panel or identical(@panels.get(id), before.panels.get(id)))
  }
}

// The same scene, once its content has coasted until `now`.
internal spec fn Scene.advanced(self, now: Duration) -> Scene {
  var scene = self
  scene.advance(now)
  scene
}

spec fn Scene.order(self) -> [Text] { @panels.entry_list().map(entry => entry.key) }

// How far a point is in front of a panel's plane, or none if there's no such panel.
internal spec fn Scene.height_over(self, panel: Text, point: Vec3) -> F64? {
  (try @panels.get(panel)).surface.to_local(point).z
}

internal spec fn Scene.are_in_one_plane(self, a: Text, b: Text) -> Bool {
  a == b
    or (@surface_of(a) is some(one)
      and @surface_of(b) is some(other)
      and one.shares_plane_with(other))
}

internal spec fn Scene.surface_of(self, panel: Text) -> Surface? { @panels.get(panel)?.surface }

// Whether a button is the one on top at a point of its panel.
internal spec fn Scene.has_on_top(self, target: Target, point: Vec2) -> Bool {
  @panels.get(target.panel) is some(placed)
    and placed.button_at(point) is some(top)
    and top.id == target.button
}

// Whether a point counts as on a button, and a hand that lands there isn't catching the content.
internal spec fn Scene.offers(self, target: Target, point: Vec2, seen_tick: Tick) -> Bool {
  @panels.get(target.panel) is some(placed)
    and placed.button_for(point)?.id == target.button
    and not placed.is_catch_at(point, seen_tick)
}

// A content button is only offered inside the window, and never if the content has coasted since.
pub proof fn offers_only_what_shows_and_stands(
  scene: Scene,
  target: Target,
  point: Vec2,
  seen_tick: Tick,
) {
  claim if scene.offers(target, point, seen_tick)
      and scene.get(target.panel) is some(panel)
      and scene.content_of(target.panel) is some(content)
      and has_id(content.buttons, target.button) {
    is_within(content.window.size, point - content.window.center, 0.0)
      and not panel.buttons.any(each => each.contains(point))
      and not scene.is_coasting(target.panel)
      and scene.panels.get(target.panel) is some(placed)
      and placed.slot.coasted_tick <= seen_tick
      and scene.pane_of(target) is not none
  }
}

internal spec fn Scene.pane_of(self, target: Target) -> Pane? {
  (try @panels.get(target.panel)).pane_of(target.button)
}

// Whether a button is an ordinary one in both, or is on the same content, which hasn't moved.
pub spec fn has_stood_still(before: Pane?, after: Pane?) -> Bool {
  was = before else return after is none
  after is some(pane)
    and pane.content == was.content
    and pane.moves == was.moves
    and pane.offset == was.offset
}

internal spec fn Scene.button_of(self, target: Target) -> Button? {
  (try @panels.get(target.panel)).button(target.button)
}

// Whether a point is at or past the bottom of a button's travel.
internal spec fn Scene.is_at_bottom(self, target: Target, point: Vec3) -> Bool {
  @button_of(target) is some(button)
    and @height_over(target.panel, point) is some(z)
    and -z >= button.travel
}
