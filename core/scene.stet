// The panels that hands can reach. Each is checked as it comes in.

part margin

import vectors { vec2, vec3 }
import ./floats
import ./rectangle { Rectangle }
import ./scroll { Pull, Scroll }
import ./surface { Surface, Vec2, Vec3, is_position, is_within }

// A rectangle on a panel. Its center is measured from the panel's, with x right and y up. Its face
// rests level with the panel, and it's pressed once it has been pushed in by `travel`.
pub data Button { id: Text, center: Vec2, size: Vec2, travel: F64 = 0.008 }

// Which ways a panel's content can be dragged.
pub type Scrolling = off | horizontal | vertical | both

// Returns the part of a movement that scrolls.
internal fn Scrolling.part_of(self, movement: Vec2) -> Vec2 {
  match self {
    :off => vec2(0.0, 0.0)
    :horizontal => vec2(movement.x, 0.0)
    :vertical => vec2(0.0, movement.y)
    :both => movement
  }
}

// The rectangle on a panel that its content shows through, measured as its buttons are.
pub data Window { center: Vec2, size: Vec2 }

internal fn Window.contains(self, point: Vec2, margin: F64 = 0.0) -> Bool {
  is_within(@size, point - @center, margin)
}

// What scrolls behind a panel's window. Its buttons are given where they are at an offset of zero,
// when its top left corner is at the window's. The panel's ordinary buttons lie on top of them.
//
// It isn't a field of Panel, since a new field would break callers whose patterns name them all.
pub data Content {
  window: Window,
  size: Vec2,
  buttons: List<Button> = [],
  // How long a flick takes to slow to a stop. With 0s, it doesn't coast.
  coast_time: Duration = 1s,
}

// How much wider and taller than its window the content is.
internal fn Content.extra(self) -> Vec2 { (@size - @window.size).max(Vec2.zero()) }

// A flat rectangle in space. `facing` points out of its front, toward the user, and `up` only has
// to be roughly right. Where buttons overlap, the later one is on top.
pub data Panel {
  id: Text,
  center: Vec3,
  size: Vec2,
  facing: Vec3 = vec3(0.0, 0.0, 1.0),
  up: Vec3 = vec3(0.0, 1.0, 0.0),
  buttons: List<Button> = [],
  scrolling: Scrolling = :off,
}

// Names one button of one panel.
pub data Target { panel: Text, button: Text }

// The spot on a panel that a hand is over, pointing at or touching.
pub data Cursor {
  panel: Text,
  point: Vec2,     // On the panel, measured as its buttons are.
  position: Vec3,  // The same spot in space.
  distance: F64,   // From the fingertip, which is 0 once it touches, or along the ray.
}

// Why a panel was refused. A Text is the id of the button at fault.
pub type BadPanel = center | size | orientation | button(Text) | duplicate_button(Text)

pub BadPanel is Shown {
  fn text(self) -> Text {
    match self {
      :center => "the panel's center has to be finite"
      :size => "the panel's size has to be finite and above zero"
      :orientation => "the panel's facing and up have to be directions that aren't parallel"
      :button(id) => "button {id} needs a finite center, and a finite size and travel above zero"
      :duplicate_button(id) => "the panel has two buttons called {id}"
    }
  }
}

// Why content was refused.
pub type BadContent = no_panel | window | size | coast_time

pub BadContent is Shown {
  fn text(self) -> Text {
    match self {
      :no_panel => "a panel has to be put before its content"
      :window => "the window needs a finite center, and a finite size above zero"
      :size => "the content's size has to be finite and above zero"
      :coast_time => "the content's coast_time can't be below zero"
    }
  }
}

// Why an offset was refused. There's `no_content` if there's no such panel, too.
pub type BadOffset = not_finite | no_content

pub BadOffset is Shown {
  fn text(self) -> Text {
    match self {
      :not_finite => "an offset has to be finite"
      :no_content => "only a panel with content has an offset"
    }
  }
}

// A panel that has been checked, with its place in space worked out.
pub type Placed {
  pub readonly panel: Panel,
  pub readonly surface: Surface,
  content: Content? = none,
  scroll: Scroll? = none,
  pub readonly margin: F64 = 0.0,
  last_coasted: Int = 0,  // The serial that was given out when its content was last found coasting.
}
  claim 0.0 <= @margin < F64.infinity()
  claim identical(Surface.of(@panel.center, @panel.size, @panel.facing, @panel.up), some(@surface))
  claim are_distinct_and_can_sink(@panel.buttons) and are_distinct_and_can_sink(@content_buttons())
  claim are_apart(@panel.buttons, @content_buttons())
  claim identical(@scroll?.extra, @content?.extra())

// Serials only go up, so they put things in order where the hands' clocks and the caller's own
// calls couldn't.
pub type Scene { internal readonly panels: Map<Text, Placed>, internal readonly serials: Int = 0 }
  claim every id, placed in @panels { placed.panel.id == id }

  // Content can't move, or be replaced, and look afterward as if it had stood still.
  claim every method {
    @serials >= old @serials and every id: Text {
      if @scroll_of(id) is some(scroll) {
        scroll.serial > old @serials
          or ((old self).scroll_of(id) is some(before) and scroll.follows(before))
      }
    }
  }

  claim every _, placed in @panels {
    placed.scroll is not some(scroll) or scroll.serial <= @serials
  }

  // Whatever stops content, a hand that was last seen before then can tell that it has coasted.
  claim every method {
    every id: Text {
      if @panels.get(id) is some(placed) {
        placed.remembers_coasting_of((old self).panels.get(id), old @serials)
      }
    }
  }

  claim @serials >= 0 and every _, placed in @panels { placed.last_coasted <= @serials }

pub fn Scene.new() -> Scene { Scene { panels: Map() } }

// Adds a panel, or replaces the one with the same id. That's how to move it or change its buttons.
// It keeps its margin, and any content, with its offset and its coasting.
pub fn Scene.put(edit self, take panel: Panel) fails BadPanel {
  claim succeeds
    == ((old panel).is_sound()
      and if (old self).content_of((old panel).id) is some(content) {
        are_apart((old panel).buttons, content.buttons)
      })

  claim if fails {
    identical(self, old self)
  } else {
    identical(@get((old panel).id), some(old panel))
  }

  claim every id: Text {
    id == (old panel).id or identical(@get(id), (old self).get(id))
  }

  claim every id: Text {
    identical(@content_of(id), (old self).content_of(id))
      and identical(@offset_of(id), (old self).offset_of(id))
  }

  claim every id: Text {
    is_new = succeeds and id == (old panel).id and (old self).get(id) is none
    identical(@margin_of(id), if is_new { some(0.0) } else { (old self).margin_of(id) })
  }

  // A new panel goes last, and one that's replaced keeps its place. The order settles ties.
  claim if succeeds {
    @order()
      == (old self).order() + if (old @panels).has((old panel).id) { [] } else { [(old panel).id] }
  }

  if not is_position(panel.center) { fail :center }
  if not is_size(panel.size) { fail :size }
  surface = Surface.of(panel.center, panel.size, panel.facing, panel.up) else fail :orientation
  check_buttons(panel.buttons)
  id = panel.id
  if edit @panels.get(id) is some(placed) {
    check_apart(panel.buttons, placed.content_buttons())
    placed.note_coasting(edit @serials)
    if edit placed.scroll is some(scroll) { scroll.coast_only(panel.scrolling) }
    (placed.panel, placed.surface) = (panel, surface)
  } else {
    @panels[id] = Placed { panel, surface }
  }
}

// Gives a panel content, or replaces what it has. That keeps its offset, within the new limits, and
// its coasting. Its buttons are refused as a panel's are.
pub fn Scene.put_content(edit self, panel: Str, take content: Content) fails BadContent | BadPanel {
  claim succeeds
    == ((old self).get(panel) is some(under)
      and (old content).is_sound()
      and are_apart(under.buttons, (old content).buttons))
  claim if fails {
    identical(self, old self)
  } else {
    identical(@content_of(panel), some(old content))
      and @offset_of(panel) is some(offset)
      and (old content).is_nearest_allowed(offset, (old self).offset_of(panel) else Vec2.zero())
  }

  claim @changes_only_content_of(panel, old self)

  under = @panels.get(panel) else fail BadContent.no_panel
  window = content.window
  if not (window.center.is_finite() and is_size(window.size)) { fail BadContent.window }
  if not is_size(content.size) { fail BadContent.size }
  if content.coast_time < 0s { fail BadContent.coast_time }
  check_buttons(content.buttons)
  check_apart(under.panel.buttons, content.buttons)
  var scroll = under.scroll else Scroll.new(@next_serial())
  scroll.fit(content)
  if edit @panels.get(panel) is some(placed) {
    placed.note_coasting(edit @serials)
    (placed.content, placed.scroll) = (content, scroll)
  }
}

// Removes a panel's content and returns it, or returns none if there isn't any.
pub fn Scene.remove_content(edit self, panel: Str) -> Content? {
  claim identical(result, (old self).content_of(panel)) and @content_of(panel) is none
  claim @changes_only_content_of(panel, old self)

  edit placed = @panels.get(panel) else return none
  placed.note_coasting(edit @serials)
  placed.scroll = none
  placed.content.take()
}

// Removes a panel and returns it, or returns none if there's no such panel.
pub fn Scene.remove(edit self, id: Str) -> Panel? {
  claim identical(result, (old self).get(id)) and @get(id) is none
  claim identical(@panels.entry_list(), (old @panels).entry_list().filter(entry => entry.key != id))

  removed = @get(id)

  // This keeps the others in order, which is what settles ties between them.
  @panels.retain((other, _) => other != id)
  removed
}

pub fn Scene.get(self, id: Str) -> Panel? { @panels.get(id)?.panel }

pub fn Scene.content_of(self, panel: Str) -> Content? { @panels.get(panel)?.content }

// Returns what to add to the centers of a panel's content buttons, or none if it has no content.
pub fn Scene.offset_of(self, panel: Str) -> Vec2? {
  claim if @content_of(panel) is some(content) {
    result is some(offset) and content.allows(offset)
  } else {
    result is none
  }

  @panels.get(panel)?.scroll?.offset
}

pub fn Scene.is_coasting(self, panel: Str) -> Bool {
  @panels.get(panel) is some(placed) and placed.is_coasting()
}

// Moves a panel's content, as far as its limits allow, and stops any coasting.
pub fn Scene.set_offset(edit self, panel: Str, offset: Vec2) fails BadOffset {
  claim succeeds == (offset.is_finite() and (old self).content_of(panel) is not none)
  claim if succeeds {
    @content_of(panel) is some(content)
      and @offset_of(panel) is some(given)
      and content.is_nearest_allowed(given, offset)
      and not @is_coasting(panel)
  }

  claim if fails { identical(self, old self) }
  claim @changes_only_content_of(panel, old self)

  if not offset.is_finite() { fail :not_finite }
  edit placed = @panels.get(panel) else fail :no_content
  placed.note_coasting(edit @serials)
  edit scroll = placed.scroll else fail :no_content
  scroll.set(offset)
}

internal fn Scene.advance(edit self, now: Duration) {
  for _, edit placed in @panels {
    invariant every id: Text {
      if @scroll_of(id) is some(scroll) {
        (old self).scroll_of(id) is some(before) and scroll.follows(before)
      }
    }

    placed.note_coasting(edit @serials)
    if edit placed.scroll is some(scroll) { scroll.advance(now) }
  }
}

// These pass a hand's doings on to a panel's content, which may have gone since the hand landed.

internal fn Scene.stop_coasting(edit self, panel: Str) {
  edit placed = @panels.get(panel) else return
  placed.note_coasting(edit @serials)
  if edit placed.scroll is some(scroll) { scroll.stop() }
}

internal fn Scene.drag(edit self, panel: Str, now: Duration, pull: Pull) {
  edit placed = @panels.get(panel) else return
  placed.note_coasting(edit @serials)
  if edit placed.scroll is some(scroll) { scroll.drag(now, pull) }
}

internal fn Scene.withdraw(edit self, panel: Str, serial: Int) {
  edit placed = @panels.get(panel) else return
  if edit placed.scroll is some(scroll) { scroll.withdraw(serial) }
}

// Returns a number that this scene hasn't given out before.
internal fn Scene.next_serial(edit self) -> Int {
  @serials += 1
  @serials
}

internal fn Scene.has_panel_within(self, distance: F64, point: Vec3) -> Bool {
  @panels.any((_, placed) => placed.surface.distance_to(point) <= distance)
}

// Returns the panel that's on top at a point of this one. Of fronts in one plane, that's the last.
internal fn Scene.top_at(self, panel: Str, point: Vec2) -> Str {
  under = @panels.get(panel) else return panel
  var top = panel
  for id, placed in @panels {
    if placed.surface.overlaps_at(under.surface, point) or id == panel { top = id }
  }

  top
}

// Whether a point of a panel has another lying on it, or one over it that's within `range` and in
// the way of the shoulder. Being over it isn't enough, since a screen is over a sloping keyboard.
internal fn Scene.hides(self, panel: Str, point: Vec2, shoulder: Vec3, range: F64) -> Bool {
  under = @panels.get(panel) else return false
  (spot, above) = (under.surface.to_world(point), under.surface.to_world(point, range))
  @top_at(panel, point) != panel or @panels.any((id, other) => {
    other.surface.is_between(spot, above)
      and other.surface.is_between(spot, shoulder)
      and not (id == panel or other.surface.shares_plane_with(under.surface))
  })
}

internal fn Scene.target_under(self, cursor: Cursor) -> Target? {
  button = try (try @panels.get(cursor.panel)).button_for(cursor.point)
  Target { panel: cursor.panel, button: button.id }
}

pub fn cursor_on(panel: Str, surface: Surface, point: Vec2, distance: F64) -> Cursor {
  Cursor { panel, point, position: surface.to_world(point), distance }
}

// Returns the button on top at a point. Any part of one that's past the panel's edge is cut off, as
// is any part of a content button that's past the window's.
pub fn Placed.button_at(self, point: Vec2) -> read Button? {
  claim if not @surface.contains(point) {
    result is none
  } else if @pane_at(point) is some(pane) {
    is_on_top(result, @content_buttons(), point - pane.offset)
  } else {
    is_on_top(result, @panel.buttons, point)
  }

  claim if result is some(top) {
    identical(@button(top.id), result)
      and identical(@pane_of(top.id), @pane_at(point))
      and top.shows_at(point, @pane_at(point))
  }

  if not @surface.contains(point) { return none }
  if @pane_at(point) is some(pane) {
    return @content_buttons().last_where(button => button.contains(point - pane.offset))
  }

  @panel.buttons.last_where(button => button.contains(point))
}

pub fn Placed.button(self, id: Str) -> read Button? {
  claim if result is some(found) { found.id == id and found.travel > 0.0 }
  claim (result is none) == not (has_id(@panel.buttons, id) or has_id(@content_buttons(), id))

  if @panel.buttons.first_where(button => button.id == id) is some(found) { return found }
  @content_buttons().first_where(button => button.id == id)
}

fn Placed.content_buttons(self) -> [Button] {
  if @content is some(content) { content.buttons } else { [] }
}

// A window, and where its content stands behind it. The numbers are its Scroll's.
pub data Pane { window: Window, offset: Vec2, serial: Int, moves: Int }

pub fn Placed.pane(self) -> Pane? {
  window = try @content?.window
  scroll = try @scroll
  Pane { window, offset: scroll.offset, serial: scroll.serial, moves: scroll.moves }
}

// Returns the pane if a point is in the window, and not on an ordinary button.
pub fn Placed.pane_at(self, point: Vec2) -> Pane? {
  pane = try @pane()
  is_covered = @panel.buttons.any(button => button.contains(point))
  if pane.window.contains(point) and not is_covered { pane } else { none }
}

// Whether a hand that lands at a point is catching the content, and so takes no button. `since` is
// the scene's last serial when the hand was last seen.
pub fn Placed.is_catch_at(self, point: Vec2, since: Int) -> Bool {
  (@is_coasting() or @last_coasted > since) and @pane_at(point) is not none
}

fn Placed.is_coasting(self) -> Bool { @scroll is some(scroll) and scroll.is_coasting() }

// This comes before anything that may stop the content.
fn Placed.note_coasting(edit self, edit serials: Int) {
  if not @is_coasting() { return }
  serials += 1
  @last_coasted = serials
}

// Returns the pane that a button is behind, or none for an ordinary button.
pub fn Placed.pane_of(self, button: Str) -> Pane? {
  pane = try @pane()
  if @panel.buttons.any(each => each.id == button) { none } else { pane }
}

// Returns the ways that a hand can scroll. Where there's content, it has to have landed on that.
pub fn Placed.scrolling_for(self, has_landed_on_content: Bool) -> Scrolling {
  if @content is none or has_landed_on_content { @panel.scrolling } else { :off }
}

// Whether a point is within `margin` of what shows of a button. A content button has a `pane`.
internal fn Button.shows_at(self, point: Vec2, pane: Pane?, margin: F64 = 0.0) -> Bool {
  front = pane else return @contains(point, margin)
  front.window.contains(point, margin) and @contains(point - front.offset, margin)
}

pub fn Button.contains(self, point: Vec2, margin: F64 = 0.0) -> Bool {
  is_within(@size, point - @center, margin)
}

// Whether a number can be a distance between two different places.
pub fn is_length(x: F64) -> Bool { x > 0.0 and x.is_finite() }

fn is_size(size: Vec2) -> Bool { is_length(size.x) and is_length(size.y) }

fn check_buttons(buttons: [Button]) fails BadPanel {
  claim succeeds == (are_distinct_and_can_sink(buttons) and are_sound(buttons))

  var seen = Set<Text>()
  for at, button in buttons {
    invariant every id: Text {
      seen.has(id) == any i in 0..at { buttons[i].id == id }
    }

    is_sound = button.center.is_finite() and is_size(button.size) and is_length(button.travel)
    if not is_sound { fail :button(button.id) }
    if seen.has(button.id) { fail :duplicate_button(button.id) }
    seen.add(button.id)
  }
}

fn check_apart(buttons: [Button], rows: [Button]) fails BadPanel {
  claim succeeds == are_apart(buttons, rows)

  if rows.is_empty() { return }
  var ids = Set<Text>()
  for at, button in buttons {
    invariant every id: Text {
      ids.has(id) == any i in 0..at { buttons[i].id == id }
    }

    ids.add(button.id)
  }

  for row in rows {
    if ids.has(row.id) { fail :duplicate_button(row.id) }
  }
}

// The claims are written in these terms.

spec fn are_distinct_and_can_sink(buttons: [Button]) -> Bool {
  every j in 0..buttons.size {
    buttons[j].travel > 0.0 and every i in 0..j { buttons[i].id != buttons[j].id }
  }
}

spec fn has_id(buttons: [Button], id: Str) -> Bool {
  any i in 0..buttons.size { buttons[i].id == id }
}

spec fn are_apart(buttons: [Button], rows: [Button]) -> Bool {
  every i in 0..rows.size { not has_id(buttons, rows[i].id) }
}

// Whether `found` is the last of the buttons that holds a point, or is none because none does.
spec fn is_on_top(found: Button?, buttons: [Button], point: Vec2) -> Bool {
  top = found else return not buttons.any(each => each.contains(point))
  top.contains(point) and any i in 0..buttons.size {
    identical(buttons[i], top)
      and every later in i + 1..buttons.size { not buttons[later].contains(point) }
  }
}

spec fn Panel.is_sound(self) -> Bool {
  is_position(@center)
    and 0.0 < @size.x < F64.infinity()
    and 0.0 < @size.y < F64.infinity()
    and Surface.of(@center, @size, @facing, @up) is not none
    and are_distinct_and_can_sink(@buttons)
    and are_sound(@buttons)
}

spec fn Content.is_sound(self) -> Bool {
  @window.center.is_finite()
    and 0.0 < @window.size.x < F64.infinity()
    and 0.0 < @window.size.y < F64.infinity()
    and 0.0 < @size.x < F64.infinity()
    and 0.0 < @size.y < F64.infinity()
    and @coast_time >= 0s
    and are_distinct_and_can_sink(@buttons)
    and are_sound(@buttons)
}

// y runs from 0 up to the content's extra height, and x from 0 down to minus its extra width.
spec fn Content.limits(self) -> (F64, F64) {
  (-max(@size.x - @window.size.x, 0.0), max(@size.y - @window.size.y, 0.0))
}

spec fn Content.allows(self, offset: Vec2) -> Bool {
  (left, top) = @limits()
  left <= offset.x <= 0.0 and 0.0 <= offset.y <= top
}

internal spec fn Content.is_nearest_allowed(self, offset: Vec2, wanted: Vec2) -> Bool {
  (left, top) = @limits()
  offset.x == wanted.x.clamp(left, 0.0) and offset.y == wanted.y.clamp(0.0, top)
}

// Whether a panel that was coasting still is, or has been given a serial after `since` to say that
// it was. Otherwise its serial stays as it was.
spec fn Placed.remembers_coasting_of(self, before: Placed?, since: Int) -> Bool {
  was = before else return @last_coasted == 0
  if was.is_coasting() and @last_coasted > since { return true }
  @last_coasted == was.last_coasted and (@is_coasting() or not was.is_coasting())
}

spec fn Scene.scroll_of(self, panel: Str) -> Scroll? { @panels.get(panel)?.scroll }

spec fn are_sound(buttons: [Button]) -> Bool {
  every i in 0..buttons.size { buttons[i].is_sound() }
}

spec fn Button.is_sound(self) -> Bool {
  @center.is_finite()
    and 0.0 < @size.x < F64.infinity()
    and 0.0 < @size.y < F64.infinity()
    and 0.0 < @travel < F64.infinity()
}

spec fn Scene.changes_only_content_of(self, panel: Str, before: Scene) -> Bool {
  every id: Text {
    identical(@get(id), before.get(id))
      and identical(@margin_of(id), before.margin_of(id))
      and (id == panel or identical(@panels.get(id), before.panels.get(id)))
  }
}

// The same scene, once its content has coasted until `now`.
internal spec fn Scene.advanced(self, now: Duration) -> Scene {
  var scene = self
  scene.advance(now)
  scene
}

spec fn Scene.order(self) -> [Text] { @panels.entry_list().map(entry => entry.key) }

// How far a point is in front of a panel's plane, or none if there's no such panel.
internal spec fn Scene.height_over(self, panel: Text, point: Vec3) -> F64? {
  (try @panels.get(panel)).surface.to_local(point).z
}

internal spec fn Scene.are_in_one_plane(self, a: Text, b: Text) -> Bool {
  a == b
    or (@surface_of(a) is some(one)
      and @surface_of(b) is some(other)
      and one.shares_plane_with(other))
}

internal spec fn Scene.surface_of(self, panel: Text) -> Surface? { @panels.get(panel)?.surface }

// Whether a button is the one on top at a point of its panel.
internal spec fn Scene.has_on_top(self, target: Target, point: Vec2) -> Bool {
  @panels.get(target.panel) is some(placed)
    and placed.button_at(point) is some(top)
    and top.id == target.button
}

// Whether a point counts as on a button, and a hand that lands there isn't catching the content.
internal spec fn Scene.offers(self, target: Target, point: Vec2, since: Int) -> Bool {
  @panels.get(target.panel) is some(placed)
    and placed.button_for(point)?.id == target.button
    and not placed.is_catch_at(point, since)
}

// A content button is only offered inside the window, and never if the content has coasted since.
pub proof fn offers_only_what_shows_and_stands(
  scene: Scene,
  target: Target,
  point: Vec2,
  since: Int,
) {
  claim if scene.offers(target, point, since)
      and scene.get(target.panel) is some(panel)
      and scene.content_of(target.panel) is some(content)
      and has_id(content.buttons, target.button) {
    is_within(content.window.size, point - content.window.center, 0.0)
      and not panel.buttons.any(each => each.contains(point))
      and not scene.is_coasting(target.panel)
      and scene.panels.get(target.panel) is some(placed)
      and placed.last_coasted <= since
      and scene.pane_of(target) is not none
  }
}

internal spec fn Scene.pane_of(self, target: Target) -> Pane? {
  (try @panels.get(target.panel)).pane_of(target.button)
}

// Whether a button is an ordinary one in both, or is on the same content, which hasn't moved.
pub spec fn has_stood_still(before: Pane?, after: Pane?) -> Bool {
  was = before else return after is none
  after is some(pane)
    and pane.serial == was.serial
    and pane.moves == was.moves
    and pane.offset == was.offset
}

internal spec fn Scene.button_of(self, target: Target) -> Button? {
  (try @panels.get(target.panel)).button(target.button)
}

// Whether a point is at or past the bottom of a button's travel.
internal spec fn Scene.is_at_bottom(self, target: Target, point: Vec3) -> Bool {
  @button_of(target) is some(button)
    and @height_over(target.panel, point) is some(z)
    and -z >= button.travel
}
