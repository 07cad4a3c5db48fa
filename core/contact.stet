// A hand's hold on one panel, from when it lands until it leaves. This is what pokes and pinches
// share. Where a function takes a `spot`, that's where on the panel a jump of it is measured.

import ./floats
import ./gesture { Event, Gesture, Reason, presses }
import ./panel { Button, Scrolling, Target }
import ./placed { Pane, Placed, has_stood_still, shows_at, shows_within_more }
import ./rectangle { Rectangle }
import ./scene { Scene }
import ./settings { Settings }
import ./stroke { Stroke }
import ./surface { Surface, Vec2, never_jumps_from_itself }
import ./tick { Tick }

// What went while the hand was unseen. It counts as gone even if it's back before the hand is.
type Missed = nothing | button(Reason) | panel

// Whether a point has strayed from a contact's button or its panel, by more than a slide may.
pub type Footing = in_place | off_button | off_panel

pub type Contact {
  pub readonly panel: Text,
  pub readonly surface: Surface,
  pub readonly gesture: Gesture,
  button: Button?,  // The shape of the gesture's button, as the caller last gave it.
  pane: Pane?,      // What that button is behind, if it's a content button.
  pub readonly has_landed_on_content: Bool,
  pub readonly stroke: Stroke,
  pub readonly scrolling: Scrolling,
  margin: F64,
  scrolled_to: Vec2,  // How far along the stroke the caller has been told to scroll.
  missed: Missed = :nothing,

  // If the panel goes, the contact carries on against the place where it was. That keeps the rest
  // of the same poke from pressing whatever was behind it.
  pub readonly is_detached: Bool = false,
}
  claim not @is_detached or (@gesture is :inert and @scrolling is :off)
  claim if @gesture.target() is some(target) {
    target.panel == @panel and @button is some(button) and button.id == target.button
  } else {
    @button is none
  }

// `seen_tick` is the scene's tick when the hand was last seen.
pub fn Contact.new(placed: Placed, stroke: Stroke, seen_tick: Tick) -> Contact {
  claim identical(result.stroke, stroke)
    and identical(result.surface, placed.surface)
    and not result.is_detached
  claim if placed.button_for(stroke.start) is some(top)
      and not placed.is_catch_at(stroke.start, seen_tick) {
    result.gesture == :touching(Target { panel: placed.panel.id, button: top.id })
  } else {
    result.gesture is :inert
  }

  // Where a drag can start goes by the real spot, whatever button that counts as on.
  claim result.has_landed_on_content == (placed.pane_at(stroke.start) is not none)

  panel = placed.panel.id
  button = if placed.is_catch_at(stroke.start, seen_tick) {
    none
  } else {
    placed.button_for(stroke.start)
  }

  has_landed_on_content = placed.pane_at(stroke.start) is not none
  gesture: Gesture = if button is some(found) {
    :touching(Target { panel, button: found.id })
  } else {
    :inert
  }

  Contact {
    panel,
    surface: placed.surface,
    gesture,
    button,
    pane: if button is some(found) { placed.pane_of(found.id) } else { none },
    has_landed_on_content,
    stroke,
    scrolling: placed.scrolling_for(has_landed_on_content),
    margin: placed.margin,
    scrolled_to: stroke.start,
  }
}

// How far the button can sink, or 0 if the contact has no button.
pub fn Contact.travel(self) -> F64 { @button?.travel else 0.0 }

// How far the panel can give way at a point. Only the contact's own button does, and not the
// margin around it.
pub fn Contact.travel_at(self, point: Vec2, scene: Scene) -> F64 {
  placed = scene.panels.get(@panel) else return 0.0
  if placed.button_at(point)?.id == @button?.id { @travel() } else { 0.0 }
}

// Where the hand means to be, which leaves out the movement that comes with pressing.
pub fn Contact.point(self) -> Vec2 { @stroke.point }

pub fn Contact.is_scrolling(self) -> Bool { @gesture is :scrolling(_) }

pub fn Contact.outline(self) -> Rectangle { Rectangle.around(Vec2.zero(), @surface.size) }

pub fn Contact.footing_at(self, point: Vec2) -> Footing {
  if not @surface.contains(point, @stroke.slop) { return :off_panel }
  button = @button else return :in_place
  if shows_at(button, point, @pane, @stroke.slop + @margin) { :in_place } else { :off_button }
}

// Catches up with whatever the caller has done to the panel and its button.
pub fn Contact.refresh(
  edit self,
  spot: Vec2,
  scene: Scene,
  settings: Settings,
  edit events: List<Event>,
) {
  claim (old @gesture).drifts_to(@gesture, old events, events)
  claim (old @gesture).scrolls_safely_to(@gesture, old events, events)
  claim @is_up_to_date(scene) and identical(@stroke, old @stroke)
  claim every target: Target {
    if (old self).rests_on(target, spot, scene, settings) {
      @is_settled() and @gesture == old @gesture and identical(events, old events)
    }
  }

  claim if (old self).has_lost_button(spot, scene, settings) { @gesture is :inert }
  claim @panel == old @panel
    and if (old self).keeps_panel(spot, scene, settings) { not @is_detached }

  missed = replace(edit @missed, :nothing)
  if @is_detached { return }
  found = scene.panels.get(@panel)
  if missed is not :panel
      and found is some(placed)
      and not placed.surface.has_jumped_from(@surface, spot, settings.max_panel_step) {
    @surface = placed.surface
    @scrolling = placed.scrolling_for(@has_landed_on_content)
    @margin = placed.margin
    target = @gesture.target() else return
    loss = if missed is :button(reason) { some(reason) } else { @loss_of(target.button, placed) }
    if loss is some(reason) {
      @cancel(reason, edit events)
    } else {
      @button = placed.button(target.button)
      @pane = placed.pane_of(target.button)
    }
  } else {
    @cancel(:removed, edit events)
    @scrolling = :off
    @is_detached = true
  }
}

// Returns why the contact can't keep its button, if that has gone or its content has moved.
fn Contact.loss_of(self, button: Str, placed: Placed) -> Reason? {
  pane = placed.pane_of(button)
  if placed.button(button) is none or pane?.content != @pane?.content { return :removed }
  if pane?.moves != @pane?.moves or pane?.offset != @pane?.offset { :became_scroll } else { none }
}

// Follows the panel while the hand is unseen, so that its steps don't add up to a jump. If it or
// the button goes, that's noted for `refresh`, and any other change waits for that.
pub fn Contact.ride_along(edit self, spot: Vec2, scene: Scene, settings: Settings) {
  claim identical(self, Contact { ..old self, surface: @surface, missed: @missed })
  claim @is_carried_from(old self, spot, scene, settings)

  if @is_detached or @missed is :panel { return }
  if scene.panels.get(@panel) is some(placed)
      and not placed.surface.has_jumped_from(@surface, spot, settings.max_panel_step) {
    @surface = placed.surface
    target = @gesture.target() else return
    if @loss_of(target.button, placed) is some(reason) { @missed = :button(reason) }
  } else {
    @missed = :panel
  }
}

// Takes the stroke as the hand has now left it, which may start a scroll. That follows the stroke
// as far as the `bounds`, and its first report makes up for the slop.
pub fn Contact.slide(edit self, stroke: Stroke, bounds: Rectangle, edit events: List<Event>) {
  claim (old @gesture).drifts_to(@gesture, old events, events)
  claim (old @gesture).scrolls_safely_to(@gesture, old events, events)
  claim @keeps_shapes_of(old self) and identical(@stroke, stroke)
  claim if (old self).is_settled() and stroke.has_not_slid_from(old @stroke) {
    identical(self, Contact { ..old self, stroke })
      and @is_settled()
      and identical(events, old events)
  }

  @stroke = stroke
  is_dragging = @scrolling.part_of(stroke.point - stroke.start).length() > stroke.slop
  if is_dragging and @scrolling is not :off and not @is_scrolling() {
    @gesture.start_scroll(@panel, edit events)
    @button = none
  }

  if not @is_scrolling() { return }
  to = bounds.nearest(stroke.point)
  movement = @scrolling.part_of(to - @scrolled_to)
  @scrolled_to = to
  if movement != Vec2.zero() { events.push(:scrolled(@panel, movement)) }
}

pub fn Contact.press(edit self, edit events: List<Event>) {
  claim (old @gesture).leads_to(@gesture, old events, events)
  claim (old @gesture).scrolls_safely_to(@gesture, old events, events)
  claim (old @gesture).activates_only_if(false, old events, events)
  claim @keeps_shapes_of(old self) and identical(@stroke, old @stroke)
  claim if old @gesture is :inert { @gesture is :inert }
  claim if (old @gesture).target() is some(target) {
    (old @gesture).obeys(@gesture, target, :down, old events, events)
  }

  @gesture.press(edit events)
}

// Ends the contact because the hand has let go. That only completes a press if it was seen to.
pub fn Contact.release(edit self, was_seen: Bool, edit events: List<Event>) {
  claim @gesture is :inert and (old @gesture).leads_to(@gesture, old events, events)
  claim (old @gesture).scrolls_safely_to(@gesture, old events, events)
  claim (old @gesture).activates_only_if(was_seen, old events, events)
  claim every target: Target { presses(events, target) == presses(old events, target) }
  claim if was_seen and (old @gesture).target() is some(target) {
    (old @gesture).obeys(@gesture, target, :let_go, old events, events)
  }

  if was_seen { @gesture.complete(edit events) } else { @cancel(:tracking_lost, edit events) }
  @button = none
}

pub fn Contact.cancel(edit self, reason: Reason, edit events: List<Event>) {
  claim @gesture is :inert and (old @gesture).drifts_to(@gesture, old events, events)
  claim (old @gesture).scrolls_safely_to(@gesture, old events, events)

  @gesture.cancel(reason, edit events)
  @button = none
}

// Gives up a button that has only been touched. The hand stays on the panel, and can scroll it.
pub fn Contact.drop_button(edit self) {
  if @gesture is not :touching(_) { return }
  (@gesture, @button) = (:inert, none)
}

// The claims about contacts are written in these terms.

// Whether the contact has its panel and its button as the scene does, unless the panel has gone.
pub spec fn Contact.is_up_to_date(self, scene: Scene) -> Bool {
  @is_detached
    or (scene.panels.get(@panel) is some(placed)
      and @missed is :nothing
      and identical(@surface, placed.surface)
      and identical(@margin, placed.margin)
      and @scrolling == placed.scrolling_for(@has_landed_on_content)
      and if @gesture.target() is some(target) { identical(@button, scene.button_of(target)) }
      and @knows_its_content(scene))
}

// Whether the contact has noted where its button's content stands in a scene.
pub spec fn Contact.knows_its_content(self, scene: Scene) -> Bool {
  if @gesture.target() is some(target) { identical(@pane, scene.pane_of(target)) }
}

// Whether the contact has the same panel as before, and the same button or none.
pub spec fn Contact.keeps_shapes_of(self, before: Contact) -> Bool {
  @panel == before.panel
    and identical(@surface, before.surface)
    and @scrolling == before.scrolling
    and identical(@margin, before.margin)
    and identical(@pane, before.pane)
    and @has_landed_on_content == before.has_landed_on_content
    and @is_detached == before.is_detached
    and @missed == before.missed
    and (@button is none or identical(@button, before.button))
}

// Whether the contact's panel is in a scene, and has neither gone nor jumped since the hand landed.
pub spec fn Contact.keeps_panel(self, spot: Vec2, scene: Scene, settings: Settings) -> Bool {
  not @is_detached
    and @missed is not :panel
    and scene.surface_of(@panel) is some(surface)
    and not surface.has_jumped_from(@surface, spot, settings.max_panel_step)
}

// Whether the contact's button or its panel went, or its content moved, while the hand was unseen.
pub spec fn Contact.has_missed_removal(self) -> Bool {
  @gesture.target() is not none and @missed is not :nothing
}

// The same, or that has happened in this scene. A panel that has jumped counts as gone.
pub spec fn Contact.has_lost_button(self, spot: Vec2, scene: Scene, settings: Settings) -> Bool {
  target = @gesture.target() else return false
  surface = scene.surface_of(target.panel) else return true
  @has_missed_removal()
    or scene.button_of(target) is none
    or not has_stood_still(@pane, scene.pane_of(target))
    or surface.has_jumped_from(@surface, spot, settings.max_panel_step)
}

// Whether a contact has followed its panel, and noted a removal just if it has lost its button.
pub spec fn Contact.is_carried_from(
  self,
  before: Contact,
  spot: Vec2,
  scene: Scene,
  settings: Settings,
) -> Bool {
  @has_missed_removal() == before.has_lost_button(spot, scene, settings)
    and if @gesture.target() is some(target) and not @has_missed_removal() {
      identical(scene.surface_of(target.panel), some(@surface))
    }
}

// Whether a button is still there to be pressed. Its panel hasn't gone or jumped, its content
// hasn't moved, and the hand hasn't slid off the button or along a way that it can scroll.
pub spec fn Contact.rests_on(
  self,
  target: Target,
  spot: Vec2,
  scene: Scene,
  settings: Settings,
) -> Bool {
  @gesture.target() == target
    and not @has_missed_removal()
    and @stroke.slop >= 0.0
    and scene.panels.get(target.panel) is some(placed)
    and not placed.surface.has_jumped_from(@surface, spot, settings.max_panel_step)
    and placed.surface.contains(@stroke.point, @stroke.slop)
    and placed.button(target.button) is some(button)
    and has_stood_still(@pane, placed.pane_of(target.button))
    and shows_at(button, @stroke.point, placed.pane_of(target.button), @stroke.slop + placed.margin)
    and not (placed.scrolling_for(@has_landed_on_content)
        .part_of(@stroke.point - @stroke.start)
        .length()
      > @stroke.slop)
}

// The same, by the contact's own copies of the panel and the button.
pub spec fn Contact.is_settled(self) -> Bool {
  @stroke.slop >= 0.0
    and @surface.contains(@stroke.point, @stroke.slop)
    and @button is some(button)
    and shows_at(button, @stroke.point, @pane, @stroke.slop + @margin)
    and not (@scrolling.part_of(@stroke.point - @stroke.start).length() > @stroke.slop)
}

// A hand that has just landed on a button rests on it.
pub proof fn rests_where_it_lands(
  placed: Placed,
  stroke: Stroke,
  seen_tick: Tick,
  target: Target,
  spot: Vec2,
  scene: Scene,
  settings: Settings,
) {
  require settings.is_sound(), stroke.slop >= 0.0, identical(stroke.point, stroke.start)
  require identical(scene.panels.get(target.panel), some(placed)),
    scene.offers(target, stroke.start, seen_tick)

  claim Contact.new(placed, stroke, seen_tick).rests_on(target, spot, scene, settings)

  never_jumps_from_itself(placed.surface, spot, settings.max_panel_step)
  floats.has_not_moved(stroke.start, stroke.slop)
  floats.margin_keeps_within(placed.surface.size, stroke.start, 0.0, stroke.slop)
  floats.adding_keeps_above(placed.margin, stroke.slop)
  if placed.button_for(stroke.start) is some(found) {
    pane = placed.pane_of(found.id)
    shows_within_more(found, stroke.start, pane, placed.margin, stroke.slop + placed.margin)
  }
}

// A contact that's settled, and up to date with a scene, rests on its button there.
pub proof fn rests_if_settled(contact: Contact, spot: Vec2, scene: Scene, settings: Settings) {
  claim if settings.is_sound()
      and contact.is_settled()
      and contact.is_up_to_date(scene)
      and contact.gesture.target() is some(target) {
    contact.rests_on(target, spot, scene, settings)
  }

  if settings.is_sound() {
    never_jumps_from_itself(contact.surface, spot, settings.max_panel_step)
  }
}
