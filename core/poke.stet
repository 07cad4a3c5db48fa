// A fingertip that has gone into a panel from the front.

import ./approach { Landing }
import ./contact { Contact, Footing, rests_if_settled }
import ./floats
import ./gesture { Effort, Event, presses }
import ./hand { Hand }
import ./panel { Cursor, Target, cursor_on }
import ./placed { Placed }
import ./poke_slide { after_exit, ends_near, level_at, poke_verdict, promised_level }
import ./scene { Scene }
import ./settings { Settings }
import ./stroke { Stroke }
import ./surface { Vec2, Vec3 }
import ./tick { Tick }
import ./trail { Trail }

pub type Poke {
  pub contact: Contact,
  tip: Vec3,  // Where the fingertip last was, in the panel's coordinates.

  // How far the stroke was from the fingertip as a scroll began, which is as far as it had slanted.
  lead: Vec2 = Vec2.zero(),
}

pub fn Poke.new(placed: Placed, landing: Landing, seen_tick: Tick, slop: F64) -> Poke {
  point = landing.at.xy()
  Poke { contact: Contact(placed, Stroke(point, point, 0.0, slop), seen_tick), tip: landing.at }
}

// The spot that the fingertip was last seen over.
pub fn Poke.spot(self) -> Vec2 { @tip.xy() }

// Follows the fingertip, and returns whether the poke goes on. `was_seen` is false if the hand was
// lost on its way there.
pub fn Poke.follow(
  edit self,
  hand: Hand,
  was_seen: Bool,
  scene: Scene,
  settings: Settings,
  edit events: List<Event>,
) -> Bool {
  spec tip = hand.index_tip

  claim (old @contact.gesture).leads_to(@contact.gesture, old events, events)
  claim (old @contact.gesture).activates_only_if(
    was_seen and not result and (old self).is_clear(tip, scene, settings),
    old events,
    events,
  )
  claim every target: Target {
    presses(events, target) == presses(old events, target)
      or (scene.is_at_bottom(target, tip) and not (old self).is_hidden(hand, scene, settings))
  }

  claim (old @contact.gesture).scrolls_safely_to(@contact.gesture, old events, events)
  claim if (old @contact).has_lost_button((old self).spot(), scene, settings) {
    (old @contact.gesture).is_dropped(@contact.gesture, old events, events)
  }

  claim result or @contact.gesture is :inert
  claim if result { @is_at(tip, scene) }
  claim if settings.is_sound() and (old self).is_inside(tip, scene, settings) {
    result and @contact.panel == old @contact.panel and not @contact.is_detached
  }

  claim every target: Target {
    if (old self).effort(target, hand, scene, settings) is some(effort)
        and (was_seen or effort is not :let_go) {
      (old @contact.gesture).obeys(@contact.gesture, target, effort, old events, events)
    }
  }

  claim every target: Target {
    if settings.is_sound()
        and (old self).effort(target, hand, scene, settings) is some(:part_way | :down) {
      result and @has_stayed(old @contact.stroke, target, scene, settings)
    }
  }

  @catch_up(hand, scene, settings, edit events)
  next = @contact.surface.to_local(hand.index_tip)
  has_left = next.z > settings.clearance
  @tip = if has_left { @exit_toward(next, settings) } else { next }

  // The contact now has the scene's panel, so the claims measure the same fingertip as the code.
  prove @contact.is_detached or identical(scene.surface_of(@contact.panel), some(@contact.surface))

  // `effort` judged this same step, so for a good poke it's no slide.
  prove if (old @contact.gesture).target() is some(held)
      and (old self).effort(held, hand, scene, settings) is not none {
    @contact.stroke.excuses(@spot(), promised_level(@tip.z))
  }

  @slide(@next_stroke(), edit events)
  if has_left {
    @come_out(was_seen, edit events)
    return false
  }

  // `push` goes by the contact's copy of the button, which is the scene's.
  prove if @contact.gesture.target() is some(target) {
    scene.button_of(target) is some(button) and identical(@contact.travel(), button.travel)
  }

  // A fingertip that's still in the panel meets each of `push`'s conditions for going on.
  prove if (old self).is_inside(tip, scene, settings) {
    @footing() is not :off_panel and -@tip.z <= settings.push_through and @contact.travel() >= 0.0
  }

  goes_on = @push(settings, edit events)

  // A contact that's still settled rests on its button in this scene, as the next sample needs.
  proof rests_if_settled(@contact, @spot(), scene, settings)
  goes_on
}

// Takes in whatever the caller has done to the panel, its button, and the panels that may hide it.
fn Poke.catch_up(
  edit self,
  hand: Hand,
  scene: Scene,
  settings: Settings,
  edit events: List<Event>,
) {
  spec before = old @contact

  claim before.gesture.drifts_to(@contact.gesture, old events, events)
  claim before.gesture.scrolls_safely_to(@contact.gesture, old events, events)
  claim @contact.is_up_to_date(scene) and identical(@contact.stroke, before.stroke)
  claim @contact.panel == before.panel and identical(@tip, old @tip)
  claim if before.keeps_panel(@spot(), scene, settings) { not @contact.is_detached }
  claim if before.has_lost_button(@spot(), scene, settings) { @contact.gesture is :inert }
  claim if @contact.gesture is :touching(_) { not (old self).is_hidden(hand, scene, settings) }
  claim every target: Target {
    if (old self).effort(target, hand, scene, settings) is not none {
      @contact.is_settled() and @contact.gesture == before.gesture and identical(events, old events)
    }
  }

  if @contact.gesture is :touching(_) and @is_hidden(hand, scene, settings) {
    @contact.drop_button()
  }

  @contact.refresh(@spot(), scene, settings, edit events)
}

// Returns where the fingertip came clear on its way to `next`. The rest isn't part of the poke.
fn Poke.exit_toward(self, next: Vec3, settings: Settings) -> Vec3 {
  @tip.mix(next, (settings.clearance - @tip.z) / (next.z - @tip.z))
}

// Returns the stroke once it has followed the fingertip. During a scroll, all movement is meant.
fn Poke.next_stroke(self) -> Stroke {
  claim identical(result.slop, @contact.stroke.slop)
  claim if @contact.is_settled() and @contact.stroke.excuses(@spot(), promised_level(@tip.z)) {
    result.stays(@contact.stroke, @spot(), promised_level(@tip.z))
      and result.has_not_slid_from(@contact.stroke)
  }

  (stroke, level) = (@contact.stroke, level_at(@tip.z))
  verdict = if @contact.is_scrolling() { :meant } else { poke_verdict(stroke, @spot(), level) }
  stroke.after(@spot(), level, verdict)
}

// A finger that leaves the panel scrolls it until the stroke and the fingertip have both reached
// the edge.
fn Poke.slide(edit self, stroke: Stroke, edit events: List<Event>) {
  claim (old @contact.gesture).drifts_to(@contact.gesture, old events, events)
  claim (old @contact.gesture).scrolls_safely_to(@contact.gesture, old events, events)
  claim @contact.keeps_shapes_of(old @contact) and identical(@contact.stroke, stroke)
  claim identical(@tip, old @tip)
  claim @footing() is not :off_panel or @contact.gesture is :inert
  claim @contact.gesture.target() is none or @contact.gesture == old @contact.gesture
  claim if (old @contact).is_settled() and stroke.has_not_slid_from(old @contact.stroke) {
    @contact.is_settled()
      and @contact.gesture == old @contact.gesture
      and identical(events, old events)
  }

  if not @contact.is_scrolling() { @lead = stroke.point - stroke.anchor }
  @contact.slide(stroke, @contact.outline().swept_by(@lead), edit events)
  if @footing() is not :in_place { @contact.cancel(:slid_off, edit events) }
}

// Ends a poke whose finger has left the panel.
fn Poke.come_out(edit self, was_seen: Bool, edit events: List<Event>) {
  spec before = old @contact

  claim @contact.gesture is :inert and before.gesture.leads_to(:inert, old events, events)
  claim before.gesture.scrolls_safely_to(:inert, old events, events)
  claim before.gesture.activates_only_if(was_seen, old events, events)
  claim every target: Target { presses(events, target) == presses(old events, target) }
  claim if was_seen
      and before.is_settled()
      and ends_near(before.stroke, @spot())
      and before.gesture.target() is some(target) {
    before.gesture.obeys(:inert, target, :let_go, old events, events)
  }

  if not @contact.is_scrolling() { @slide(after_exit(@contact.stroke, @spot()), edit events) }
  @contact.release(was_seen, edit events)
}

// Presses the button once the fingertip is at the bottom, and returns whether the poke goes on.
fn Poke.push(edit self, settings: Settings, edit events: List<Event>) -> Bool {
  spec before = old @contact
  spec is_down = -(old @tip).z >= before.travel()

  claim before.gesture.leads_to(@contact.gesture, old events, events)
  claim before.gesture.scrolls_safely_to(@contact.gesture, old events, events)
  claim before.gesture.activates_only_if(false, old events, events)
  claim @contact.keeps_shapes_of(before) and identical(@contact.stroke, before.stroke)
  claim identical(@tip, old @tip)
  claim every target: Target {
    presses(events, target) == presses(old events, target)
      or (is_down and before.gesture == :touching(target))
  }

  claim result or @contact.gesture is :inert or (old self).footing() is :off_panel
  claim if before.gesture is :inert { @contact.gesture is :inert }
  claim if settings.is_sound()
      and before.travel() >= 0.0
      and -@tip.z <= settings.push_through
      and (old self).footing() is not :off_panel {
    result
  }

  claim if before.is_settled()
      and -@tip.z <= before.travel() + settings.push_through
      and before.gesture.target() is some(target) {
    effort: Effort = if is_down { :down } else { :part_way }
    result
      and @contact.is_settled()
      and before.gesture.obeys(@contact.gesture, target, effort, old events, events)
  }

  // Rounding can't make a fingertip that's within `push_through` of the face count as right
  // through.
  proof if settings.is_sound() and @contact.travel() >= 0.0 {
    floats.adding_keeps_above(settings.push_through, @contact.travel())
  }

  if -@tip.z >= @contact.travel() { @contact.press(edit events) }
  if -@tip.z > @contact.travel() + settings.push_through {
    @contact.cancel(:pushed_through, edit events)
    return false
  }

  @footing() is not :off_panel
}

// A poke that slants parts the stroke from the fingertip. It has only strayed once both have.
fn Poke.footing(self) -> Footing {
  claim (result is :off_panel)
    == not (@contact.surface.contains(@contact.point(), @contact.stroke.slop)
      or @contact.surface.contains(@spot(), @contact.stroke.slop))

  match (@contact.footing_at(@contact.point()), @contact.footing_at(@spot())) {
    (:in_place, _) | (_, :in_place) => :in_place
    (:off_button, _) | (_, :off_button) => :off_button
    (:off_panel, :off_panel) => :off_panel
  }
}

// Whether another panel hides the button. One that's farther out than `push_through` doesn't, since
// a finger that has gone right through it is free again.
pub fn Poke.is_hidden(self, hand: Hand, scene: Scene, settings: Settings) -> Bool {
  target = @contact.gesture.target() else return false
  scene.hides(target.panel, @contact.point(), hand.shoulder, settings.push_through)
    or scene.hides_missed(target, @contact.point(), hand.shoulder, settings.push_through)
}

// Adds the sample that was just followed to a trail, as far as where the finger came out.
pub fn Poke.trace(self, now: Duration, hand: Hand, settings: Settings, edit trail: Trail) {
  tip = @contact.surface.to_local(hand.index_tip)
  trail.record(now, tip.xy(), level_at(tip.z))
  if tip.z > settings.clearance { trail.end_at(level_at(settings.clearance)) }
}

// Whether the poke that this sample ended was seen to let go, or slid off the panel.
pub fn Poke.has_ended_freely(self, hand: Hand, was_seen: Bool, settings: Settings) -> Bool {
  has_left = @contact.surface.to_local(hand.index_tip).z > settings.clearance
  if has_left { was_seen } else { @footing() is :off_panel }
}

// Whether the finger slid at the end of its trail, going by each step. The ends alone would take a
// finger that dips steeply in and out for one that moved flat.
pub fn Poke.was_sliding(self, trail: Trail) -> Bool {
  trail.has_slid(@contact.stroke.slop, poke_verdict)
}

// How far the button has sunk.
pub fn Poke.depth(self) -> F64 { (-@tip.z).clamp(0.0, @contact.travel()) }

// Where the fingertip would be if the panel and its button were solid. A slanting poke can keep its
// button after the fingertip has left it, and then the fingertip rests on the panel.
pub fn Poke.held_tip(self, scene: Scene) -> Vec3 {
  point = @tip.xy()
  if @contact.is_detached { return @contact.surface.to_world(point, @tip.z) }
  @contact.surface.to_world(point, max(@tip.z, -@contact.travel_at(point, scene)))
}

pub fn Poke.cursor(self) -> Cursor? {
  if @contact.is_detached { return none }
  cursor_on(@contact.panel, @contact.surface, @tip.xy(), max(@tip.z, 0.0))
}

// Whether the poke has caught up with a fingertip and a scene.
pub spec fn Poke.is_at(self, tip: Vec3, scene: Scene) -> Bool {
  @contact.is_up_to_date(scene)
    and identical(@tip, @contact.surface.to_local(tip))
    and identical(@spot(), @tip.xy())
}

// Whether a fingertip is far enough in front of the poke's panel to have let go.
pub spec fn Poke.is_clear(self, tip: Vec3, scene: Scene, settings: Settings) -> Bool {
  scene.height_over(@contact.panel, tip) is some(z) and z > settings.clearance
}

// Whether a fingertip is over the poke's panel or as near as a slide may stray, and is neither
// clear in front of it nor right through it. The panel hasn't gone or jumped.
pub spec fn Poke.is_inside(self, tip: Vec3, scene: Scene, settings: Settings) -> Bool {
  surface = scene.surface_of(@contact.panel) else return false
  local = surface.to_local(tip)
  @contact.keeps_panel(@spot(), scene, settings)
    and surface.contains(local.xy(), @contact.stroke.slop)
    and -settings.push_through <= local.z <= settings.clearance
}

// What a sample does with a button, if it's a good poke: one that stays on the button, isn't a
// slide, doesn't go right through, and isn't hidden before it has pressed.
pub spec fn Poke.effort(
  self,
  target: Target,
  hand: Hand,
  scene: Scene,
  settings: Settings,
) -> Effort? {
  if not @contact.rests_on(target, @spot(), scene, settings) { return none }
  if @contact.gesture is :touching(_) and @is_hidden(hand, scene, settings) { return none }
  travel = (try scene.button_of(target)).travel
  to = (try scene.surface_of(target.panel)).to_local(hand.index_tip)
  stroke = @contact.stroke
  if to.z > settings.clearance {
    exit = @tip.mix(to, (settings.clearance - @tip.z) / (to.z - @tip.z))
    if stroke.excuses(exit.xy(), promised_level(exit.z)) and ends_near(stroke, exit.xy()) {
      :let_go
    } else {
      none
    }
  } else if stroke.excuses(to.xy(), promised_level(to.z))
      and -to.z <= travel + settings.push_through {
    if -to.z >= travel { :down } else { :part_way }
  } else {
    none
  }
}

// Whether the poke is touching a button, and hasn't yet moved from where it landed.
pub spec fn Poke.has_just_landed(
  self,
  target: Target,
  landing: Landing,
  scene: Scene,
  settings: Settings,
) -> Bool {
  @contact.gesture == :touching(target)
    and @contact.rests_on(target, @spot(), scene, settings)
    and identical(
      @contact.stroke,
      Stroke.new(landing.at.xy(), landing.at.xy(), 0.0, settings.poke_slop),
    )
}

// Whether the poke still rests on its button, at the spot where the stroke `before` was.
pub spec fn Poke.has_stayed(
  self,
  before: Stroke,
  target: Target,
  scene: Scene,
  settings: Settings,
) -> Bool {
  @contact.rests_on(target, @spot(), scene, settings)
    and @contact.stroke.stays(before, @tip.xy(), promised_level(@tip.z))
}
