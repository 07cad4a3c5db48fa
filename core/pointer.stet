// Follows one hand from sample to sample. The terms in its claims are defined in
// pointer_terms.stet, and the numbered rules that they serve are in NOTES.md.

part dragging, pointer_terms, quick_poke_proof

import ./aim { AimHistory }
import ./approach { Approaches, Landing, is_in_front }
import ./contact { Contact, rests_where_it_lands }
import ./floats
import ./gesture { Effort, Event, Gesture, Reason, activations, are_hovers, open_presses, presses }
import ./grip { Grip }
import ./hand { Hand }
import ./panel { Cursor, Target }
import ./pinch { Pinch, can_pinch, panel_center }
import ./poke { Poke }
import ./poke_slide { promised_level }
import ./ray { Ray }
import ./scene { Scene }
import ./scroll { Dragger, Pull }
import ./settings { BadSetting, Settings }
import ./stroke { Stroke }
import ./surface { Surface, Vec2, Vec3, never_jumps_from_itself }
import ./tick { DragId, Tick }
import ./trail { Trail }

// A near hand pokes, and a far one points.
pub type Mode = near | far

pub type Tracking =
  | tracked
  | interrupted  // The hand is unseen but within its grace period, and the view stays as it was.
  | lost

// A button that's being touched or pressed, and how far it has sunk.
pub data Push { target: Target, depth: F64 }

// What to draw for a hand.
pub data View {
  tracking: Tracking = :lost,
  mode: Mode = :far,
  fingertip: Vec3? = none,  // During a poke, it's held at the surface.
  ray: Ray? = none,         // Only a far hand has one.
  cursor: Cursor? = none,
  hovered: Target? = none,
  push: Push? = none,
}

// Why a sample was refused.
pub type BadSample = time_went_back | confidence_out_of_range

pub BadSample is Shown {
  fn text(self) -> Text {
    match self {
      :time_went_back => "a sample's time can't be before the last one's"
      :confidence_out_of_range => "a hand's confidence has to be from 0 to 1"
    }
  }
}

// A hand holds on to at most one panel, in one way.
type Hold = free | poke(Poke) | pinch(Pinch)

// What a sample did to the hand's hold. It may both land and end.
type Outcome { has_landed: Bool = false, ending: Ending? = none }

// A hold as it ended. That was freely if the hand was seen to let go, or slid off the panel.
type Ending { hold: Hold, has_ended_freely: Bool }

pub type Pointer {
  settings: Settings,
  last_update: Duration? = none,
  last_seen: Duration? = none,
  seen_tick: Tick = 0,  // The scene's at `last_seen`, to tell what has coasted since.
  approaches: Approaches = Approaches.new(),
  grip: Grip = Grip.new(),
  aim: AimHistory,
  hold: Hold = :free,
  drag: Drag? = none,  // This outlasts a lost hand or a reset, until the scene has been told.
  pub readonly view: View = View {},
}
  claim @settings.is_sound()

pub fn Pointer.new(settings: Settings = Settings {}) -> Pointer fails BadSetting {
  claim succeeds == settings.is_sound()
  claim if succeeds {
    identical(result.settings, settings) and result.knows_no_hand()
  }

  settings.check()
  Pointer.without_hand(settings, none)
}

fn Pointer.without_hand(settings: Settings, last_update: Duration?) -> Pointer {
  proved require settings.is_sound()

  Pointer { settings, last_update, aim: AimHistory(settings.gap_noise) }
}

// Takes the next sample, and returns what happened since the last one, in order. `now` is the
// sample's time on any steady clock, and `hand` is none if the tracker has no hand to report.
pub fn Pointer.update(edit self, now: Duration, hand: Hand?, scene: Scene) -> List<Event>
    fails BadSample {
  spec before = old self
  spec is_late = before.last_seen is some(seen) and now - seen > before.settings.grace
  spec is_trusted = hand is some(given) and given.is_tracked(before.settings.min_confidence)
  spec is_watched = is_trusted and before.view.tracking is :tracked and not is_late
  spec is_dropout = before.last_seen is some(seen) and now - seen <= before.settings.max_dropout
  spec can_start = is_watched or (is_trusted and is_dropout and not is_late)

  // No numbered rule: only a bad sample is refused, and that changes nothing.
  claim fails == before.refuses(now, hand)
  claim if fails { identical(self, before) } else { @last_update == now }
  claim identical(@settings, before.settings)

  // Rule 5: the events tell of each press that begins or ends, so no button sticks.
  claim if succeeds {
    every target: Target {
      open_presses(result, target)
        == @gesture().open_presses(target) - before.gesture().open_presses(target)
    }
  }

  // Rules 2 and 3: a poke or a pinch never gains a button after it lands. It can only activate the
  // one that it was pressing, by letting go, and that ends it. Lost tracking never completes a
  // press.
  claim if succeeds and before.hold is not :free {
    before.gesture().leads_to(@gesture(), [], result)
  }

  claim if succeeds {
    before.gesture().activates_only_if(
      is_watched and @hold is :free and hand is some(given) and before.lets_go(given, scene),
      [],
      result,
    )
  }

  // Rule 1: a poke only presses its button at the bottom of that button's travel, and not if it's
  // hidden.
  claim if succeeds {
    every target: Target {
      if presses(result, target) > 0 {
        hand is some(given) and before.pushes_home(target, given, scene)
      }
    }
  }

  // No numbered rule, since doing nothing would keep them all: a good poke or pinch takes the
  // button that it lands on, and presses it if it's down.
  claim if succeeds and can_start and before.hold is :free and hand is some(given) {
    before.starts_to(self, given, scene, [], result)
  }

  // No numbered rule, for the same reason: a good poke or pinch keeps its button, presses it and
  // activates it. After a brief loss it does all but the last.
  claim if succeeds and is_trusted and not is_late and hand is some(given) {
    before.goes_on_to(self, given, scene, [], result)
  }

  // Rule 4: scrolling activates nothing. It also takes the button away, for the rest of that poke
  // or pinch.
  claim if succeeds { before.gesture().scrolls_safely_to(@gesture(), [], result) }

  // Rules 1, 2, 3, 6, 8 and 10: a free hand only comes to touch or press a button if it lands on it
  // or pinches it, with no more than a dropout since it was last seen.
  claim if succeeds and before.hold is :free {
    every target: Target {
      if presses(result, target) > 0 or @gesture().target() == target {
        can_start and hand is some(given) and before.lands_or_pinches(target, given, scene)
      }
    }
  }

  // Rule 1: the panels that it can land on next are ones that it was in front of when it was last
  // seen.
  claim if succeeds {
    every panel: Text {
      if @approaches.is_approaching(panel) {
        if is_trusted and hand is some(given) {
          is_in_front(given, panel, scene)
        } else {
          before.approaches.is_approaching(panel)
        }
      }
    }
  }

  // Rule 1: the next step is measured from this sample, or from the last one that was tracked.
  claim if succeeds and not is_late {
    if is_trusted and hand is some(given) {
      @approaches.follows(before.approaches, scene, given, @settings)
    } else {
      @approaches.is_carried_from(before.approaches, scene, @settings)
    }
  }

  claim if succeeds and is_late and is_trusted and hand is some(given) {
    @approaches.follows(Approaches.new(), scene, given, @settings)
  }

  // Rule 2: fingers only count as open once they've been seen apart, and until they're seen to
  // close.
  claim if succeeds and @grip.is_open {
    if is_trusted and hand is some(given) {
      given.gap() >= @settings.pinch_open
        or (before.grip.is_open and not (given.gap() <= @settings.pinch_close))
    } else {
      before.grip.is_open
    }
  }

  claim if succeeds and is_trusted and hand is some(given) and given.gap() >= @settings.pinch_open {
    @grip.is_open
  }

  claim if succeeds and is_trusted and @hold is :pinch(_) { not @grip.is_open }

  // Rule 3: a press outlasts a brief loss, and no longer one.
  claim if succeeds and not is_trusted and not is_late {
    result.is_empty()
      and @gesture() == before.gesture()
      and identical(@hold, before.hold.carried(scene, @settings))
  }

  claim if succeeds and is_late { @gesture().target() is none }
  claim if succeeds and is_late and not is_trusted { @knows_no_hand() }
  claim if succeeds {
    @last_seen == if is_trusted { some(now) } else if is_late { none } else { before.last_seen }
  }

  // Rule 8: the next landing can tell what has coasted since the last tracked sample.
  claim if succeeds and is_trusted { @seen_tick == scene.tick }
  claim if succeeds and not is_trusted and not is_late { @seen_tick == before.seen_tick }

  // Rule 3: the next sample can tell whether this one was tracked.
  claim if succeeds { (@view.tracking is :tracked) == is_trusted }

  // Rules 2 and 8: a press doesn't outlast its button, even if that goes while the hand is unseen
  // and comes back.
  claim if succeeds and before.contact() is some(held) {
    if is_trusted or is_late {
      if held.has_lost_button(before.hold.spot(), scene, @settings) {
        before.gesture().is_dropped(@gesture(), [], result)
      }
    } else {
      @contact() is some(kept) and kept.is_carried_from(held, before.hold.spot(), scene, @settings)
    }
  }

  // Rule 8: the next sample can tell if a button's content has moved from where it stands now.
  claim if succeeds and is_trusted and @contact() is some(held) { held.knows_its_content(scene) }

  // Rules 1 and 7: for a poke, the next jump is measured at the spot that the fingertip is over.
  claim if succeeds and is_trusted and hand is some(given) and @hold is :poke(poke) {
    poke.is_at(given.index_tip, scene)
  }

  // Rule 7: no button sinks past its travel, and the fingertip isn't drawn through the panel that
  // it's on.
  claim if succeeds and is_trusted and hand is some(given) {
    @sinks_within_travel(scene) and @holds_fingertip(given.index_tip, scene)
  }

  // Rule 7: so that the fingertip stays held, a poke goes on for as long as it's in the panel.
  claim if succeeds and is_trusted and not is_late and hand is some(given) {
    before.keeps_poking(self, given, scene)
  }

  // Rules 3 and 7: the view stays as it was through a brief loss, and is empty after a long one.
  claim if succeeds and not is_trusted {
    identical(
      @view,
      if is_late { View {} } else { View { ..before.view, tracking: @view.tracking } },
    )
  }

  @check_sample(now, hand)
  var events = List<Event>()
  _ = @take_sample(now, hand, scene, edit events)
  events
}

fn Pointer.take_sample(
  edit self,
  now: Duration,
  hand: Hand?,
  scene: Scene,
  edit events: List<Event>,
) -> Outcome {
  @last_update = now

  // This comes first because a hand that's back too late has been lost, even with no call between.
  if @last_seen is some(seen) and now - seen > @settings.grace {
    @forget_hand(:tracking_lost, edit events)
  }

  if hand is some(given) and given.is_tracked(@settings.min_confidence) {
    outcome = @follow(now, given, scene, edit events)
    (@last_seen, @seen_tick) = (now, scene.tick)
    return outcome
  }

  if @view.tracking is :tracked { @view.tracking = :interrupted }
  @approaches.ride_along(scene, @settings)
  @hold.ride_along(scene, @settings)
  Outcome {}
}

fn Pointer.check_sample(self, now: Duration, hand: Hand?) fails BadSample {
  if @last_update is some(last) and now < last { fail :time_went_back }
  if hand is some(given) and (given.confidence < 0.0 or given.confidence > 1.0) {
    fail :confidence_out_of_range
  }
}

// Cancels whatever the hand is doing, and forgets where it was and what time it is. Call this when
// the hand jumps without moving, as when the user teleports, or when the app loses focus.
pub fn Pointer.reset(edit self) -> List<Event> {
  claim (old self).gesture().drifts_to(:inert, [], result)
  claim (old self).gesture().scrolls_safely_to(:inert, [], result)
  claim identical(self, Pointer { ..Pointer.without_hand(old @settings, none), drag: old @drag })
  claim @knows_no_hand()

  var events = List<Event>()
  @forget_hand(:reset, edit events)
  @last_update = none
  events
}

// How far this hand has pushed a button in, from 0 to the button's travel.
pub fn Pointer.depth_of(self, panel: Str, button: Str) -> F64 {
  claim if @view.push is some(push)
      and push.target.panel == panel
      and push.target.button == button {
    identical(result, push.depth)
  } else {
    result == 0.0
  }

  push = @view.push else return 0.0
  if push.target.panel == panel and push.target.button == button { push.depth } else { 0.0 }
}

fn Pointer.forget_hand(edit self, reason: Reason, edit events: List<Event>) {
  claim (old self).gesture().drifts_to(:inert, old events, events)
  claim (old self).gesture().scrolls_safely_to(:inert, old events, events)
  claim identical(self, Pointer {
    ..Pointer.without_hand(old @settings, old @last_update),
    drag: old @drag,
  })

  match edit @hold {
    :poke(poke) => poke.contact.cancel(reason, edit events)
    :pinch(pinch) => pinch.contact.cancel(reason, edit events)
    :free => {}
  }

  @hover(none, edit events)
  self = Pointer { ..Pointer.without_hand(@settings, @last_update), drag: @drag }
}

fn Hold.contact(self) -> read Contact? {
  match self {
    :poke(poke) => poke.contact
    :pinch(pinch) => pinch.contact
    :free => none
  }
}

fn Hold.ride_along(edit self, scene: Scene, settings: Settings) {
  match edit self {
    :poke(poke) => poke.contact.ride_along(poke.spot(), scene, settings)
    :pinch(pinch) => pinch.contact.ride_along(panel_center, scene, settings)
    :free => {}
  }
}

// Takes in a tracked sample.
fn Pointer.follow(
  edit self,
  now: Duration,
  hand: Hand,
  scene: Scene,
  edit events: List<Event>,
) -> Outcome {
  spec before = old self
  spec is_watched = before.view.tracking is :tracked

  claim every target: Target {
    open_presses(events, target) - open_presses(old events, target)
      == @gesture().open_presses(target) - before.gesture().open_presses(target)
  }

  claim if before.hold is not :free { before.gesture().leads_to(@gesture(), old events, events) }
  claim before.gesture().activates_only_if(
    is_watched and @hold is :free and before.lets_go(hand, scene),
    old events,
    events,
  )
  claim every target: Target {
    presses(events, target) == presses(old events, target)
      or before.pushes_home(target, hand, scene)
  }

  claim if before.contact() is some(held)
      and held.has_lost_button(before.hold.spot(), scene, @settings) {
    before.gesture().is_dropped(@gesture(), old events, events)
  }

  claim before.goes_on_to(self, hand, scene, old events, events)
  claim if before.can_start(now) and before.hold is :free {
    before.starts_to(self, hand, scene, old events, events)
  }

  claim if hand.gap() >= @settings.pinch_open { @grip.is_open }
  claim @hold is not :pinch(_) or not @grip.is_open
  claim before.gesture().scrolls_safely_to(@gesture(), old events, events)
  claim if before.hold is :free {
    every target: Target {
      if presses(events, target) != presses(old events, target) or @gesture().target() == target {
        before.can_start(now) and before.lands_or_pinches(target, hand, scene)
      }
    }
  }

  claim every panel: Text {
    if @approaches.is_approaching(panel) { is_in_front(hand, panel, scene) }
  }

  claim @approaches.follows(before.approaches, scene, hand, @settings)
  claim if @grip.is_open {
    hand.gap() >= @settings.pinch_open
      or (before.grip.is_open and not (hand.gap() <= @settings.pinch_close))
  }

  claim if @contact() is some(held) { held.knows_its_content(scene) }
  claim if @hold is :poke(poke) { poke.is_at(hand.index_tip, scene) }
  claim before.keeps_poking(self, hand, scene)
  claim @view.tracking is :tracked
  claim @sinks_within_travel(scene) and @holds_fingertip(hand.index_tip, scene)

  was_seen = @view.tracking is :tracked
  was_open = @grip.is_open
  was_free = @hold is :free
  can_start = @can_start(now)

  // These run during a hold too, so that what they find then is passed over and not saved for
  // later.
  landing = @approaches.advance(scene, hand, @settings)
  has_closed = @grip.advance(hand.gap(), @settings)
  if was_free {
    if landing is some(landed) {
      @start_poke(landed, can_start, hand, scene, edit events)
    } else if has_closed and can_start and not @is_near(hand, scene) {
      @start_pinch(hand, scene, edit events)
    }
  }

  has_landed = was_free and @hold is not :free
  goes_on = match edit @hold {
    :poke(poke) => poke.follow(hand, was_seen, scene, @settings, edit events)
    :pinch(pinch) => {
      fingers = @aim.fingers(now, hand.gap(), @grip.is_open)
      pinch.follow(hand, fingers, was_seen, scene, @settings, edit events)
    }
    :free => true
  }

  ending = if goes_on { none } else { some(@end_hold(hand, was_seen)) }
  if @grip.is_open and not was_open { @aim.clear() }
  @draw(now, hand, scene, edit events)
  Outcome { has_landed, ending }
}

fn Pointer.end_hold(edit self, hand: Hand, was_seen: Bool) -> Ending {
  claim identical(self, Pointer { ..old self, hold: :free })

  has_ended_freely = match @hold {
    :poke(poke) => poke.has_ended_freely(hand, was_seen, @settings)
    :pinch(pinch) => pinch.has_ended_freely(was_seen)
    :free => false
  }

  Ending { hold: replace(edit @hold, :free), has_ended_freely }
}

// Works out what to show for a tracked sample, and reports any change in the hover.
fn Pointer.draw(edit self, now: Duration, hand: Hand, scene: Scene, edit events: List<Event>) {
  claim identical(self, Pointer { ..old self, aim: @aim, view: @view })
  claim are_hovers(old events, events) and @view.tracking is :tracked
  claim if @hold is not :poke(poke) or poke.is_at(hand.index_tip, scene) {
    @holds_fingertip(hand.index_tip, scene)
  }

  @aim.record(now, hand, scene)
  view = match @hold {
    :poke(poke) => poke_view(poke, scene)
    :pinch(pinch) => pinch_view(pinch, hand)
    :free => @free_view(hand, scene)
  }

  @hover(view.hovered, edit events)
  @view = view
}

// Whether the hand was seen lately enough for its step since then to start a press. Ending one
// takes more, since even the shortest loss mustn't complete it.
fn Pointer.can_start(self, now: Duration) -> Bool {
  @view.tracking is :tracked or (@last_seen is some(seen) and now - seen <= @settings.max_dropout)
}

fn Pointer.start_poke(
  edit self,
  landing: Landing,
  can_press: Bool,
  hand: Hand,
  scene: Scene,
  edit events: List<Event>,
) {
  claim are_hovers(old events, events)
  claim @gesture() is :inert
    or (can_press
      and @gesture() is :touching(target)
      and target.panel == landing.panel
      and scene.offers(target, landing.at.xy(), @seen_tick)
      and not @is_hidden(target, landing.at.xy(), hand, scene))
  claim every target: Target {
    if can_press
        and target.panel == landing.panel
        and scene.offers(target, landing.at.xy(), @seen_tick)
        and not @is_hidden(target, landing.at.xy(), hand, scene) {
      @hold is :poke(poke) and poke.has_just_landed(target, landing, scene, @settings)
    }
  }

  placed = scene.panels.get(landing.panel) else panic("a landing is on one of the scene's panels")
  var poke = Poke(placed, landing, @seen_tick, @settings.poke_slop)

  // A new poke is a good one so far, which is what Poke.follow's claims start from.
  prove every target: Target {
    if target.panel == landing.panel and scene.offers(target, landing.at.xy(), @seen_tick) {
      poke.contact.rests_on(target, poke.spot(), scene, @settings)
    }
  } by {
    rests_where_it_lands(
      placed,
      poke.contact.stroke,
      @seen_tick,
      target,
      poke.spot(),
      scene,
      @settings,
    )
  }

  // A finger that can't press is still held on the panel.
  if not can_press or poke.is_hidden(hand, scene, @settings) { poke.contact.drop_button() }
  @hover(poke.contact.gesture.target(), edit events)
  @hold = :poke(poke)
}

fn Pointer.start_pinch(edit self, hand: Hand, scene: Scene, edit events: List<Event>) {
  claim are_hovers(old events, events)
  claim identical(@hold, old @hold)
    or @gesture() is :inert
    or (@gesture() is :touching(target) and (old self).aims_at(target, hand, scene))
  claim every target: Target {
    if (old self).aims_plainly_at(target, hand, scene) {
      @hold is :pinch(pinch)
        and pinch.contact.gesture == :touching(target)
        and pinch.is_steady(target, hand, scene, @settings)
    }
  }

  ray = @aim.intended_ray(hand, scene, @settings.max_aim_shift) else return
  aimed = ray.cast(scene) else return
  placed = scene.panels.get(aimed.panel) else panic("a ray meets one of the scene's panels")
  var pinch = Pinch.of(placed, aimed, @seen_tick, hand, @settings) else return

  // A new pinch is a good one so far, which is what Pinch.follow's claims start from.
  prove every target: Target {
    if @aims_plainly_at(target, hand, scene) {
      pinch.contact.rests_on(target, panel_center, scene, @settings)
    }
  } by {
    rests_where_it_lands(
      placed, pinch.contact.stroke, @seen_tick, target, panel_center, scene, @settings,
    )
  }

  // A button that the user never pointed at isn't pressed, though its panel can still be scrolled.
  if pinch.contact.gesture.target() is some(target)
      and (not @aim.allows(target, hand, scene, @settings.max_aim_shift)
        or ray.is_blocked_from(target, aimed.point, scene)) {
    pinch.contact.drop_button()
  }

  @hover(pinch.contact.gesture.target(), edit events)
  @hold = :pinch(pinch)
}

fn Pointer.hover(edit self, target: Target?, edit events: List<Event>) {
  claim are_hovers(old events, events)

  if target == @view.hovered { return }
  if @view.hovered is some(left) { events.push(:hover_ended(left)) }
  if target is some(entered) { events.push(:hover_started(entered)) }
  @view.hovered = target
}

fn Pointer.is_near(self, hand: Hand, scene: Scene) -> Bool {
  range = match @view.mode {
    :near => @settings.far_distance
    :far => @settings.near_distance
  }

  scene.has_panel_within(range, hand.index_tip)
}

fn Pointer.free_view(self, hand: Hand, scene: Scene) -> View {
  claim result.tracking is :tracked

  var view = View { tracking: :tracked, fingertip: hand.index_tip }
  if @is_near(hand, scene) {
    view.mode = :near
    if @approaches.cursor(scene, @settings.far_distance) is some(cursor)
        and not scene.hides(cursor.panel, cursor.point, hand.shoulder, @settings.push_through) {
      view.cursor = cursor
      if scene.target_under(cursor) is some(target)
          and not scene.hides_missed(target, cursor.point, hand.shoulder, @settings.push_through) {
        view.hovered = target
      }
    }
  } else if hand.ray() is some(ray) {
    view.ray = ray
    view.cursor = @aim.cursor()
    view.hovered = @aim.target()
  }

  view
}

fn poke_view(poke: Poke, scene: Scene) -> View {
  hovered = poke.contact.gesture.target()
  View {
    tracking: :tracked,
    mode: :near,
    fingertip: poke.held_tip(scene),
    cursor: poke.cursor(),
    hovered,
    push: hovered.map(target => Push { target, depth: poke.depth() }),
  }
}

fn pinch_view(pinch: Pinch, hand: Hand) -> View {
  hovered = pinch.contact.gesture.target()
  (cursor, ray) = pinch.aim(hand)
  View {
    tracking: :tracked,
    mode: :far,
    fingertip: hand.index_tip,
    ray,
    cursor,
    hovered,
    push: hovered.map(target => Push { target, depth: pinch.contact.travel() }),
  }
}
