// The terms that Pointer's claims are written in.

part of pointer

spec fn Pointer.gesture(self) -> Gesture {
  match @hold {
    :poke(poke) => poke.contact.gesture
    :pinch(pinch) => pinch.contact.gesture
    :free => :inert
  }
}

spec fn Pointer.contact(self) -> Contact? {
  match @hold {
    :poke(poke) => poke.contact
    :pinch(pinch) => pinch.contact
    :free => none
  }
}

// Where a jump of the held panel is measured.
spec fn Hold.spot(self) -> Vec2 {
  if self is :poke(poke) { poke.spot() } else { Vec2.zero() }
}

// Whether nothing is held, and a hand would have to be seen in front or open before it could press.
spec fn Pointer.knows_no_hand(self) -> Bool {
  @hold is :free
    and @last_seen is none
    and @view.tracking is :lost
    and not @grip.is_open
    and every panel: Text { not @approaches.is_approaching(panel) }
}

// The same hold, once it has followed its panel through an untracked sample.
spec fn Hold.carried(self, scene: Scene, settings: Settings) -> Hold {
  var hold = self
  hold.ride_along(scene, settings)
  hold
}

// Whether a sample gives a free hand a button, in either way.
spec fn Pointer.lands_or_pinches(self, target: Target, hand: Hand, scene: Scene) -> Bool {
  @lands_on(target, hand, scene) or @pinches(target, hand, scene)
}

// Whether the first front that the fingertip goes in through counts that spot as on this button,
// no other panel hides it, and it hasn't coasted since the hand was last seen.
spec fn Pointer.lands_on(self, target: Target, hand: Hand, scene: Scene) -> Bool {
  @approaches.crossing(target.panel, scene, hand.index_tip, @settings) is some(landing)
    and @approaches.is_first(landing, scene, hand.index_tip, @settings)
    and scene.offers(target, landing.at.xy(), @seen_tick)
    and not @is_hidden(target, landing.at.xy(), hand, scene)
}

// Whether another panel hides a point, or the nearest part of a button that the point is beside.
spec fn Pointer.is_hidden(self, target: Target, point: Vec2, hand: Hand, scene: Scene) -> Bool {
  scene.hides(target.panel, point, hand.shoulder, @settings.push_through)
    or scene.hides_missed(target, point, hand.shoulder, @settings.push_through)
}

// Whether a far hand's open fingers close while it aims at this button.
spec fn Pointer.pinches(self, target: Target, hand: Hand, scene: Scene) -> Bool {
  @grip.is_open
    and hand.gap() <= @settings.pinch_close
    and not @is_near(hand, scene)
    and @aims_at(target, hand, scene)
}

// Whether the first thing in the way of the intended ray is a front that counts that spot as on
// this button, which isn't blocked, and the hand pointed at it before it closed or has moved on
// since.
spec fn Pointer.aims_at(self, target: Target, hand: Hand, scene: Scene) -> Bool {
  @aim.intended_ray(hand, scene, @settings.max_aim_shift) is some(ray)
    and ray.first_hit(target.panel, scene) is some(hit)
    and hit.is_front
    and scene.offers(target, hit.point, @seen_tick)
    and not ray.is_blocked_from(target, hit.point, scene)
    and @aim.allows(target, hand, scene, @settings.max_aim_shift)
}

// Whether a sample is a pinch, or has the fingertip at the bottom of a button that isn't hidden.
spec fn Pointer.pushes_home(self, target: Target, hand: Hand, scene: Scene) -> Bool {
  @hold is :pinch(_)
    or (@hold is :free and @pinches(target, hand, scene))
    or (scene.is_at_bottom(target, hand.index_tip)
      and not (@hold is :poke(poke) and poke.is_hidden(hand, scene, @settings)))
}

// Whether a sample has a poking fingertip clear in front of its panel, or a pinch's fingers open.
spec fn Pointer.lets_go(self, hand: Hand, scene: Scene) -> Bool {
  match @hold {
    :poke(poke) => poke.is_clear(hand.index_tip, scene, @settings)
    :pinch(_) => @grip.is_open or hand.gap() >= @settings.pinch_open
    :free => false
  }
}

// Whether a hand aims at this button with no tie between panels, and its real ray still meets the
// front of that panel's plane.
spec fn Pointer.aims_plainly_at(self, target: Target, hand: Hand, scene: Scene) -> Bool {
  @aim.intended_ray(hand, scene, @settings.max_aim_shift) is some(ray)
    and ray.plain_hit(target.panel, scene) is some(hit)
    and hit.is_front
    and scene.offers(target, hit.point, @seen_tick)
    and not ray.is_blocked_from(target, hit.point, scene)
    and @aim.allows(target, hand, scene, @settings.max_aim_shift)
    and scene.surface_of(target.panel) is some(surface)
    and can_pinch(surface, hit.point, hand)
}

// What a free hand's sample does with a button, if it's the start of a good poke or pinch.
spec fn Pointer.first_effort(self, target: Target, hand: Hand, scene: Scene) -> Effort? {
  tip = hand.index_tip
  if @approaches.crossing(target.panel, scene, tip, @settings) is some(landing) {
    travel = (try scene.button_of(target)).travel
    to = (try scene.surface_of(target.panel)).to_local(tip)
    is_good = @approaches.is_plainly_first(landing, scene, tip, @settings)
      and scene.offers(target, landing.at.xy(), @seen_tick)
      and not @is_hidden(target, landing.at.xy(), hand, scene)
      and Stroke.new(landing.at.xy(), landing.at.xy(), 0.0, @settings.poke_slop)
        .excuses(to.xy(), promised_level(to.z))
      and -to.z <= travel + @settings.push_through

    return if not is_good { none } else if -to.z >= travel { :down } else { :part_way }
  }

  is_good = (every id: Text { @approaches.crossing(id, scene, tip, @settings) is none })
    and @grip.is_open
    and hand.gap() <= @settings.pinch_close
    and not @is_near(hand, scene)
    and @aims_plainly_at(target, hand, scene)

  if is_good { :down } else { none }
}

// Whether a good poke or pinch that begins with a sample does what that asks of it.
spec fn Pointer.starts_to(
  self,
  next: Pointer,
  hand: Hand,
  scene: Scene,
  before: [Event],
  after: [Event],
) -> Bool {
  every target: Target {
    if @first_effort(target, hand, scene) is some(effort) {
      Gesture.touching(target).obeys(next.gesture(), target, effort, before, after)
        and if @approaches.crossing(target.panel, scene, hand.index_tip, @settings)
            is some(landing) {
              next.hold is :poke(poke)
                and poke.is_at(hand.index_tip, scene)
                and poke.has_stayed(
                  Stroke.new(landing.at.xy(), landing.at.xy(), 0.0, @settings.poke_slop),
                  target,
                  scene,
                  @settings,
                )
            } else {
              next.hold is :pinch(pinch)
                and pinch.contact.rests_on(target, panel_center, scene, @settings)
            }
    }
  }
}

// What a sample does with the button that's held, if it's part of a good poke or pinch.
spec fn Pointer.effort(self, target: Target, hand: Hand, scene: Scene) -> Effort? {
  match @hold {
    :poke(poke) => poke.effort(target, hand, scene, @settings)
    :pinch(pinch) => {
      if @grip.is_open or not pinch.is_steady(target, hand, scene, @settings) { return none }
      if hand.gap() >= @settings.pinch_open { :let_go } else { :down }
    }
    :free => none
  }
}

// Whether a good poke or pinch that's under way does what a sample asks of it.
spec fn Pointer.goes_on_to(
  self,
  next: Pointer,
  hand: Hand,
  scene: Scene,
  before: [Event],
  after: [Event],
) -> Bool {
  every target: Target {
    if @effort(target, hand, scene) is some(effort)
        and (@view.tracking is :tracked or effort is not :let_go) {
      @gesture().obeys(next.gesture(), target, effort, before, after)
        and (effort is :let_go or match (@hold, next.hold) {
          (:poke(was), :poke(poke)) => poke.is_at(hand.index_tip, scene)
            and poke.has_stayed(was.contact.stroke, target, scene, @settings)
          (:pinch(was), :pinch(pinch)) => pinch.has_stayed(was, target, hand, scene, @settings)
          else => false
        })
    }
  }
}

// Whether just the hand's own button is pushed in, and by no more than its travel.
spec fn Pointer.sinks_within_travel(self, scene: Scene) -> Bool {
  @view.push?.target == @gesture().target()
    and if @view.push is some(push) {
      scene.button_of(push.target) is some(button)
        and not (push.depth < 0.0 or push.depth > button.travel)
    }
}

// Whether a poking fingertip is drawn straight out from where it is, and no deeper than the panel's
// face. Over the button that it's pushing, that's no deeper than the bottom of the button's travel,
// and the button has sunk as far as the fingertip has.
spec fn Pointer.holds_fingertip(self, tip: Vec3, scene: Scene) -> Bool {
  :poke(poke) = @hold else return identical(@view.fingertip, some(tip))
  if poke.contact.is_detached { return true }
  surface = scene.surface_of(poke.contact.panel) else return false
  local = surface.to_local(tip)
  var give = 0.0
  if @view.push is some(push) and scene.button_of(push.target) is some(button) {
    if not identical(push.depth, (-local.z).clamp(0.0, button.travel)) { return false }
    if scene.has_on_top(push.target, local.xy()) { give = button.travel }
  }

  identical(@view.fingertip, some(surface.to_world(local.xy(), max(local.z, -give))))
}

// Whether a poke whose fingertip is still in its panel goes on.
spec fn Pointer.keeps_poking(self, next: Pointer, hand: Hand, scene: Scene) -> Bool {
  if @hold is :poke(was) and was.is_inside(hand.index_tip, scene, @settings) {
    next.hold is :poke(poke)
      and poke.contact.panel == was.contact.panel
      and not poke.contact.is_detached
  }
}

spec fn Pointer.refuses(self, now: Duration, hand: Hand?) -> Bool {
  (@last_update is some(last) and now < last)
    or (hand is some(given) and (given.confidence < 0.0 or given.confidence > 1.0))
}

// The pointer after a call of `update`, and the events of that.
spec fn Pointer.updated(self, now: Duration, hand: Hand?, scene: Scene) -> (Pointer, List<Event>)? {
  var pointer = self
  events = pointer.update(now, hand, scene) catch _ { return none }
  (pointer, events)
}
