// Passes what a hand does to a panel's content on to the scene. That takes a call of its own, since
// `update` only reads the scene.

part of pointer

// A poke or a pinch that has landed on content.
type Drag { panel: Text, id: DragId, trail: Trail }

// Does what `update` does, and also moves the content of the scene's panels. If any has content,
// call this instead, for every pointer on every frame, and with the same clock.
pub fn Pointer.update_and_scroll(
  edit self,
  now: Duration,
  hand: Hand?,
  edit scene: Scene,
) -> List<Event> fails BadSample {
  spec before = old self

  // These say that it's `update`, in the scene as it is by `now`. So all of those claims hold here.
  claim fails == before.refuses(now, hand)
  claim if fails { identical(self, before) and identical(scene, old scene) }
  claim if succeeds {
    before.updated(now, hand, (old scene).advanced(now)) is some((pointer, events))
      and identical(result, events)
      and identical(self, Pointer { ..pointer, drag: @drag })
  }

  @check_sample(now, hand)
  scene.advance(now)
  prior = Prior { was_free: @hold is :free, was_seen: @view.tracking is :tracked }

  @ended = :free
  events = @update(now, hand, scene)
  @move_content(now, hand, prior, events, edit scene)
  events
}

// What has to be asked before `update` takes in a sample.
type Prior { was_free: Bool, was_seen: Bool }

fn Pointer.move_content(
  edit self,
  now: Duration,
  hand: Hand?,
  prior: Prior,
  events: [Event],
  edit scene: Scene,
) {
  claim identical(self, Pointer { ..old self, drag: @drag })

  has_ended = @hold is :free
  hold = if has_ended { @ended } else { @hold }

  // A drag that's left over ended with a reset or a lost hand.
  if (prior.was_free or hold.contact()?.panel != @drag?.panel) and @drag.take() is some(over) {
    scene.withdraw(over.panel, over.id)
  }

  contact = hold.contact() else return
  if not contact.has_landed_on_content { return }
  if prior.was_free { scene.stop_coasting(contact.panel) }
  var drag = @drag.take()
    else Drag { panel: contact.panel, id: scene.begin_drag(), trail: Trail(now) }

  var fling = Vec2.zero()
  if @view.tracking is :tracked and hand is some(given) {
    hold.trace(now, given, @settings, edit drag.trail)
    if has_ended and hold.can_fling(given, prior.was_seen, drag.trail, @settings) {
      fling = drag.trail.velocity(contact.scrolling, contact.stroke.slop)
    }
  }

  // A scroll can end before its poke does, if the panel jumps.
  is_last = events.any(event => event is :scroll_ended(_))
  if (is_last or contact.gesture is :scrolling(_)) and @last_seen is some(last_seen) {
    turn = Turn { drag: drag.id, last_seen, grace: @settings.grace }
    scene.drag(drag.panel, now, Pull { turn, movement: movement_in(events), is_last, fling })
  }

  if not has_ended { @drag = drag }
}

fn Hold.trace(self, now: Duration, hand: Hand, settings: Settings, edit trail: Trail) {
  match self {
    :poke(poke) => poke.trace(now, hand, settings, edit trail)
    :pinch(pinch) => pinch.trace(now, hand, edit trail)
    :free => {}
  }
}

fn Hold.can_fling(self, hand: Hand, was_seen: Bool, trail: Trail, settings: Settings) -> Bool {
  match self {
    :poke(poke) => poke.can_fling(hand, was_seen, trail, settings)
    :pinch(pinch) => pinch.can_fling(was_seen)
    :free => false
  }
}

fn movement_in(events: [Event]) -> Vec2 {
  var total = Vec2.zero()
  for event in events {
    if event is :scrolled(_, movement) { total += movement }
  }

  total
}
