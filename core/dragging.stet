// Passes what a hand does to a panel's content on to the scene. That takes a call of its own, since
// `update` only reads the scene.

part of pointer

// A poke or a pinch that has landed on content.
type Drag { panel: Text, id: DragId, trail: Trail }

// Does what `update` does, and also moves the content of the scene's panels. If any has content,
// call this instead, for every pointer on every frame, and with the same clock.
pub fn Pointer.update_and_scroll(
  edit self,
  now: Duration,
  hand: Hand?,
  edit scene: Scene,
) -> List<Event> fails BadSample {
  spec before = old self

  // These say that it's `update`, in the scene as it is by `now`. So all of those claims hold here.
  claim fails == before.refuses(now, hand)
  claim if fails { identical(self, before) and identical(scene, old scene) }
  claim if succeeds {
    before.updated(now, hand, (old scene).advanced(now)) is some((pointer, events))
      and identical(result, events)
      and identical(self, Pointer { ..pointer, drag: @drag })
  }

  @check_sample(now, hand)
  scene.advance(now)
  var events = List<Event>()
  outcome = @take_sample(now, hand, scene, edit events)
  @move_content(now, hand, outcome, events, edit scene)
  events
}

fn Pointer.move_content(
  edit self,
  now: Duration,
  hand: Hand?,
  outcome: Outcome,
  events: [Event],
  edit scene: Scene,
) {
  claim identical(self, Pointer { ..old self, drag: @drag })

  hold = if outcome.ending is some(ending) { ending.hold } else { @hold }
  withdraw_if_over(edit @drag, hold, outcome, edit scene)
  contact = hold.contact() else return
  if not contact.has_landed_on_content { return }
  var drag = @drag.take() else Drag.begin(contact.panel, outcome, now, edit scene)
  if @view.tracking is :tracked and hand is some(given) {
    hold.trace(now, given, @settings, edit drag.trail)
  }

  if @pull(drag, contact, outcome, events) is some(pull) { scene.drag(drag.panel, now, pull) }
  if outcome.ending is none { @drag = drag }
}

// A drag that isn't this hold's ended with a reset or a lost hand, and the scene has yet to be
// told.
fn withdraw_if_over(edit drag: Drag?, hold: Hold, outcome: Outcome, edit scene: Scene) {
  is_over = outcome.has_landed or hold.contact()?.panel != drag?.panel
  if is_over and drag.take() is some(over) { scene.withdraw(over.panel, over.id) }
}

// A hand catches the content as it lands. It may have landed earlier, in a call of plain `update`.
fn Drag.begin(panel: Str, outcome: Outcome, now: Duration, edit scene: Scene) -> Drag {
  if outcome.has_landed { scene.stop_coasting(panel) }
  Drag { panel, id: scene.begin_drag(), trail: Trail(now) }
}

// Returns what a sample asks of the content, or none if the hand isn't scrolling it.
fn Pointer.pull(self, drag: Drag, contact: Contact, outcome: Outcome, events: [Event]) -> Pull? {
  // A scroll can end before its poke does, if the panel jumps.
  is_last = events.any(event => event is :scroll_ended(_))
  if not (is_last or contact.is_scrolling()) { return none }
  dragger = Dragger { id: drag.id, last_seen: try @last_seen, grace: @settings.grace }
  fling = outcome.ending?.fling(drag.trail) else Vec2.zero()
  Pull { dragger, movement: movement_in(events), is_last, fling }
}

// Returns the velocity that a hold leaves its content with.
fn Ending.fling(self, trail: Trail) -> Vec2 {
  contact = @hold.contact() else return Vec2.zero()
  can_fling = @has_ended_freely and (@hold is not :poke(poke) or poke.was_sliding(trail))
  if can_fling { trail.velocity(contact.scrolling, contact.stroke.slop) } else { Vec2.zero() }
}

fn Hold.trace(self, now: Duration, hand: Hand, settings: Settings, edit trail: Trail) {
  match self {
    :poke(poke) => poke.trace(now, hand, settings, edit trail)
    :pinch(pinch) => pinch.trace(now, hand, edit trail)
    :free => {}
  }
}

fn movement_in(events: [Event]) -> Vec2 {
  var total = Vec2.zero()
  for event in events {
    if event is :scrolled(_, movement) { total += movement }
  }

  total
}
