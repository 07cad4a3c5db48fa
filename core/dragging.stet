// Passes what a hand does to a panel's content on to the scene. That takes a call of its own, since
// `update` only reads the scene.

part of pointer

// A poke or a pinch that has landed on content. The scene knows it by its serial.
type Drag { panel: Text, serial: Int }

// Does what `update` does, and also moves the content of the scene's panels. If any has content,
// call this instead, for every pointer on every frame, and with the same clock.
pub fn Pointer.update_and_scroll(
  edit self,
  now: Duration,
  hand: Hand?,
  edit scene: Scene,
) -> List<Event> fails BadSample {
  @check_sample(now, hand)
  scene.advance(now)
  was_free = @hold is :free
  @ended = :free
  events = @update(now, hand, scene)
  @move_content(now, was_free, events, edit scene)
  events
}

fn Pointer.move_content(
  edit self,
  now: Duration,
  was_free: Bool,
  events: [Event],
  edit scene: Scene,
) {
  is_last = @hold is :free
  found = if is_last { @ended.contact() } else { @hold.contact() }

  // A drag that's left over ended with a reset or a lost hand.
  if (was_free or found?.panel != @drag?.panel) and @drag.take() is some(over) {
    scene.withdraw(over.panel, over.serial)
  }

  contact = found else return
  if not contact.has_landed_on_content() { return }
  drag = @drag.take() else Drag { panel: contact.panel, serial: scene.next_serial() }
  is_scrolling = contact.gesture is :scrolling(_) or events.any(event => event is :scroll_ended(_))
  if is_scrolling and @last_seen is some(last_seen) {
    turn = Turn { serial: drag.serial, last_seen, grace: @settings.grace }
    scene.drag(drag.panel, now, Pull { turn, movement: movement_in(events), is_last })
  }

  if not is_last { @drag = drag }
}

fn movement_in(events: [Event]) -> Vec2 {
  var total = Vec2.zero()
  for event in events {
    if event is :scrolled(_, movement) { total += movement }
  }

  total
}
