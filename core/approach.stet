// Follows a fingertip toward the fronts of panels, and finds where it lands.

import ./hand { Hand }
import ./panel { Cursor, cursor_on }
import ./scene { Scene }
import ./settings { Settings }
import ./surface { Surface, Vec2, Vec3 }

// Where a panel was at the last update, and where the fingertip was last seen in its coordinates.
type Approach { surface: Surface, tip: Vec3 }

// The panels that a fingertip could land on next. A panel gets here once the fingertip is well in
// front of it, and stays until the fingertip reaches its plane. So a finger that comes through from
// behind can't press by trembling at the surface. A hand that reaches from behind doesn't get here
// at all, or it would press as it was pulled out again.
pub type Approaches { by_panel: Map<Text, Approach> }

// `at` is in the panel's coordinates, and `fraction` is how much of the step came before it.
pub data Landing { panel: Text, at: Vec3, fraction: F64 }

pub fn Approaches.new() -> Approaches { Approaches { by_panel: Map() } }

// Moves the fingertip in a straight line to where it is now, and returns the first front that it
// crossed. The line is straight as each panel sees it, so one that's carried can be poked too.
pub fn Approaches.advance(edit self, scene: Scene, hand: Hand, settings: Settings) -> Landing? {
  spec tip = hand.index_tip

  // Nothing is landed on without an approach from its front, which ends at or behind it.
  claim if result is some(landing) {
    (old self).is_approaching(landing.panel)
      and scene.height_over(landing.panel, tip) is some(z)
      and z <= 0.0
  }

  claim every id: Text {
    if @is_approaching(id) { is_in_front(hand, id, scene) }
  }

  // It lands on the first front that it crossed, whenever it crossed any.
  claim if result is some(landing) {
    identical((old self).crossing(landing.panel, scene, tip, settings), result)
      and (old self).is_first(landing, scene, tip, settings)
  } else {
    every id: Text { (old self).crossing(id, scene, tip, settings) is none }
  }

  claim @follows(old self, scene, hand, settings)

  var still_ahead = Map<Text, Approach>(), first: Landing? = none
  still_ahead.reserve(@by_panel.size)
  for id, placed in scene.panels {
    invariant if first is some(landing) {
      identical(@crossing(landing.panel, scene, tip, settings), first)
    }

    invariant every done: Text {
      if not _rest.has(done) and @crossing(done, scene, tip, settings) is some(other) {
        first is some(landing) and not (other.fraction < landing.fraction)
      }
    }

    before = @last_tip(id, placed.surface, settings)
    now = placed.surface.to_local(hand.index_tip)
    if now.z > 0.0 and (now.z > settings.clearance or before is not none) {
      if not hand.reaches_from_behind(placed.surface) {
        still_ahead[id] = Approach { surface: placed.surface, tip: now }
      }
    } else if before is some(from) and now.z <= 0.0 {
      fraction = from.z / (from.z - now.z)
      at = from.mix(now, fraction)
      is_first = first is not some(other) or fraction <= other.fraction
      if is_first
          and @can_land(id, placed.surface, at.xy(), settings)
          and not @gives_way(id, at.xy(), scene, settings) {
        first = Landing { panel: id, at, fraction }
      }
    }
  }

  @by_panel = still_ahead
  first
}

// Follows the panels while the hand is unseen, so that their steps don't add up to a jump. One that
// does jump, or goes, is no longer being approached.
pub fn Approaches.ride_along(edit self, scene: Scene, settings: Settings) {
  claim @is_carried_from(old self, scene, settings)

  var still_ahead = Map<Text, Approach>()
  for id, placed in scene.panels {
    tip = @last_tip(id, placed.surface, settings) else continue
    still_ahead[id] = Approach { surface: placed.surface, tip }
  }

  @by_panel = still_ahead
}

// Returns the spot under the fingertip on the nearest panel within `range` that it could land on.
pub fn Approaches.cursor(self, scene: Scene, range: F64) -> Cursor? {
  var nearest: Cursor? = none
  for id, approach in @by_panel {
    tip = approach.tip
    if tip.z <= (nearest?.distance else range) and approach.surface.contains(tip.xy()) {
      nearest = cursor_on(id, approach.surface, tip.xy(), tip.z)
    }
  }

  found = try nearest
  id = scene.top_at(found.panel, found.point)
  top = try @by_panel.get(id)
  cursor_on(id, top.surface, top.tip.xy(), top.tip.z)
}

// The fingertip may have come from over another spot, so the one where it lands mustn't have jumped
// either.
fn Approaches.can_land(self, id: Str, surface: Surface, point: Vec2, settings: Settings) -> Bool {
  surface.contains(point)
    and @by_panel.get(id) is some(last)
    and not surface.has_jumped_from(last.surface, point, settings.max_panel_step)
}

// Whether a point of a panel is under another in its plane, which the fingertip will land on
// instead. Rounding may leave that one to be crossed in the next step.
fn Approaches.gives_way(self, panel: Str, point: Vec2, scene: Scene, settings: Settings) -> Bool {
  top = scene.top_at(panel, point)
  top != panel
    and scene.panels.get(top) is some(placed)
    and @last_tip(top, placed.surface, settings) is not none
}

fn Approaches.last_tip(self, id: Str, surface: Surface, settings: Settings) -> Vec3? {
  last = try @by_panel.get(id)
  if surface.has_jumped_from(last.surface, last.tip.xy(), settings.max_panel_step) {
    none
  } else {
    last.tip
  }
}

// The claims about landing are written in these terms.

pub spec fn Approaches.is_approaching(self, panel: Text) -> Bool { @by_panel.has(panel) }

// Whether a fingertip is in front of a panel, and not just poking out through it from behind.
pub spec fn is_in_front(hand: Hand, panel: Text, scene: Scene) -> Bool {
  scene.height_over(panel, hand.index_tip) is some(tip)
    and scene.height_over(panel, hand.knuckle) is some(knuckle)
    and scene.height_over(panel, hand.shoulder) is some(shoulder)
    and tip > 0.0
    and not (shoulder < 0.0 and knuckle < tip)
}

// Where a straight step to `tip` goes in through a panel's front, between its edges, and doesn't
// give way to one that lies on top.
pub spec fn Approaches.crossing(
  self,
  panel: Text,
  scene: Scene,
  tip: Vec3,
  settings: Settings,
) -> Landing? {
  last = try @by_panel.get(panel)
  surface = try scene.surface_of(panel)
  to = surface.to_local(tip)
  fraction = last.tip.z / (last.tip.z - to.z)
  at = last.tip.mix(to, fraction)
  is_steady = not surface.has_jumped_from(last.surface, last.tip.xy(), settings.max_panel_step)
    and not surface.has_jumped_from(last.surface, at.xy(), settings.max_panel_step)
  is_on_top = not @gives_way(panel, at.xy(), scene, settings)
  if is_steady and to.z <= 0.0 and surface.contains(at.xy()) and is_on_top {
    Landing { panel, at, fraction }
  } else {
    none
  }
}

// Whether the step crosses no other front before this one.
pub spec fn Approaches.is_first(
  self,
  landing: Landing,
  scene: Scene,
  tip: Vec3,
  settings: Settings,
) -> Bool {
  every id: Text {
    if @crossing(id, scene, tip, settings) is some(other) {
      not (other.fraction < landing.fraction)
    }
  }
}

// Whether the step crosses every other front later, so that there's no tie to settle.
pub spec fn Approaches.is_plainly_first(
  self,
  landing: Landing,
  scene: Scene,
  tip: Vec3,
  settings: Settings,
) -> Bool {
  every id: Text {
    if id != landing.panel and @crossing(id, scene, tip, settings) is some(other) {
      landing.fraction < other.fraction
    }
  }
}

// Whether these are what's left of `before` once the hand has moved.
pub spec fn Approaches.follows(
  self,
  before: Approaches,
  scene: Scene,
  hand: Hand,
  settings: Settings,
) -> Bool {
  every id: Text {
    identical(@by_panel.get(id), before.next(id, scene, hand, settings))
  }
}

// Whether these are the approaches of `before` whose panels haven't gone or jumped, each with the
// fingertip where it was last seen over that panel.
pub spec fn Approaches.is_carried_from(
  self,
  before: Approaches,
  scene: Scene,
  settings: Settings,
) -> Bool {
  every id: Text {
    if before.by_panel.get(id) is some(last)
        and scene.surface_of(id) is some(surface)
        and not surface.has_jumped_from(last.surface, last.tip.xy(), settings.max_panel_step) {
      identical(@by_panel.get(id), some(Approach { surface, tip: last.tip }))
    } else {
      not @is_approaching(id)
    }
  }
}

// An approach begins clear in front of a panel, and goes on anywhere in front of it until it jumps.
spec fn Approaches.next(
  self,
  panel: Text,
  scene: Scene,
  hand: Hand,
  settings: Settings,
) -> Approach? {
  surface = try scene.surface_of(panel)
  to = surface.to_local(hand.index_tip)
  goes_on = @by_panel.get(panel) is some(last)
    and not surface.has_jumped_from(last.surface, last.tip.xy(), settings.max_panel_step)

  if is_in_front(hand, panel, scene) and (goes_on or to.z > settings.clearance) {
    Approach { surface, tip: to }
  } else {
    none
  }
}
