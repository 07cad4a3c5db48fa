// Follows a fingertip toward the fronts of panels, and finds where it lands.

import ./scene { Cursor, Scene, cursor_on }
import ./settings { Settings }
import ./surface { Surface, Vec3 }

// Where a panel was at the last sample, and where the fingertip was in that panel's coordinates.
type Approach { surface: Surface, tip: Vec3 }

// The panels that a fingertip could land on next. A panel gets here once the fingertip is well in
// front of it, and stays until the fingertip reaches its plane. So a finger that comes through from
// behind can't press by trembling at the surface.
pub type Approaches { by_panel: Map<Text, Approach> }

// `at` is in the panel's coordinates, and `fraction` is how much of the step came before it.
pub data Landing { panel: Text, at: Vec3, fraction: F64 }

pub fn Approaches.new() -> Approaches { Approaches { by_panel: Map() } }

pub spec fn Approaches.is_approaching(self, panel: Text) -> Bool { @by_panel.has(panel) }

// Moves the fingertip in a straight line to `tip`, and returns the first front that it crossed.
// The line is straight as each panel sees it, so one that's worn or carried can be poked too.
pub fn Approaches.advance(edit self, scene: Scene, tip: Vec3, settings: Settings) -> Landing? {
  // Nothing is landed on without an approach from its front, which ends at or behind it.
  claim if result is some(landing) {
    (old self).is_approaching(landing.panel)
      and scene.height_over(landing.panel, tip) is some(z)
      and z <= 0.0
  }

  claim every id: Text {
    if @is_approaching(id) { scene.height_over(id, tip) is some(z) and z > 0.0 }
  }

  var still_ahead = Map<Text, Approach>(), first: Landing? = none
  for id, placed in scene.panels {
    before = @last_tip(id, placed.surface, settings)
    now = placed.surface.to_local(tip)
    if now.z > 0.0 and (now.z > settings.clearance or before is not none) {
      still_ahead[id] = Approach { surface: placed.surface, tip: now }
    } else if before is some(from) and now.z <= 0.0 {
      fraction = from.z / (from.z - now.z)
      at = from.mix(now, fraction)
      is_first = first is not some(other) or fraction <= other.fraction
      if is_first and placed.surface.contains(at.xy()) {
        first = Landing { panel: id, at, fraction }
      }
    }
  }

  @by_panel = still_ahead
  first
}

// Returns the spot under the fingertip on the nearest panel within `range` that it could land on.
pub fn Approaches.cursor(self, range: F64) -> Cursor? {
  var nearest: Cursor? = none
  for id, approach in @by_panel {
    tip = approach.tip
    if tip.z <= (nearest?.distance else range) and approach.surface.contains(tip.xy()) {
      nearest = cursor_on(id, approach.surface, tip.xy(), tip.z)
    }
  }

  nearest
}

fn Approaches.last_tip(self, id: Str, surface: Surface, settings: Settings) -> Vec3? {
  last = try @by_panel.get(id)
  if surface.has_jumped_from(last.surface, settings.max_panel_step) { none } else { last.tip }
}
