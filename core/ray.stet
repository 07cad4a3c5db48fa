// Pointing at panels from a distance.

import ./scene { Cursor, Scene, cursor_on }
import ./surface { Vec3 }

// `direction` has a length of 1.
pub data Ray { origin: Vec3, direction: Vec3 }

// Returns where the ray meets the first panel in its way. If it meets that one from behind, it
// returns none, so that nothing can be pointed at through the back of a panel.
internal fn Ray.cast(self, scene: Scene) -> Cursor? {
  var first: Cursor? = none, nearest = F64.infinity()
  for id, placed in scene.panels {
    hit = placed.surface.intersect(@origin, @direction) else continue
    if hit.distance <= nearest and placed.surface.contains(hit.point) {
      nearest = hit.distance
      first = if hit.is_front {
        cursor_on(id, placed.surface, hit.point, hit.distance)
      } else {
        none
      }
    }
  }

  first
}
