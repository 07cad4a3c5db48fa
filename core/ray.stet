// Pointing at panels from a distance.

import ./scene { Cursor, Scene, cursor_on }
import ./surface { Hit, Vec3 }

// `direction` has a length of 1.
pub data Ray { origin: Vec3, direction: Vec3 }

// Returns where the ray meets the first panel in its way. If it meets that one from behind, it
// returns none, so that nothing can be pointed at through the back of a panel.
internal fn Ray.cast(self, scene: Scene) -> Cursor? {
  claim if result is some(cursor) {
    @first_hit(cursor.panel, scene) is some(hit)
      and hit.is_front
      and identical(cursor.point, hit.point)
  } else {
    (every id: Text { @hit(id, scene) is none })
      or any id: Text { @first_hit(id, scene) is some(hit) and not hit.is_front }
  }

  claim every id: Text {
    if @plain_hit(id, scene) is some(hit) and hit.is_front {
      scene.surface_of(id) is some(surface)
        and identical(result, some(cursor_on(id, surface, hit.point, hit.distance)))
    }
  }

  var first: Cursor? = none, nearest = F64.infinity()
  spec var nearest_id: Text? = none
  for id, placed in scene.panels {
    invariant every done: Text {
      if not _rest.has(done) and @hit(done, scene) is some(other) {
        nearest_id is not none and nearest <= other.distance
      }
    }

    invariant if nearest_id is some(best) {
      @hit(best, scene) is some(met)
        and identical(met.distance, nearest)
        and if first is some(cursor) {
          met.is_front
            and scene.surface_of(best) is some(surface)
            and identical(cursor, cursor_on(best, surface, met.point, met.distance))
        } else {
          not met.is_front
        }
    } else {
      first is none and nearest == F64.infinity()
    }

    hit = placed.surface.intersect(@origin, @direction) else continue
    if hit.distance <= nearest and placed.surface.contains(hit.point) {
      nearest = hit.distance
      spec nearest_id = id
      first = if hit.is_front {
        cursor_on(id, placed.surface, hit.point, hit.distance)
      } else {
        none
      }
    }
  }

  prove if nearest_id is some(best) { @first_hit(best, scene) is not none }
  first
}

// The claims about pointing are written in these terms.

// Where the ray meets a panel between its edges, from either side.
internal spec fn Ray.hit(self, panel: Text, scene: Scene) -> Hit? {
  surface = try scene.surface_of(panel)
  hit = try surface.intersect(@origin, @direction)
  if surface.contains(hit.point) { hit } else { none }
}

// The same, unless another panel is in the way.
internal spec fn Ray.first_hit(self, panel: Text, scene: Scene) -> Hit? {
  hit = try @hit(panel, scene)
  is_first = every id: Text {
    if @hit(id, scene) is some(other) { hit.distance <= other.distance }
  }

  if is_first { hit } else { none }
}

// The same, unless there's a tie to settle.
internal spec fn Ray.plain_hit(self, panel: Text, scene: Scene) -> Hit? {
  hit = try @hit(panel, scene)
  is_first = every id: Text {
    if id != panel and @hit(id, scene) is some(other) { hit.distance < other.distance }
  }

  if is_first { hit } else { none }
}
