// Pointing at panels from a distance.

import ./panel { Cursor, Target, cursor_on }
import ./scene { Scene }
import ./surface { Hit, Surface, Vec2, Vec3 }

// `direction` has a length of 1.
pub data Ray { origin: Vec3, direction: Vec3 }

// Returns where the ray meets the first panel in its way. If it meets that one from behind, it
// returns none, so that nothing can be pointed at through the back of a panel. Of panels in one
// plane, a front comes before a back, and then a later one before an earlier.
internal fn Ray.cast(self, scene: Scene) -> Cursor? {
  claim if result is some(cursor) {
    @first_hit(cursor.panel, scene) is some(hit)
      and hit.is_front
      and identical(cursor.point, hit.point)
  } else {
    (every id: Text { @hit(id, scene) is none }) or any nearest: Text {
      @nearest_hit(nearest, scene) is not none and every id: Text {
        if scene.are_in_one_plane(id, nearest) and @hit(id, scene) is some(hit) { not hit.is_front }
      }
    }
  }

  claim every id: Text {
    if @plain_hit(id, scene) is some(hit) and hit.is_front {
      scene.surface_of(id) is some(surface)
        and identical(result, some(cursor_on(id, surface, hit.point, hit.distance)))
    }
  }

  (nearest, plane) = try @nearest_panel(scene)
  var top: Cursor? = none
  for id, placed in scene.panels {
    invariant if top is some(cursor) {
      scene.are_in_one_plane(cursor.panel, nearest)
        and @hit(cursor.panel, scene) is some(met)
        and met.is_front
        and scene.surface_of(cursor.panel) is some(surface)
        and identical(cursor, cursor_on(cursor.panel, surface, met.point, met.distance))
    } else {
      every done: Text {
        if not _rest.has(done)
            and scene.are_in_one_plane(done, nearest)
            and @hit(done, scene) is some(met) {
          not met.is_front
        }
      }
    }

    hit = @meet(placed.surface) else continue
    if hit.is_front and (id == nearest or placed.surface.shares_plane_with(plane)) {
      top = cursor_on(id, placed.surface, hit.point, hit.distance)
    }
  }

  top
}

// Whether the ray, which meets a button's panel at a point, has missed the button and couldn't be
// turned onto it, since another panel is in the way.
internal fn Ray.is_blocked_from(self, target: Target, point: Vec2, scene: Scene) -> Bool {
  placed = scene.panels.get(target.panel) else return false
  part = placed.missed_part(target.button, point) else return false
  direction = (placed.surface.to_world(part) - @origin).normalize() else return false
  Ray { origin: @origin, direction }.cast(scene)?.panel != target.panel
}

// Returns the button that the ray points at, given where it was cast to.
internal fn Ray.target_at(self, cursor: Cursor, scene: Scene) -> Target? {
  target = try scene.target_under(cursor)
  if @is_blocked_from(target, cursor.point, scene) { none } else { target }
}

fn Ray.nearest_panel(self, scene: Scene) -> (Text, Surface)? {
  claim if result is some((id, surface)) {
    @nearest_hit(id, scene) is not none and identical(scene.surface_of(id), some(surface))
  } else {
    every id: Text { @hit(id, scene) is none }
  }

  var first: (Text, Surface)? = none, nearest = F64.infinity()
  for id, placed in scene.panels {
    invariant every done: Text {
      if not _rest.has(done) and @hit(done, scene) is some(other) {
        first is not none and nearest <= other.distance
      }
    }

    invariant if first is some((best, surface)) {
      @hit(best, scene) is some(met)
        and identical(met.distance, nearest)
        and identical(scene.surface_of(best), some(surface))
    } else {
      nearest == F64.infinity()
    }

    hit = @meet(placed.surface) else continue
    if hit.distance <= nearest { (first, nearest) = ((id, placed.surface), hit.distance) }
  }

  first
}

// Returns where the ray meets a surface between its edges, from either side.
fn Ray.meet(self, surface: Surface) -> Hit? {
  hit = try surface.intersect(@origin, @direction)
  if surface.contains(hit.point) { hit } else { none }
}

// The claims about pointing are written in these terms.

// Where the ray meets a panel between its edges, from either side.
internal spec fn Ray.hit(self, panel: Text, scene: Scene) -> Hit? {
  surface = try scene.surface_of(panel)
  hit = try surface.intersect(@origin, @direction)
  if surface.contains(hit.point) { hit } else { none }
}

// The same, unless it meets another panel sooner.
spec fn Ray.nearest_hit(self, panel: Text, scene: Scene) -> Hit? {
  hit = try @hit(panel, scene)
  is_nearest = every id: Text {
    if @hit(id, scene) is some(other) { hit.distance <= other.distance }
  }

  if is_nearest { hit } else { none }
}

// Where the ray meets a panel, if that's in one plane with the nearest that it meets.
internal spec fn Ray.first_hit(self, panel: Text, scene: Scene) -> Hit? {
  is_first = any id: Text {
    @nearest_hit(id, scene) is not none and scene.are_in_one_plane(panel, id)
  }

  if is_first { @hit(panel, scene) } else { none }
}

// The same, unless there's a tie to settle.
internal spec fn Ray.plain_hit(self, panel: Text, scene: Scene) -> Hit? {
  hit = try @hit(panel, scene)
  is_first = every id: Text {
    if id != panel and @hit(id, scene) is some(other) {
      hit.distance < other.distance and not scene.are_in_one_plane(id, panel)
    }
  }

  if is_first { hit } else { none }
}
