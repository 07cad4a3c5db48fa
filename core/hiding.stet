// Which spots of a panel other panels hide from a finger.

part of scene

// Returns the panel that's on top at a point of this one. Of fronts in one plane, that's the last.
internal fn Scene.top_at(self, panel: Str, point: Vec2) -> Str {
  under = @panels.get(panel) else return panel
  var top = panel
  for id, placed in @panels {
    if placed.surface.overlaps_at(under.surface, point) or id == panel { top = id }
  }

  top
}

// Whether a point of a panel has another lying on it, or one over it that's within `range` and in
// the way of the shoulder. Being over it isn't enough, since a screen is over a sloping keyboard.
internal fn Scene.hides(self, panel: Str, point: Vec2, shoulder: Vec3, range: F64) -> Bool {
  under = @panels.get(panel) else return false
  (spot, above) = (under.surface.to_world(point), under.surface.to_world(point, range))
  @top_at(panel, point) != panel or @panels.any((id, other) => {
    other.surface.is_between(spot, above)
      and other.surface.is_between(spot, shoulder)
      and not (id == panel or other.surface.shares_plane_with(under.surface))
  })
}

// Whether a finger at a point has missed a button, and the nearest part of that is hidden from it.
// A margin mustn't reach under another panel.
internal fn Scene.hides_missed(
  self,
  target: Target,
  point: Vec2,
  shoulder: Vec3,
  range: F64,
) -> Bool {
  @panels.get(target.panel)?.missed_part(target.button, point) is some(part)
    and @hides(target.panel, part, shoulder, range)
}
