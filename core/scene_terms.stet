// The terms that claims about a Scene are written in.

part of scene

spec fn Scene.scroll_of(self, panel: Str) -> Scroll? { @panels.get(panel)?.slot.scroll }

spec fn Scene.changes_only_margin_of(self, panel: Str, before: Scene) -> Bool {
  every id: Text {
    identical(@get(id), before.get(id))
      and identical(@content_of(id), before.content_of(id))
      and identical(@scroll_of(id), before.scroll_of(id))
      and (id == panel or identical(@margin_of(id), before.margin_of(id)))
  }
}

spec fn Scene.changes_only_content_of(self, panel: Str, before: Scene) -> Bool {
  every id: Text {
    identical(@get(id), before.get(id))
      and identical(@margin_of(id), before.margin_of(id))
      and (id == panel or identical(@panels.get(id), before.panels.get(id)))
  }
}

// The same scene, once its content has coasted until `now`.
internal spec fn Scene.advanced(self, now: Duration) -> Scene {
  var scene = self
  scene.advance(now)
  scene
}

spec fn Scene.order(self) -> [Text] { @panels.entry_list().map(entry => entry.key) }

// How far a point is in front of a panel's plane, or none if there's no such panel.
internal spec fn Scene.height_over(self, panel: Text, point: Vec3) -> F64? {
  (try @panels.get(panel)).surface.to_local(point).z
}

internal spec fn Scene.are_in_one_plane(self, a: Text, b: Text) -> Bool {
  a == b
    or (@surface_of(a) is some(one)
      and @surface_of(b) is some(other)
      and one.shares_plane_with(other))
}

internal spec fn Scene.surface_of(self, panel: Text) -> Surface? { @panels.get(panel)?.surface }

// Whether a button is the one on top at a point of its panel.
internal spec fn Scene.has_on_top(self, target: Target, point: Vec2) -> Bool {
  @panels.get(target.panel) is some(placed)
    and placed.button_at(point) is some(top)
    and top.id == target.button
}

// Whether a point counts as on a button, and a hand that lands there isn't catching the content.
internal spec fn Scene.offers(self, target: Target, point: Vec2, seen_tick: Tick) -> Bool {
  @panels.get(target.panel) is some(placed)
    and placed.button_for(point)?.id == target.button
    and not placed.is_catch_at(point, seen_tick)
}

// A content button is only offered inside the window, and never if the content has coasted since.
pub proof fn offers_only_what_shows_and_stands(
  scene: Scene,
  target: Target,
  point: Vec2,
  seen_tick: Tick,
) {
  claim if scene.offers(target, point, seen_tick)
      and scene.get(target.panel) is some(panel)
      and scene.content_of(target.panel) is some(content)
      and has_id(content.buttons, target.button) {
    is_within(content.window.size, point - content.window.center, 0.0)
      and not panel.buttons.any(each => each.contains(point))
      and not scene.is_coasting(target.panel)
      and scene.panels.get(target.panel) is some(placed)
      and placed.slot.coasted_tick <= seen_tick
      and scene.pane_of(target) is not none
  }
}

internal spec fn Scene.pane_of(self, target: Target) -> Pane? {
  (try @panels.get(target.panel)).pane_of(target.button)
}

internal spec fn Scene.button_of(self, target: Target) -> Button? {
  (try @panels.get(target.panel)).button(target.button)
}

// Whether a point is at or past the bottom of a button's travel.
internal spec fn Scene.is_at_bottom(self, target: Target, point: Vec3) -> Bool {
  @button_of(target) is some(button)
    and @height_over(target.panel, point) is some(z)
    and -z >= button.travel
}
