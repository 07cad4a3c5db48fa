// The panels that hands can reach. Each is checked as it comes in.

part hiding, scene_terms

import ./panel {
  BadContent, BadMargin, BadOffset, BadPanel, Button, Content, Cursor, Panel, Target, are_apart,
  has_id,
}
import ./placed { Pane, Placed }
import ./scroll { Pull, Scroll }
import ./surface { Surface, Vec2, Vec3, is_within }
import ./tick { DragId, Tick, next_tick }

pub type Scene { internal readonly panels: Map<Text, Placed>, internal readonly tick: Tick = 0 }
  claim every id, placed in @panels { placed.panel.id == id }

  // Rule 8: content can't move, or be replaced, and look afterward as if it had stood still.
  claim every method {
    @tick >= old @tick and every id: Text {
      if @scroll_of(id) is some(scroll) {
        scroll.id.put_at > old @tick
          or ((old self).scroll_of(id) is some(before) and scroll.follows(before))
      }
    }
  }

  claim every _, placed in @panels {
    placed.slot.scroll is not some(scroll) or scroll.id.put_at <= @tick
  }

  // Rule 8: whatever stops content, a hand that was last seen before then can tell that it has
  // coasted.
  claim every method {
    every id: Text {
      if @panels.get(id) is some(placed) {
        placed.slot.remembers_coasting_of((old self).panels.get(id)?.slot, old @tick)
      }
    }
  }

  claim @tick >= 0 and every _, placed in @panels { placed.slot.coasted_tick <= @tick }

pub fn Scene.new() -> Scene { Scene { panels: Map() } }

// Adds a panel, or replaces the one with the same id. That's how to move it or change its buttons.
// It keeps its margin, and any content, with its offset and its coasting.
pub fn Scene.put(edit self, take panel: Panel) fails BadPanel {
  claim succeeds
    == ((old panel).is_sound()
      and if (old self).content_of((old panel).id) is some(content) {
        are_apart((old panel).buttons, content.buttons)
      })

  claim if fails {
    identical(self, old self)
  } else {
    identical(@get((old panel).id), some(old panel))
  }

  claim every id: Text {
    id == (old panel).id or identical(@get(id), (old self).get(id))
  }

  claim every id: Text {
    identical(@content_of(id), (old self).content_of(id))
      and identical(@offset_of(id), (old self).offset_of(id))
  }

  claim every id: Text {
    is_new = succeeds and id == (old panel).id and (old self).get(id) is none
    identical(@margin_of(id), if is_new { some(0.0) } else { (old self).margin_of(id) })
  }

  // A new panel goes last, and one that's replaced keeps its place. The order settles ties.
  claim if succeeds {
    @order()
      == (old self).order() + if (old @panels).has((old panel).id) { [] } else { [(old panel).id] }
  }

  id = panel.id
  if edit @panels.get(id) is some(placed) {
    placed.replace_panel(panel, edit @tick)
  } else {
    @panels[id] = Placed(panel)
  }
}

// Gives a panel content, or replaces what it has. That keeps its offset, within the new limits, and
// its coasting. Its buttons are refused as a panel's are.
pub fn Scene.put_content(edit self, panel: Str, take content: Content) fails BadContent | BadPanel {
  claim succeeds
    == ((old self).get(panel) is some(under)
      and (old content).is_sound()
      and are_apart(under.buttons, (old content).buttons))
  claim if fails {
    identical(self, old self)
  } else {
    identical(@content_of(panel), some(old content))
      and @offset_of(panel) is some(offset)
      and (old content).is_nearest_allowed(offset, (old self).offset_of(panel) else Vec2.zero())
  }

  claim @changes_only_content_of(panel, old self)

  edit placed = @panels.get(panel) else fail BadContent.no_panel
  placed.put_content(content, edit @tick)
}

// Removes a panel's content and returns it, or returns none if there isn't any.
pub fn Scene.remove_content(edit self, panel: Str) -> Content? {
  claim identical(result, (old self).content_of(panel)) and @content_of(panel) is none
  claim @changes_only_content_of(panel, old self)

  edit placed = @panels.get(panel) else return none
  placed.remove_content(edit @tick)
}

// Removes a panel and returns it, or returns none if there's no such panel.
pub fn Scene.remove(edit self, id: Str) -> Panel? {
  claim identical(result, (old self).get(id)) and @get(id) is none
  claim identical(@panels.entry_list(), (old @panels).entry_list().filter(entry => entry.key != id))

  removed = @get(id)

  // This keeps the others in order, which is what settles ties between them.
  @panels.retain((other, _) => other != id)
  removed
}

pub fn Scene.get(self, id: Str) -> Panel? { @panels.get(id)?.panel }

pub fn Scene.content_of(self, panel: Str) -> Content? { @panels.get(panel)?.slot.scroll?.content }

// Returns what to add to the centers of a panel's content buttons, or none if it has no content.
pub fn Scene.offset_of(self, panel: Str) -> Vec2? {
  claim if @content_of(panel) is some(content) {
    result is some(offset) and content.allows(offset)
  } else {
    result is none
  }

  @panels.get(panel)?.slot.scroll?.offset
}

pub fn Scene.is_coasting(self, panel: Str) -> Bool {
  @panels.get(panel) is some(placed) and placed.slot.is_coasting()
}

// Moves a panel's content, as far as its limits allow, and stops any coasting.
pub fn Scene.set_offset(edit self, panel: Str, offset: Vec2) fails BadOffset {
  claim succeeds == (offset.is_finite() and (old self).content_of(panel) is not none)
  claim if succeeds {
    @content_of(panel) is some(content)
      and @offset_of(panel) is some(given)
      and content.is_nearest_allowed(given, offset)
      and not @is_coasting(panel)
  }

  claim if fails { identical(self, old self) }
  claim @changes_only_content_of(panel, old self)

  if not offset.is_finite() { fail :not_finite }
  edit placed = @panels.get(panel) else fail :no_content
  if placed.slot.scroll is none { fail :no_content }
  placed.set_offset(offset, edit @tick)
}

// Returns a panel's margin, which starts at zero, or none if there's no such panel.
pub fn Scene.margin_of(self, panel: Str) -> F64? {
  claim (result is none) == (@get(panel) is none)

  @panels.get(panel)?.margin
}

// Sets how far a hand can miss one of a panel's buttons, in meters, and still count as on it.
pub fn Scene.set_margin(edit self, panel: Str, margin: F64) fails BadMargin {
  claim succeeds == (0.0 <= margin < F64.infinity() and (old self).get(panel) is not none)
  claim if fails { identical(self, old self) } else { identical(@margin_of(panel), some(margin)) }
  claim @changes_only_margin_of(panel, old self)

  if margin < 0.0 or not margin.is_finite() { fail :out_of_range }
  edit placed = @panels.get(panel) else fail :no_panel
  placed.set_margin(margin)
}

// Lets all the content coast until `now`.
internal fn Scene.advance(edit self, now: Duration) {
  for _, edit placed in @panels {
    invariant every id: Text {
      if @scroll_of(id) is some(scroll) {
        (old self).scroll_of(id) is some(before) and scroll.follows(before)
      }
    }

    placed.advance(now, edit @tick)
  }
}

// These pass a hand's doings on to a panel's content, which may have gone since the hand landed.

internal fn Scene.stop_coasting(edit self, panel: Str) {
  if edit @panels.get(panel) is some(placed) { placed.stop_coasting(edit @tick) }
}

internal fn Scene.drag(edit self, panel: Str, now: Duration, pull: Pull) {
  if edit @panels.get(panel) is some(placed) { placed.drag(now, pull, edit @tick) }
}

internal fn Scene.withdraw(edit self, panel: Str, drag: DragId) {
  if edit @panels.get(panel) is some(placed) { placed.withdraw(drag) }
}

internal fn Scene.begin_drag(edit self) -> DragId { DragId { begun_at: next_tick(edit @tick) } }

internal fn Scene.has_panel_within(self, distance: F64, point: Vec3) -> Bool {
  @panels.any((_, placed) => placed.surface.distance_to(point) <= distance)
}

internal fn Scene.target_under(self, cursor: Cursor) -> Target? {
  button = try (try @panels.get(cursor.panel)).button_for(cursor.point)
  Target { panel: cursor.panel, button: button.id }
}
