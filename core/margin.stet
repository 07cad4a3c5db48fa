// Forgives a near miss of a button, by as much as its panel's margin.

part of placed

// Lengths that differ by no more than this are taken to differ only by rounding.
const rounding = 1e-9

pub fn Placed.set_margin(edit self, margin: F64) {
  proved require 0.0 <= margin < F64.infinity()

  @margin = margin
}

// Returns the button that a point counts as on. That's the one on top there, or else the nearest
// one within the margin.
pub fn Placed.button_for(self, point: Vec2) -> read Button? {
  // Rule 10: a spot that's on a button never goes to its neighbor, and a margin of zero changes
  // nothing.
  claim if @button_at(point) is not none or @margin == 0.0 or not @surface.contains(point) {
    identical(result, @button_at(point))
  } else {
    @is_nearest(result, point)
  }

  // It never reaches farther than the margin along either axis, or into the window from outside.
  claim if result is some(found) {
    identical(@button(found.id), result)
      and shows_at(found, point, @pane_of(found.id), @margin)
      and (@pane_of(found.id) is none or @pane_at(point) is not none)
  }

  if @button_at(point) is some(top) {
    // A point that's on a button is within any margin of it.
    proof shows_within_more(top, point, @pane_at(point), 0.0, @margin)
    return top
  }

  if @margin == 0.0 or not @surface.contains(point) { return none }

  // A content button can only be taken from inside the window.
  pane = @pane_at(point)
  rows: [Button] = if pane is none { [] } else { @content_buttons() }
  least = min(@least_miss(@panel.buttons, none, point), @least_miss(rows, pane, point))

  // The nearest button ties with itself, so one of these finds a button if any is in reach.
  proof floats.lessening_keeps_below(least, rounding)
  if @last_tied(least, @panel.buttons, none, point) is some(found) { return found }
  @last_tied(least, rows, pane, point)
}

// Returns infinity if none of the buttons is within the margin.
fn Placed.least_miss(self, buttons: [Button], pane: Pane?, point: Vec2) -> F64 {
  claim not result.is_nan() and @misses_all_by(result, buttons, pane, point)
  claim result == F64.infinity()
    or any i in 0..buttons.size { identical(@miss_of(buttons[i], pane, point), some(result)) }

  var least = F64.infinity()
  for button in buttons {
    if @miss_of(button, pane, point) is some(miss) and miss < least { least = miss }
  }

  least
}

// Buttons with one edge in common are tied all along it, so rounding mustn't choose between them.
fn Placed.last_tied(self, least: F64, buttons: [Button], pane: Pane?, point: Vec2) -> read Button? {
  buttons.last_where(each => @miss_of(each, pane, point) is some(miss) and miss - rounding <= least)
}

// Returns how far a point is from what shows of a button, or none if that's beyond the margin.
fn Placed.miss_of(self, button: Button, pane: Pane?, point: Vec2) -> F64? {
  claim if result is some(miss) { miss <= @margin and shows_at(button, point, pane, @margin) }

  if not shows_at(button, point, pane, @margin) { return none }
  miss = ((try @shown_part(button, pane)).nearest(point) - point).length()
  if miss <= @margin { miss } else { none }
}

// Returns none if the button is all cut off, as a row is that only touches the window's edge.
fn Placed.shown_part(self, button: Button, pane: Pane?) -> Rectangle? {
  var shown = Rectangle.around(button.center + (pane?.offset else Vec2.zero()), button.size)
    .within(Rectangle.around(Vec2.zero(), @surface.size))

  if pane?.window is some(window) {
    shown = shown.within(Rectangle.around(window.center, window.size))
  }

  if shown.shrunk_by(rounding).is_empty() { none } else { shown }
}

// Returns the nearest part of a button, if a point is off it and the panel has a margin. That's
// just inside its edge, so that a panel which covers it exactly does so despite rounding.
pub fn Placed.missed_part(self, id: Str, point: Vec2) -> Vec2? {
  if @margin == 0.0 { return none }
  button = try @button(id)
  pane = @pane_of(id)
  if shows_at(button, point, pane) { return none }
  (try @shown_part(button, pane)).shrunk_by(rounding).nearest(point)
}

// The claims about margins are written in these terms.

// Whether `found` is within the margin of a point, and no other button is nearer but for rounding,
// or else it's none because no button is within the margin. Rows only count from inside the window.
spec fn Placed.is_nearest(self, found: Button?, point: Vec2) -> Bool {
  var least = F64.infinity()
  if found is some(button) {
    miss = @miss_of(button, @pane_of(button.id), point) else return false
    least = miss - rounding
  }

  @misses_all_by(least, @panel.buttons, none, point)
    and (@pane_at(point) is none
      or @misses_all_by(least, @content_buttons(), @pane_at(point), point))
}

// Whether each of the buttons that's within the margin of a point is at least this far from it.
spec fn Placed.misses_all_by(
  self,
  least: F64,
  buttons: [Button],
  pane: Pane?,
  point: Vec2,
) -> Bool {
  every i in 0..buttons.size {
    if @miss_of(buttons[i], pane, point) is some(miss) { least <= miss }
  }
}

// A point that's within some distance of what shows of a button is within any greater one.
pub proof fn shows_within_more(button: Button, point: Vec2, pane: Pane?, less: F64, more: F64) {
  require 0.0 <= less <= more, shows_at(button, point, pane, less)

  claim shows_at(button, point, pane, more)

  if pane is some(front) {
    floats.margin_keeps_within(front.window.size, point - front.window.center, less, more)
    floats.margin_keeps_within(button.size, point - front.offset - button.center, less, more)
  } else {
    floats.margin_keeps_within(button.size, point - button.center, less, more)
  }
}
