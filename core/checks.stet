// What a scene refuses, and why.

part of panel

// Why a panel was refused. A Text is the id of the button at fault.
pub type BadPanel = center | size | orientation | button(Text) | duplicate_button(Text)

pub BadPanel is Shown {
  fn text(self) -> Text {
    match self {
      :center => "the panel's center has to be finite"
      :size => "the panel's size has to be finite and above zero"
      :orientation => "the panel's facing and up have to be directions that aren't parallel"
      :button(id) => "button {id} needs a finite center, and a finite size and travel above zero"
      :duplicate_button(id) => "the panel has two buttons called {id}"
    }
  }
}

// Why content was refused.
pub type BadContent = no_panel | window | size | coast_time

pub BadContent is Shown {
  fn text(self) -> Text {
    match self {
      :no_panel => "a panel has to be put before its content"
      :window => "the window needs a finite center, and a finite size above zero"
      :size => "the content's size has to be finite and above zero"
      :coast_time => "the content's coast_time can't be below zero"
    }
  }
}

// Why an offset was refused. There's `no_content` if there's no such panel, too.
pub type BadOffset = not_finite | no_content

pub BadOffset is Shown {
  fn text(self) -> Text {
    match self {
      :not_finite => "an offset has to be finite"
      :no_content => "only a panel with content has an offset"
    }
  }
}

// Why a margin was refused.
pub type BadMargin = out_of_range | no_panel

pub BadMargin is Shown {
  fn text(self) -> Text {
    match self {
      :out_of_range => "a margin has to be finite, and can't be below zero"
      :no_panel => "a panel has to be put before its margin is set"
    }
  }
}

// Checks a panel, and returns its place in space.
internal fn Panel.checked_surface(self) -> Surface fails BadPanel {
  claim succeeds == @is_sound()
  claim if succeeds {
    identical(Surface.of(@center, @size, @facing, @up), some(result))
  }

  if not is_position(@center) { fail :center }
  if not is_size(@size) { fail :size }
  surface = Surface.of(@center, @size, @facing, @up) else fail :orientation
  check_buttons(@buttons)
  surface
}

internal fn Content.check(self) fails BadContent | BadPanel {
  claim succeeds == @is_sound()

  if not (@window.center.is_finite() and is_size(@window.size)) { fail BadContent.window }
  if not is_size(@size) { fail BadContent.size }
  if @coast_time < 0s { fail BadContent.coast_time }
  check_buttons(@buttons)
}

fn is_size(size: Vec2) -> Bool { is_length(size.x) and is_length(size.y) }

fn check_buttons(buttons: [Button]) fails BadPanel {
  claim succeeds == (are_distinct_and_can_sink(buttons) and are_sound(buttons))

  var seen = Set<Text>()
  for at, button in buttons {
    invariant every id: Text {
      seen.has(id) == any i in 0..at { buttons[i].id == id }
    }

    is_sound = button.center.is_finite() and is_size(button.size) and is_length(button.travel)
    if not is_sound { fail :button(button.id) }
    if seen.has(button.id) { fail :duplicate_button(button.id) }
    seen.add(button.id)
  }
}

// Checks that none of a panel's rows shares an id with one of its ordinary buttons.
pub fn check_apart(buttons: [Button], rows: [Button]) fails BadPanel {
  claim succeeds == are_apart(buttons, rows)

  if rows.is_empty() { return }
  var ids = Set<Text>()
  for at, button in buttons {
    invariant every id: Text {
      ids.has(id) == any i in 0..at { buttons[i].id == id }
    }

    ids.add(button.id)
  }

  for row in rows {
    if ids.has(row.id) { fail :duplicate_button(row.id) }
  }
}

// The claims about what's accepted are written in these terms.

internal spec fn Panel.is_sound(self) -> Bool {
  is_position(@center)
    and 0.0 < @size.x < F64.infinity()
    and 0.0 < @size.y < F64.infinity()
    and Surface.of(@center, @size, @facing, @up) is not none
    and are_distinct_and_can_sink(@buttons)
    and are_sound(@buttons)
}

internal spec fn Content.is_sound(self) -> Bool {
  @window.center.is_finite()
    and 0.0 < @window.size.x < F64.infinity()
    and 0.0 < @window.size.y < F64.infinity()
    and 0.0 < @size.x < F64.infinity()
    and 0.0 < @size.y < F64.infinity()
    and @coast_time >= 0s
    and are_distinct_and_can_sink(@buttons)
    and are_sound(@buttons)
}

spec fn are_sound(buttons: [Button]) -> Bool {
  every i in 0..buttons.size { buttons[i].is_sound() }
}

spec fn Button.is_sound(self) -> Bool {
  @center.is_finite()
    and 0.0 < @size.x < F64.infinity()
    and 0.0 < @size.y < F64.infinity()
    and 0.0 < @travel < F64.infinity()
}

pub spec fn are_distinct_and_can_sink(buttons: [Button]) -> Bool {
  every j in 0..buttons.size {
    buttons[j].travel > 0.0 and every i in 0..j { buttons[i].id != buttons[j].id }
  }
}

pub spec fn has_id(buttons: [Button], id: Str) -> Bool {
  any i in 0..buttons.size { buttons[i].id == id }
}

pub spec fn are_apart(buttons: [Button], rows: [Button]) -> Bool {
  every i in 0..rows.size { not has_id(buttons, rows[i].id) }
}
