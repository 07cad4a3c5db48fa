// A program that names every case or field stops compiling if one is added. These do the same.

import thinair { BadPanel, Event, Panel, Reason }
import ./kit/panels { keypad }

test "a panel has the fields that it had before there was content" {
  Panel { id, center: _, size: _, facing: _, up: _, buttons: _, scrolling: _ } = keypad()
  expect id == "pad"
}

test "events, reasons and refusals have the cases that they had" (event: Event, bad: BadPanel) {
  match event {
    :hover_started(_) | :hover_ended(_) | :pressed(_) | :activated(_) | :canceled(_, _) => {}
    :scroll_started(_) | :scrolled(_, _) | :scroll_ended(_) => {}
  }

  match bad {
    :center | :size | :orientation | :button(_) | :duplicate_button(_) => {}
  }

  expect Reason.all.size == 6
}
