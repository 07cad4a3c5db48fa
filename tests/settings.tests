// Which settings are refused.

import thinair { BadSetting, Pointer, Settings }

test "a distance that's out of range is refused by name" {
  bad = each(0.0, -1.0, F64.infinity(), 0.0 / 0.0)
  expect Pointer.new(Settings { clearance: bad }) fails BadSetting { name: "clearance" }
  expect Pointer.new(Settings { push_through: bad }) fails BadSetting { name: "push_through" }
  expect Pointer.new(Settings { poke_slop: bad }) fails BadSetting { name: "poke_slop" }
  expect Pointer.new(Settings { max_panel_step: bad }) fails BadSetting { name: "max_panel_step" }
}

test "the far distance can't be less than the near one" {
  expect Pointer.new(Settings { far_distance: 0.09 }) fails BadSetting { name: "far_distance" }
  expect Pointer.new(Settings { near_distance: 0.0 }) fails BadSetting { name: "near_distance" }
}

test "a pinch setting that's out of range is refused by name" {
  expect Pointer.new(Settings { pinch_close: 0.0 }) fails BadSetting { name: "pinch_close" }
  expect Pointer.new(Settings { pinch_open: 0.015 }) fails BadSetting { name: "pinch_open" }
  expect Pointer.new(Settings { pinch_slop: 4.0 }) fails BadSetting { name: "pinch_slop" }
  expect Pointer.new(Settings { gap_noise: 0.0 }) fails BadSetting { name: "gap_noise" }
  expect Pointer.new(Settings { max_aim_shift: -0.1 }) fails BadSetting { name: "max_aim_shift" }
}

test "a tracking setting that's out of range is refused by name" {
  expect Pointer.new(Settings { grace: 0s }) fails BadSetting { name: "grace" }
  expect Pointer.new(Settings { min_confidence: 1.5 }) fails BadSetting { name: "min_confidence" }
}
