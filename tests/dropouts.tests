// The tracker drops a few samples just as a click begins or ends.

import thinair { BadSetting, Event, Pointer, Settings }
import ./kit/checks { click, lost }
import ./kit/panels { menu, next, ok, page }
import ./kit/rig { Rig }

fn Rig.poke_ok(edit self, heights: [F64]) {
  for height in heights { @tip(0.0, 0.0, height - 0.5) }
}

test "one dropped sample doesn't swallow a poke" {
  var rig = Rig([menu()])
  rig.poke_ok([0.03, 0.01])
  rig.show(none)
  rig.poke_ok([-0.004, -0.02, 0.03])
  expect rig.drain() == click(ok)
}

test "a poke starts between samples that are 50 ms apart, and no more" {
  (unseen, expected) = each((40ms, click(ok)), (50ms, List<Event>()))
  var rig = Rig([menu()])
  rig.poke_ok([0.03, 0.01])
  rig.hide(unseen)
  rig.poke_ok([-0.02, 0.03])
  expect rig.drain() == expected
}

test "a dropped sample doesn't swallow a pinch, but a longer loss does" {
  (unseen, expected) = each((10ms, click(next)), (40ms, click(next)), (50ms, List<Event>()))
  var rig = Rig([page()])
  rig.point(0.0, 0.0, List.filled(20, 0.06) + [0.04, 0.02])
  rig.hide(unseen)
  rig.point(0.0, 0.0, [0.01, 0.005, 0.005, 0.04])
  expect rig.drain() == expected
}

test "letting go during one dropped sample still cancels" {
  var rig = Rig([menu()])
  rig.poke_ok([0.03, -0.02, 0.002])
  rig.show(none)
  rig.poke_ok([0.02])
  expect rig.drain() == lost(ok, :tracking_lost)
}

test "a dropout doesn't extend the grace period" {
  (unseen, expected) = each((20ms, click(ok)), (30ms, List<Event>()))
  var rig = Rig([menu()], Settings { grace: 30ms })
  rig.poke_ok([0.03, 0.01])
  rig.hide(unseen)
  rig.poke_ok([-0.02, 0.03])
  expect rig.drain() == expected
}

test "the length of a dropout is a setting, which can be 0 but no less" {
  (max_dropout, unseen) = each((0ms, 0ms), (100ms, 90ms))
  (extra, expected) = each((0ms, click(ok)), (10ms, List<Event>()))
  var rig = Rig([menu()], Settings { max_dropout })
  rig.poke_ok([0.03, 0.01])
  rig.hide(unseen + extra)
  rig.poke_ok([-0.02, 0.03])
  expect rig.drain() == expected
  expect Pointer.new(Settings { max_dropout: -1us }) fails BadSetting { name: "max_dropout" }
}
