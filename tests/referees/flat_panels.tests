// Long random sessions, watched by a referee that knows the rules in NOTES.md and works out its own
// geometry. Every panel here faces +z, which keeps that simple.

import random
import thinair { Hand, Panel, Target, Vec3 }
import vectors { vec2, vec3 }
import ../kit/checks { Ledger }
import ../kit/hands { hand_at }
import ../kit/panels { keypad, scrolling_keypad }
import ../kit/rig { Rig }

fn panels() -> List<Panel> {
  [scrolling_keypad(), keypad("behind", -0.04), keypad("distant", -1.0)]
}

fn Rig.button_center(self, target: Target) -> Vec3 {
  panel = @scene.get(target.panel) else panic("the panel should be there")
  button = panel.buttons.first_where(each => each.id == target.button) else panic("no such button")
  panel.center + Vec3.of(button.center, 0.0)
}

// Whether a straight step goes through the front of a key, which is 10 cm square.
fn enters(from: Vec3, to: Vec3, center: Vec3) -> Bool {
  if not (from.z > center.z >= to.z) { return false }
  at = from + (to - from) * ((from.z - center.z) / (from.z - to.z))
  (at - center).max_abs_component() <= 0.05 + 1e-9
}

// Heads for a random depth by a step of any size, and now and then goes sideways.
fn wander(tip: Vec3, stand_off: F64, edit rng: random.Rng) -> Vec3 {
  z = stand_off + [0.4, 0.03, 0.003, -0.003, -0.02, -0.06, -0.3][rng.below(7)]
  goal = vec3((rng.float() - 0.5) * 0.5, (rng.float() - 0.5) * 0.2, z)
  sideways = [0.0, 0.01, 0.01, 0.05, 0.5][rng.below(5)]
  inward = [0.0, 0.02, 0.2, 1.0][rng.below(4)]
  tip + (goal - tip) * vec3(sideways, sideways, inward)
}

// Runs a session, and returns the number of pokes and of pinches that activated a key.
fn referee_session(seed: u32) -> (Int, Int) {
  var rig = Rig(panels()), rng = random.new(seed), ledger = Ledger {}
  var tip = vec3(0.05, 0.0, 0.2), gap = 0.06, unseen_samples = 0, pokes = 0, pinches = 0

  // The keys whose fronts the finger was seen to enter, and hasn't yet come clear of or pressed.
  var entered = Set<Target>(), is_pinch = false, is_hidden = false, last_tip = tip, last_gap = gap
  for sample in 0..1500 {
    (was_seen, was_seen_lately) = (unseen_samples == 0, unseen_samples <= 4)
    if was_seen { (last_tip, last_gap) = (tip, gap) }
    tip = wander(tip, if sample % 300 < 200 { 0.0 } else { 1.0 }, edit rng)
    if rng.below(3) == 0 { gap = [0.005, 0.02, 0.06][rng.below(3)] }
    if rng.below(if is_hidden { 10 } else { 60 }) == 0 { is_hidden = not is_hidden }
    if rng.below(100) == 0 {
      panel = panels()[rng.below(3)]
      if rig.scene.remove(panel.id) is none { rig.scene.put(panel) }
    }

    hand = Hand { ..hand_at(tip.x, tip.y, tip.z), thumb_tip: tip - vec3(0.0, gap, 0.0) }
    rig.show(Hand { ..hand, confidence: if is_hidden { 0.2 } else { 0.9 } })
    unseen_samples = if is_hidden { unseen_samples + 1 } else { 0 }
    (is_watched, can_start) = (was_seen and not is_hidden, was_seen_lately and not is_hidden)
    for panel in panels() {
      for button in panel.buttons {
        center = panel.center + Vec3.of(button.center, 0.0)
        target = Target { panel: panel.id, button: button.id }
        if can_start and enters(last_tip, tip, center) { entered.add(target) }
        if not is_hidden and tip.z > center.z + 0.005 { _ = entered.swap_remove(target) }
      }
    }

    for event in rig.drain_all() {
      expect ledger.accepts(event)
      if event is :pressed(target) {
        is_pinch = gap == 0.005 and rig.view().mode == :far and tip.z > rig.button_center(target).z
        if is_pinch {
          expect can_start and last_gap > gap
        } else {
          expect entered.has(target) and tip.z <= rig.button_center(target).z - 0.008 + 1e-9
          _ = entered.swap_remove(target)
        }
      } else if event is :activated(target) {
        expect is_watched
        expect if is_pinch { gap == 0.06 } else { tip.z > rig.button_center(target).z }
        if is_pinch { pinches += 1 } else { pokes += 1 }
      }
    }

    view = rig.view()
    expect view.hovered == ledger.hovered
    if unseen_samples > 20 { expect ledger == Ledger {} }
    if view.push is some(push) { expect 0.0 <= push.depth <= 0.008 }
    if ledger.pressed is some(target) {
      expect view.push?.target == target
      if not is_hidden and not is_pinch {
        expect view.fingertip is some(held) and held.z >= rig.button_center(target).z - 0.008 - 1e-9
      }
    }
  }

  (pokes, pinches)
}

test "every rule holds through a random session among flat panels" (seed: u32) {
  _ = referee_session(seed)
}

test "the random sessions among flat panels do poke and pinch" {
  counts = [1, 2, 3, 4, 5, 6, 7, 8, 9, 10].map(seed => referee_session(u32(seed)))
  expect counts.sum(count => count.0) >= 50 and counts.sum(count => count.1) >= 20
}

test "wild numbers keep the events in order and the view finite" (hands: List<Hand>) {
  var rig = Rig([Panel { ..scrolling_keypad(), size: vec2(1e200, 1e200) }]), ledger = Ledger {}
  for hand in hands {
    rig.show(Hand { ..hand, confidence: 1.0 })
    for event in rig.drain_all() { expect ledger.accepts(event) }
    view = rig.view()
    for point in [view.fingertip, view.cursor?.position, view.ray?.direction] {
      expect point is not some(given) or given.is_finite()
    }
  }
}
