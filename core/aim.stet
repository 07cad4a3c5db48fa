// Undoes the shift in aim that comes from closing and opening the fingers.

import ./grip { Fingers, Motion }
import ./hand { Hand }
import ./panel { Cursor, Target }
import ./ray { Ray }
import ./scene { Scene }
import ./surface { Vec3 }

// Fingers count as moving while their gap changes by more than `gap_noise` in each `pause`.
const pause = 100ms

// Fingers that take longer than this to close only have the end of their shift undone.
const memory = 2s

// That's `memory` at 2,000 samples a second. It's there for a clock that stands still.
const max_samples = 4000

type Sample { time: Duration, gap: F64, direction: Vec3?, cursor: Cursor?, target: Target? }

// Where a hand has been pointing lately, and since its fingers last opened. The oldest is first.
pub type AimHistory { samples: Deque<Sample>, gap_noise: F64 }
  claim @samples.size <= max_samples

pub fn AimHistory.new(gap_noise: F64) -> AimHistory { AimHistory { samples: Deque(), gap_noise } }

// Records where a hand points, even if it's near and no ray is drawn. Closing its fingers may be
// what makes it far.
pub fn AimHistory.record(edit self, now: Duration, hand: Hand, scene: Scene) {
  claim identical(@cursor(), hand.ray()?.cast(scene))

  while @samples.first() is some(oldest) and now - oldest.time > memory {
    decreases @samples.size

    _ = @samples.pop_front()
  }

  if @samples.size == max_samples { _ = @samples.pop_front() }
  ray = hand.ray()
  cursor = ray?.cast(scene)
  target = if cursor is some(spot) { ray?.target_at(spot, scene) } else { none }
  @samples.push_back(Sample {
    time: now,
    gap: hand.gap(),
    direction: ray?.direction,
    cursor,
    target,
  })
}

// Forgets the pinch that has just opened, so that nothing about it is taken for part of the next.
pub fn AimHistory.clear(edit self) { @samples.clear() }

// Returns where the hand pointed at the newest sample.
pub fn AimHistory.cursor(self) -> Cursor? { @samples.last()?.cursor }

// Returns the button that it pointed at then.
pub fn AimHistory.target(self) -> Target? { @samples.last()?.target }

// Returns the ray that a hand would have if closing its fingers hadn't turned it. A hand that has
// turned by more than `max_shift` was on its way somewhere else, and keeps the ray that it has.
pub fn AimHistory.intended_ray(self, hand: Hand, scene: Scene, max_shift: F64) -> Ray? {
  // The correction never loses the ray, or turns it by more than `max_shift`.
  claim identical(result, hand.ray())
    or (result is some(meant)
      and hand.ray() is some(actual)
      and not (meant.direction.dot(actual.direction) < max_shift.cos()))

  ray = try hand.ray()
  before = @before_closing() else return ray
  direction = before.direction_now(hand.shoulder, scene) else return ray
  if direction.dot(ray.direction) < max_shift.cos() { return ray }
  Ray { origin: hand.shoulder + direction * (hand.knuckle - hand.shoulder).length(), direction }
}

// Whether a pinch that closes now may press a button that its intended ray is on. That has to be
// the one that the hand pointed at as its fingers began to close, unless it has moved on since.
pub fn AimHistory.allows(self, target: Target, hand: Hand, scene: Scene, max_shift: F64) -> Bool {
  claim if @earlier_target() == target { result }

  // Rule 6: a corrected pinch presses no other button.
  claim if result and not identical(@intended_ray(hand, scene, max_shift), hand.ray()) {
    @earlier_target() == target
  }

  before = @before_closing() else return false
  before.target == target or before.is_abandoned(hand, scene, max_shift)
}

// Compares a sample's gap with the recent ones. That sample mustn't have been recorded yet.
pub fn AimHistory.fingers(self, now: Duration, gap: F64, is_open: Bool) -> Fingers {
  claim identical(result.gap, gap) and (result.motion is :open) == is_open

  is_parting = @has_recent(now, sample => gap - sample.gap > @gap_noise)
  motion: Motion = if is_open {
    :open
  } else if is_parting {
    :parting
  } else if @has_recent(now, sample => sample.gap - gap > @gap_noise) {
    :closing
  } else {
    :resting
  }

  Fingers { gap, motion, is_widening: is_parting or @is_setting_off(now, gap) }
}

fn AimHistory.is_setting_off(self, now: Duration, gap: F64) -> Bool {
  last = @samples.last() else return false
  pauses = (now - last.time).float_seconds() / pause.float_seconds()
  gap - last.gap > @gap_noise * pauses
}

// The last sample counts however old it is, since after a brief loss there may be no recent one.
fn AimHistory.has_recent(self, now: Duration, matches: fn(Sample) -> Bool) -> Bool {
  last = @samples.last() else return false
  since = min(now - pause, last.time)
  @samples.any(sample => sample.time >= since and matches(sample))
}

// Goes back for as long as the gap keeps widening, to the sample from which the fingers set off.
fn AimHistory.before_closing(self) -> read Sample? {
  if @samples.is_empty() { return none }
  var start = @samples.size - 1
  for i in reverse 0..@samples.size {
    if @samples[i].gap > @samples[start].gap + @gap_noise {
      start = i
    } else if @samples[start].time - @samples[i].time > pause {
      break
    }
  }

  @samples[start]
}

// Returns the direction to what the sample pointed at, though the user or the panel may have moved.
fn Sample.direction_now(self, shoulder: Vec3, scene: Scene) -> Vec3? {
  direction = try @direction
  cursor = @cursor else return direction
  placed = scene.panels.get(cursor.panel) else return direction
  (placed.surface.to_world(cursor.point) - shoulder).normalize()
}

// Whether the hand has turned from what the sample pointed at. That's from where the spot was as
// well as from where it is, since a panel that's whisked away from a still hand is no turn.
fn Sample.is_abandoned(self, hand: Hand, scene: Scene, max_shift: F64) -> Bool {
  ray = hand.ray() else return false
  to_spot = @direction_now(hand.shoulder, scene) else return false
  to_old_spot = @cursor.map(cursor => cursor.position - hand.shoulder)?.normalize() else to_spot
  to_spot.dot(ray.direction) < max_shift.cos() and to_old_spot.dot(ray.direction) < max_shift.cos()
}

spec fn AimHistory.earlier_target(self) -> Target? { @before_closing()?.target }
