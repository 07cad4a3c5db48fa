// Settles whether the ray's movement during a pinch is a drag, or only comes from the fingers.
//
// Closing or opening the fingers moves the ray, which is called its shift. Any other movement is
// drift, until there's enough of it to be a drag.

import ./grip { Fingers }
import ./settings { Settings }
import ./stroke { Stroke, Verdict }
import ./surface { Vec2 }

// Closing or opening the fingers by this much excuses a shift of `max_aim_shift`.
const full_squeeze = 0.03

pub type PinchSlide {
  level_per_gap: F64,
  last_spot: Vec2,  // Where the real ray met the panel's plane at the last sample.
  is_still_closing: Bool = true,

  // The part of the stroke's current stretch that came with a widening gap.
  shift: Vec2 = Vec2.zero(),

  // The ray's last step before the gap widened, if that had just come back from a wobble.
  wobble_step: Vec2 = Vec2.zero(),
}

// `reach` is how far the spot `at` moves for each radian that the ray turns.
pub fn PinchSlide.new(at: Vec2, reach: F64, settings: Settings) -> PinchSlide {
  PinchSlide { level_per_gap: settings.max_aim_shift * reach / full_squeeze, last_spot: at }
}

// Converts the gap between the fingers to a Stroke's level.
pub fn PinchSlide.level_at(self, gap: F64) -> F64 {
  // The claims about good pinches call this too, so this keeps a slip here from changing them.
  claim identical(result, gap * @level_per_gap)

  gap * @level_per_gap
}

// Follows the ray of a pinch that isn't scrolling, and returns its next stroke.
pub fn PinchSlide.follow_press(edit self, stroke: Stroke, at: Vec2, fingers: Fingers) -> Stroke {
  spec pinched = (old self).level_at(fingers.gap)

  claim @has_levels_of(old self)
  claim if stroke.slop >= 0.0 and stroke.excuses(at, pinched) {
    result.stays(stroke, at, pinched) and result.has_not_slid_from(stroke)
  }

  if fingers.motion is not :closing { @is_still_closing = false }
  @measure_shift(stroke, at - @last_spot, fingers)
  @last_spot = at
  verdict: Verdict = if @is_drag(stroke, at, fingers) {
    :meant
  } else if @is_written_off(stroke, at, fingers) {
    :excused
  } else {
    :undecided
  }

  stroke.after(at, @level_at(fingers.gap), verdict)
}

// A ray that keeps its pace from one wobble into the next isn't being shifted. A shift becomes
// drift if the fingers stop at a gap that doesn't excuse it.
fn PinchSlide.measure_shift(edit self, stroke: Stroke, step: Vec2, fingers: Fingers) {
  if stroke.is_fresh { @shift = Vec2.zero() }
  if fingers.is_widening {
    if (step - @wobble_step).length() >= @wobble_step.length() { @shift += step }
  } else {
    is_coming_back = fingers.motion is :closing and not @is_still_closing
    @wobble_step = if is_coming_back { step } else { Vec2.zero() }
    if @shift.length() > stroke.rise_to(@level_at(fingers.gap)) { @shift = Vec2.zero() }
  }
}

// A stretch is a drag if it's too much for the fingers as a whole, and so is its drift or its shift
// alone. A shift may run ahead of fingers that are still on their way, by as much as the slop.
fn PinchSlide.is_drag(self, stroke: Stroke, at: Vec2, fingers: Fingers) -> Bool {
  level = @level_at(fingers.gap)
  if stroke.plain_verdict(at, level) is not :meant { return false }
  (drift, _) = stroke.stretch_to(at - @shift, level)
  rise = stroke.rise_to(level)
  allowed = if are_on_their_way(fingers) { max(rise, stroke.slop) } else { rise }
  drift > stroke.slop or @shift.length() > allowed
}

// Whether a stretch that's no drag can be forgotten. Fingers that part may be letting go or only
// wobbling, and that isn't known until they stop, so until then it may yet count toward a drag.
fn PinchSlide.is_written_off(self, stroke: Stroke, at: Vec2, fingers: Fingers) -> Bool {
  level = @level_at(fingers.gap)
  (moved, parted) = stroke.stretch_to(at, level)

  // Closing's excuse is used up at once. Else a wobble could top it up, and excuse part of a drag.
  if @is_still_closing and moved <= -parted { return true }
  match stroke.plain_verdict(at, level) {
    :undecided => false
    :excused => not (fingers.motion is :parting and moved <= parted)
    :meant => not are_on_their_way(fingers) and stroke.rise_to(level) > stroke.slop
  }
}

fn are_on_their_way(fingers: Fingers) -> Bool {
  fingers.is_widening and fingers.motion is not :open
}

// Follows the ray of a pinch that's scrolling, and returns its next stroke. All of its movement
// counts, but it waits for fingers that part, and drops what they excuse if they stay loose.
pub fn PinchSlide.follow_scroll(
  edit self,
  stroke: Stroke,
  at: Vec2,
  fingers: Fingers,
  settings: Settings,
) -> Stroke {
  claim @has_levels_of(old self)

  level = @level_at(fingers.gap)
  last_spot = replace(edit @last_spot, at)
  if fingers.motion is :parting | :open { return stroke.after(at, level, :undecided) }
  has_loosened = is_excused_by_parting(stroke, last_spot, level, stroke.slop)
  rest = if has_loosened { stroke.after(last_spot, level, :excused) } else { stroke }
  is_waiting = is_excused_by_parting(rest, at, level, @level_at(settings.gap_noise))
  rest.after(at, level, if is_waiting { :undecided } else { :meant })
}

// Whether the level has risen by over `least` in a stretch, and by enough to excuse it.
fn is_excused_by_parting(stroke: Stroke, at: Vec2, level: F64, least: F64) -> Bool {
  (moved, parted) = stroke.stretch_to(at, level)
  parted > least and moved <= parted
}

// Whether each gap has the same level as it had before.
pub spec fn PinchSlide.has_levels_of(self, before: PinchSlide) -> Bool {
  identical(@level_per_gap, before.level_per_gap)
}
