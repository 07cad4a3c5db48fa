// Where a hand on content has been lately, to tell how fast it was going as it let go.

import ./panel { Scrolling }
import ./stroke { Stroke, Verdict }
import ./surface { Vec2 }

// A hand's speed is its average over this many seconds.
const span = 0.1

// `time` is in seconds since the hand landed, and `level` is as a Stroke takes it.
type Step { time: F64, point: Vec2, level: F64 }

fn Step.mix(self, to: Step, part: F64) -> Step {
  Step {
    time: @time + (to.time - @time) * part,
    point: @point.mix(to.point, part),
    level: @level + (to.level - @level) * part,
  }
}

pub type Trail {
  landed: Duration,
  steps: Deque<Step> = Deque(),  // Oldest first, and no two at one time.
  end: F64 = 0.0,                // The time at which the speed is taken.
}

pub fn Trail.new(landed: Duration) -> Trail { Trail { landed } }

// Adds a sample. One that's part of letting go doesn't count, unless a later one isn't.
pub fn Trail.record(
  edit self,
  now: Duration,
  point: Vec2,
  level: F64,
  is_letting_go: Bool = false,
) {
  while @steps.get(1) is some(second) and second.time <= @end - span {
    decreases @steps.size

    _ = @steps.pop_front()
  }

  time = (now - @landed).float_seconds()
  if @steps.last()?.time == time { _ = @steps.pop_back() }
  @steps.push_back(Step { time, point, level })
  if not is_letting_go { @end = time }
}

// Ends the trail partway through its last step, where that rose to `level`.
pub fn Trail.end_at(edit self, level: F64) {
  from = @steps.get(@steps.size - 2) else return
  to = @steps.last() else return
  @end = from.mix(to, (level - from.level) / (to.level - from.level)).time
}

// Returns the hand's velocity along the ways that scroll, or zero unless its movement would start a
// scroll by itself. An average goes by the two ends alone.
pub fn Trail.velocity(self, scrolling: Scrolling, slop: F64) -> Vec2 {
  [from, .., to] = @recent_steps() else return Vec2.zero()
  movement = scrolling.part_of(slide_over([from, to], slop, Stroke.plain_verdict))
  if movement.length() > slop { movement / (@end - @start()) } else { Vec2.zero() }
}

// Whether the hand slid at all in that time, if each of its steps is judged.
pub fn Trail.has_slid(self, slop: F64, judge: fn(Stroke, Vec2, F64) -> Verdict) -> Bool {
  slide_over(@recent_steps(), slop, judge) != Vec2.zero()
}

// Returns how far a stroke would get along some steps.
fn slide_over(steps: [Step], slop: F64, judge: fn(Stroke, Vec2, F64) -> Verdict) -> Vec2 {
  first = steps.first() else return Vec2.zero()
  var stroke = Stroke(first.point, first.point, first.level, slop)
  for step in steps[1..] {
    stroke = stroke.after(step.point, step.level, judge(stroke, step.point, step.level))
  }

  stroke.point - stroke.start
}

// Returns the steps that the speed is taken over, with one at each end of that time.
fn Trail.recent_steps(self) -> List<Step> {
  var recent = List<Step>()
  if @step_at(@start()) is some(from) { recent.push(from) }
  for step in @steps {
    if @start() < step.time < @end { recent.push(step) }
  }

  if @step_at(@end) is some(to) { recent.push(to) }
  recent
}

fn Trail.start(self) -> F64 { max(@end - span, 0.0) }

// Between two samples, the hand is taken to have moved evenly.
fn Trail.step_at(self, time: F64) -> Step? {
  var before = try @steps.first()
  for step in @steps {
    if step.time > time and step.time > before.time {
      return before.mix(step, (time - before.time) / (step.time - before.time))
    }

    before = step
  }

  before
}
