// Where a hand on content has been lately, to tell how fast it was going as it let go.

import ./panel { Scrolling }
import ./stroke { Stroke }
import ./surface { Vec2 }

// A hand's speed is its average over this many seconds.
const span = 0.1

// `time` is in seconds since the hand landed, and `level` is as a Stroke takes it.
type Step { time: F64, point: Vec2, level: F64 }

fn Step.mix(self, to: Step, part: F64) -> Step {
  Step {
    time: @time + (to.time - @time) * part,
    point: @point.mix(to.point, part),
    level: @level + (to.level - @level) * part,
  }
}

pub type Trail {
  landed: Duration,
  steps: Deque<Step> = Deque(),  // Oldest first, and no two at one time.
  end: F64 = 0.0,                // The time at which the speed is taken.
}

pub fn Trail.new(landed: Duration) -> Trail { Trail { landed } }

// Adds a sample. One that's part of letting go doesn't count, unless a later one isn't.
pub fn Trail.record(
  edit self,
  now: Duration,
  point: Vec2,
  level: F64,
  is_letting_go: Bool = false,
) {
  while @steps.get(1) is some(second) and second.time <= @end - span {
    decreases @steps.size

    _ = @steps.pop_front()
  }

  time = (now - @landed).float_seconds()
  if @steps.last()?.time == time { _ = @steps.pop_back() }
  @steps.push_back(Step { time, point, level })
  if not is_letting_go { @end = time }
}

// Ends the trail partway through its last step, where that rose to `level`.
pub fn Trail.end_at(edit self, level: F64) {
  from = @steps.get(@steps.size - 2) else return
  to = @steps.last() else return
  @end = from.mix(to, (level - from.level) / (to.level - from.level)).time
}

// Returns the hand's velocity along the ways that scroll, or zero unless its movement would start a
// scroll by itself.
pub fn Trail.velocity(self, scrolling: Scrolling, slop: F64) -> Vec2 {
  start = @start()
  from = @step_at(start) else return Vec2.zero()
  to = @step_at(@end) else return Vec2.zero()
  var stroke = Stroke(from.point, from.point, from.level, slop)
  stroke.follow(to.point, to.level)
  movement = scrolling.part_of(stroke.point - stroke.start)
  if movement.length() > slop { movement / (@end - start) } else { Vec2.zero() }
}

// Whether a finger slid in that time, going by each step. Its ends alone would take a finger that
// dips steeply in and out for one that moved flat.
pub fn Trail.has_poke_slid(self, slop: F64) -> Bool {
  from = @step_at(@start()) else return false
  to = @step_at(@end) else return false
  var stroke = Stroke(from.point, from.point, from.level, slop)
  for step in @steps {
    if @start() < step.time < @end { stroke.follow_poke(step.point, step.level) }
  }

  stroke.follow_poke(to.point, to.level)
  stroke.point != stroke.start
}

fn Trail.start(self) -> F64 { max(@end - span, 0.0) }

// Between two samples, the hand is taken to have moved evenly.
fn Trail.step_at(self, time: F64) -> Step? {
  var before = try @steps.first()
  for step in @steps {
    if step.time > time and step.time > before.time {
      return before.mix(step, (time - before.time) / (step.time - before.time))
    }

    before = step
  }

  before
}
