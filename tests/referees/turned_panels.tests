// Random sessions among panels that face any way, and that move, jump, change and go, with random
// settings and uneven sample times. A referee works out what the hand crossed and pointed at.

import random { Rng }
import thinair { Button, Event, Hand, Settings, Target, Vec2, Vec3, View }
import vectors { vec2, vec3 }
import ../kit/checks { Ledger, is_near }
import ../kit/rig { Rig }
import ../kit/room { Board, between, jitter, leaning, random_board, random_settings, spot_in }

// A point on one of the boards, measured as its buttons are.
type Spot { board: Board, point: Vec2 }

fn Spot.target(self) -> Target? {
  button = @board.button_on_top(@point) else (try @board.button_missed(@point)).0
  Target { panel: @board.id, button: button.id }
}

fn Spot.position(self) -> Vec3 { @board.to_world(Vec3.of(@point, 0.0)) }

// What goes on in the room. The hand is kept in the coordinates of the first board.
type Room {
  rng: Rng,
  boards: List<Board>,
  missing: Set<Text> = Set(),
  jumped: Set<Text> = Set(),  // Those that have jumped since the hand was last tracked.
  hand: Hand,
  is_hidden: Bool = false,
}

// The boards are near enough to each other that a finger or a ray often meets several.
fn Room.new(take rng: Rng) -> Room {
  var boards = ["one", "two", "three"].map(id => random_board(id, edit rng))
  for i in 1..3 {
    boards[i].center = boards[0].center + jitter(0.1 * F64(i), edit rng)
    if rng.below(3) > 0 { boards[i].angles = boards[0].angles + jitter(0.3, edit rng) }
  }

  at = vec3(0.0, 0.0, 0.3)
  hand = Hand { index_tip: at, thumb_tip: at, knuckle: at, shoulder: at, confidence: 1.0 }
  Room { rng, boards, hand }
}

fn Room.present(self) -> List<Board> { @boards.filter(board => not @missing.has(board.id)) }

fn Room.change_boards(edit self) {
  for edit board in @boards {
    board.center += jitter(0.001, edit @rng)
    board.angles += jitter(0.003, edit @rng)
    other = random_board(board.id, edit @rng)
    match @rng.below(if @missing.has(board.id) { 40 } else { 600 }) {
      0 => if not @missing.swap_remove(board.id) { @missing.add(board.id) }
      1 | 2 => board.scrolling = other.scrolling
      3 => board.buttons = copy other.buttons[@rng.below(3)..]
      4 | 5 => for i, edit button in board.buttons { button.travel = other.buttons[i].travel }
      6 if not @jumped.has(board.id) => {
        board.angles.z += 1.0
        @jumped.add(board.id)
      }
      else => {}
    }
  }
}

fn Room.change_margins(edit self) {
  for edit board in @boards {
    if @rng.below(50) == 0 { board.margin = max(between(-0.02, 0.15, edit @rng), 0.0) }
  }
}

// Heads for a random depth by a step of any size, and now and then goes sideways or turns.
fn Room.move_hand(edit self, is_far: Bool) {
  // None of these is 0, where rounding would put the fingertip on either side of a turned panel.
  depths = [0.4, 0.05, 0.02, 0.0005, -0.0005, -0.02, -0.05, -0.4]
  z = depths[@rng.below(8)] + if is_far { 0.8 } else { 0.0 }
  goal = Vec3.of(spot_in(vec2(0.6, 0.6), edit @rng), z)
  sideways = [0.0, 0.0, 0.01, 0.01, 0.05, 0.3][@rng.below(6)]
  inward = [0.0, 0.02, 0.2, 1.0][@rng.below(4)]
  tip = @hand.index_tip + (goal - @hand.index_tip) * vec3(sideways, sideways, inward)
  var gap = (@hand.thumb_tip - @hand.index_tip).length()
  if @rng.below(3) == 0 { gap = between(0.0, 0.07, edit @rng) }

  var shoulder = @hand.shoulder
  if @rng.below(40) == 0 { shoulder = leaning(1.8, edit @rng) * 1.5 }
  knuckle = shoulder.mix(Vec3.of(tip.xy(), 0.0), 0.3)
  if @rng.below(if @is_hidden { 6 } else { 60 }) == 0 { @is_hidden = not @is_hidden }
  confidence = if @is_hidden { 0.09 } else { 0.91 }
  @hand = Hand {
    index_tip: tip,
    thumb_tip: tip + vec3(gap, 0.0, 0.0),
    knuckle,
    shoulder,
    confidence,
  }
}

// Returns the first spot on a line from `origin` through `toward`, unless that's a board's back.
fn Room.pointed_at(self, origin: Vec3, toward: Vec3) -> Spot? {
  var hits = List<(F64, Spot, Bool)>()
  for board in @present() {
    (from, to) = (board.to_local(origin), board.to_local(toward))
    along = from.z / (from.z - to.z)
    point = from.mix(to, along).xy()
    if along > 0.0 and board.covers(point) {
      hits.push((along, Spot { board, point }, from.z > 0.0))
    }
  }

  (_, spot, is_front) = try hits.min_by(hit => hit.0)
  if is_front { spot } else { none }
}

// Returns the button that such a line is on, or just misses and could be turned onto.
fn Room.target_at(self, origin: Vec3, toward: Vec3) -> Target? {
  spot = try @pointed_at(origin, toward)
  if spot.board.button_missed(spot.point) is some((_, part)) {
    turned = @pointed_at(origin, Spot { ..spot, point: part }.position())
    if turned?.board.id != spot.board.id { return none }
  }

  spot.target()
}

fn Room.button(self, target: Target) -> (Board, Button)? {
  board = try @present().first_where(each => each.id == target.panel)
  (board, try board.buttons.first_where(each => each.id == target.button))
}

type Referee {
  settings: Settings,
  ledger: Ledger = Ledger {},
  last_seen: Duration = 0s,
  was_seen: Bool = false,
  is_open: Bool = false,
  ahead: Map<Text, Vec3> = Map(),  // Where the fingertip was, for each board that it's approaching.
  held: Target? = none,
  is_pinch: Bool = false,
  counts: Map<Text, Int> = Map(),
}

// Moves the fingertip, and returns the first front that it crossed.
fn Referee.cross(edit self, room: Room, hand: Hand) -> Spot? {
  before = replace(edit @ahead, Map())
  var crossings = List<(F64, Spot)>()
  for board in room.present() {
    to = board.to_local(hand.index_tip)
    is_from_behind = board.to_local(hand.shoulder).z < 0.0 and board.to_local(hand.knuckle).z < to.z
    last = if room.jumped.has(board.id) { none } else { before.get(board.id) }
    if to.z > if last is none { @settings.clearance } else { 0.0 } {
      if not is_from_behind { @ahead[board.id] = to }
    } else if last is some(from) {
      along = from.z / (from.z - to.z)
      point = from.mix(to, along).xy()
      if board.covers(point) { crossings.push((along, Spot { board, point })) }
    }
  }

  crossings.min_by(crossing => crossing.0)?.1
}

fn Referee.watch(edit self, room: Room, hand: Hand, now: Duration, events: [Event], view: View) {
  is_late = now - @last_seen > @settings.grace
  is_watched = @was_seen and not room.is_hidden and not is_late
  if is_late { (@ahead, @is_open) = (Map(), false) }
  for event in events {
    expect @ledger.accepts(event)
    if event is :activated(_) { expect is_watched }
    if event is :canceled(_, reason) {
      expect if is_late { reason == :tracking_lost } else { not room.is_hidden }
      expect reason != :tracking_lost or not is_watched
      @counts.increment(reason.name)
    }
  }

  expect view.hovered == @ledger.hovered
  if is_late { expect @ledger.pressed is none and view.push is none }
  if room.is_hidden {
    expect if is_late { @ledger == Ledger {} } else { events.is_empty() }
    @ahead.retain((id, _) => not room.missing.has(id))
  } else {
    is_dropout = not is_late and now - @last_seen <= @settings.max_dropout
    @watch_hold(room, hand, is_watched or is_dropout, events, view)
    @last_seen = now
  }

  @held = view.push?.target
  @was_seen = not room.is_hidden
}

fn Referee.watch_hold(
  edit self,
  room: Room,
  hand: Hand,
  can_start: Bool,
  events: [Event],
  view: View,
) {
  landing = @cross(room, hand)
  gap = (hand.thumb_tip - hand.index_tip).length()
  has_closed = @is_open and gap <= @settings.pinch_close
  @is_open = gap >= @settings.pinch_open or (@is_open and not has_closed)

  // A poke can land, press and go right through in one sample, so the view may never show it.
  pressed = events.filter_map(event => if event is :pressed(target) { some(target) } else { none })
  taken = pressed.first() else view.push?.target
  if taken is some(target) and @held != target {
    expect can_start and @held is none
    @is_pinch = landing is none
    if landing is some(spot) {
      expect spot.target() == target
      if spot.board.button_on_top(spot.point) is none { @counts.increment("near miss") }
    } else {
      expect has_closed and view.mode == :far
      @watch_aim(room, hand, target, view)
    }
  }

  for event in events {
    if event is :pressed(target) and not @is_pinch {
      expect room.button(target) is some((board, button))
        and board.to_local(hand.index_tip).z <= -button.travel
    } else if event is :activated(target) {
      expect @held == target and not room.jumped.has(target.panel)
      expect room.button(target) is some((board, _))
        and if @is_pinch {
          @is_open
        } else {
          board.to_local(hand.index_tip).z > @settings.clearance
        }

      @counts.increment(if @is_pinch { "pinch" } else { "poke" })
    }
  }

  if @ledger.scrolling is not none { expect view.push is none }
  if @ledger.pressed is some(target) { expect view.push?.target == target }
  if view.push is some(push) {
    expect @held is none or not room.jumped.has(push.target.panel)
    @watch_depth(room, hand, push.target, push.depth, view)
  } else if view.ray is some(ray) and @is_open {
    ahead = hand.knuckle * 2.0 - hand.shoulder
    spot = room.pointed_at(hand.knuckle, ahead)
    expect ray.origin == hand.knuckle and view.hovered == room.target_at(hand.knuckle, ahead)
    if view.hovered != spot?.target() { @counts.increment("blocked") }
    expect if spot is some(found) {
      is_near(view.cursor?.position, found.position())
    } else {
      view.cursor is none
    }
  }
}

// A pinch lands on a spot that's in plain view, and within the shift that pinching can cause.
fn Referee.watch_aim(self, room: Room, hand: Hand, target: Target, view: View) {
  cursor = view.cursor else panic("a pinch should have a cursor")
  (aim, arm) = (cursor.position - hand.shoulder, hand.knuckle - hand.shoulder)
  expect aim.dot(arm) / (aim.length() * arm.length()) >= @settings.max_aim_shift.cos() - 1e-9
  origin = hand.shoulder + aim * (arm.length() / aim.length())
  expect room.target_at(origin, cursor.position) == target
}

fn Referee.watch_depth(self, room: Room, hand: Hand, target: Target, depth: F64, view: View) {
  (board, button) = room.button(target) else panic("a button that's gone can't be pushed")
  tip = board.to_local(hand.index_tip)
  if @is_pinch {
    expect depth == button.travel and @ledger.pressed == target and not @is_open
  } else {
    expect (depth - (-tip.z).clamp(0.0, button.travel)).abs() < 1e-9
    expect tip.z <= @settings.clearance and -tip.z <= button.travel + @settings.push_through
    if -tip.z >= button.travel { expect @ledger.pressed == target }
    floor = if board.button_on_top(tip.xy()) == button { -button.travel } else { 0.0 }
    expect is_near(view.fingertip, board.to_world(Vec3.of(tip.xy(), max(tip.z, floor))))
  }
}

// Runs a session, and returns how many presses ended in each way.
fn roam(seed: u32, has_margins: Bool = false) -> Map<Text, Int> {
  var rng = random.new(seed)
  settings = random_settings(edit rng)
  var room = Room(rng), rig = Rig([], settings), referee = Referee { settings }
  for sample in 0..900 {
    room.change_boards()
    if has_margins { room.change_margins() }
    room.move_hand(is_far: sample % 300 >= 200)
    for id in room.missing { _ = rig.scene.remove(id) }
    for board in room.present() {
      rig.scene.put(board.panel())
      if has_margins { rig.scene.set_margin(board.id, board.margin) }
    }

    rig.now += 1ms * if room.rng.below(100) == 0 { 300 } else { room.rng.below(20) }
    hand = room.boards[0].place(room.hand)
    events = rig.pointers[0].update(rig.now, hand, rig.scene)
    referee.watch(room, hand, rig.now, events, rig.view())
    if not room.is_hidden { room.jumped.clear() }
  }

  referee.counts
}

test "every rule holds among panels that face any way, move and change" (seed: u32) {
  _ = roam(seed)
}

test "presses in the random sessions among turned panels end in every way" {
  sessions = List.filled_by(100, seed => roam(u32(seed)))
  for ending in [
    "poke", "pinch", "became_scroll", "slid_off", "pushed_through", "removed", "tracking_lost",
  ] {
    expect sessions.sum(counts => counts.get(ending) else 0) >= 20
  }
}

test "every rule holds among turned panels whose margins change" (seed: u32) {
  _ = roam(seed, has_margins: true)
}

test "the random sessions with margins do forgive near misses, and have blocked rays" {
  sessions = List.filled_by(100, seed => roam(u32(seed), has_margins: true))
  for what in ["near miss", "blocked"] {
    expect sessions.sum(counts => counts.get(what) else 0) >= 20
  }
}
