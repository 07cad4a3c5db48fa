// A whole poke, from a new pointer to the activation. The claims on `update` are each about one
// sample, and this shows that they join up: what one sample leaves is what the next one needs.

part of pointer

// Three samples of a hand, as it comes up to a panel, goes in and comes out.
pub data QuickPoke { ahead: Hand, inside: Hand, out: Hand, scene: Scene, settings: Settings }

// Shows them to a new pointer, and returns the events of the last two.
pub fn QuickPoke.play(self, target: Target) -> (List<Event>, List<Event>)
    fails BadSetting | BadSample {
  spec is_good = @is_good_on(target)

  claim if is_good {
    succeeds and presses(result.0, target) == 1 and activations(result.1, target) == 1
  }

  var pointer = Pointer.new(@settings)
  _ = pointer.update(0s, @ahead, @scene)
  prove pointer.hold is :free
  proof if is_good { lands_well(self, target, pointer) }
  spec approaching = pointer
  going_in = pointer.update(0s, @inside, @scene)
  prove if is_good {
    approaching.starts_to(pointer, @inside, @scene, [], going_in)
  }

  prove if is_good {
    pointer.gesture() == :pressing(target) and presses(going_in, target) == 1
  }

  proof if is_good { leaves_well(self, target, pointer) }
  (going_in, pointer.update(0s, @out, @scene))
}

// Whether the fingertip starts clear in front of a panel, goes in through a button to the bottom of
// its travel, and comes clear again near where it went in. It doesn't slide, or cross another
// panel's plane on its way in, and no other panel hides the spot or the button.
spec fn QuickPoke.is_good_on(self, target: Target) -> Bool {
  surface = @scene.surface_of(target.panel) else return false
  button = @scene.button_of(target) else return false
  bottom = surface.to_local(@inside.index_tip)
  (entry, exit) = (@entry(surface), @exit(surface))

  @settings.is_sound()
    and @is_tracked(@ahead)
    and @is_tracked(@inside)
    and @is_tracked(@out)
    and is_in_front(@ahead, target.panel, @scene)
    and surface.to_local(@ahead.index_tip).z > @settings.clearance
    and surface.to_local(@out.index_tip).z > @settings.clearance
    and button.travel <= -bottom.z <= button.travel + @settings.push_through
    and @scene.offers(target, entry, @scene.tick)
    and not @scene.hides(target.panel, entry, @inside.shoulder, @settings.push_through)
    and not @scene.hides_missed(target, entry, @inside.shoulder, @settings.push_through)
    and @is_steep(entry, 0.0, bottom)
    and @is_steep(bottom.xy(), promised_level(bottom.z), exit)
    and (exit.xy() - entry).length() <= @settings.poke_slop
    and every id: Text { id == target.panel or not @crosses_plane_of(id) }
}

spec fn QuickPoke.is_tracked(self, hand: Hand) -> Bool {
  hand.is_tracked(@settings.min_confidence) and 0.0 <= hand.confidence <= 1.0
}

spec fn QuickPoke.entry(self, surface: Surface) -> Vec2 {
  (from, to) = (surface.to_local(@ahead.index_tip), surface.to_local(@inside.index_tip))
  from.mix(to, from.z / (from.z - to.z)).xy()
}

spec fn QuickPoke.exit(self, surface: Surface) -> Vec3 {
  (from, to) = (surface.to_local(@inside.index_tip), surface.to_local(@out.index_tip))
  from.mix(to, (@settings.clearance - from.z) / (to.z - from.z))
}

// Whether a move is short, or slants by at most 56 degrees. `level` is the one at its start.
spec fn QuickPoke.is_steep(self, from: Vec2, level: F64, to: Vec3) -> Bool {
  sideways = (to.xy() - from).length()
  sideways <= @settings.poke_slop or sideways <= (promised_level(to.z) - level).abs()
}

spec fn QuickPoke.crosses_plane_of(self, panel: Text) -> Bool {
  @scene.height_over(panel, @ahead.index_tip) is some(before)
    and @scene.height_over(panel, @inside.index_tip) is some(after)
    and before > 0.0 >= after
}

proof fn lands_well(poke: QuickPoke, target: Target, pointer: Pointer) {
  require poke.is_good_on(target), identical(pointer.settings, poke.settings)
  require pointer.seen_tick == poke.scene.tick
  require pointer.approaches.follows(Approaches.new(), poke.scene, poke.ahead, poke.settings)

  claim pointer.approaches.crossing(target.panel, poke.scene, poke.inside.index_tip, poke.settings)
      is some(landing)
    and poke.scene.surface_of(target.panel) is some(surface)
    and identical(landing.at.xy(), poke.entry(surface))
  claim pointer.first_effort(target, poke.inside, poke.scene) is some(:down)

  if poke.scene.surface_of(target.panel) is some(surface) {
    max_step = poke.settings.max_panel_step
    never_jumps_from_itself(surface, surface.to_local(poke.ahead.index_tip).xy(), max_step)
    never_jumps_from_itself(surface, poke.entry(surface), max_step)
    prove surface.to_local(poke.inside.index_tip).z <= 0.0
    prove surface.contains(poke.entry(surface))
    prove pointer.approaches.crossing(
      target.panel, poke.scene, poke.inside.index_tip, poke.settings,
    ) is some(landing)
      and landing.panel == target.panel
      and identical(landing.at.xy(), poke.entry(surface))
  }

  prove every id: Text {
    id == target.panel
      or pointer.approaches.crossing(id, poke.scene, poke.inside.index_tip, poke.settings) is none
  }
}

proof fn leaves_well(poke: QuickPoke, target: Target, pointer: Pointer) {
  require poke.is_good_on(target), identical(pointer.settings, poke.settings)
  require pointer.gesture() == :pressing(target)
  require poke.scene.surface_of(target.panel) is some(surface)
    and pointer.hold is :poke(held)
    and held.is_at(poke.inside.index_tip, poke.scene)
    and held.has_stayed(
      Stroke.new(poke.entry(surface), poke.entry(surface), 0.0, poke.settings.poke_slop),
      target,
      poke.scene,
      poke.settings,
    )

  claim pointer.effort(target, poke.out, poke.scene) is some(:let_go)

  floats.doubling_keeps_below(poke.settings.poke_slop)
}
