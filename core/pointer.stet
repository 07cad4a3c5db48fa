// Follows one hand from sample to sample.

import ./approach { Approaches }
import ./gesture { Event }
import ./poke { Poke }
import ./scene { Scene, Target }
import ./settings { BadSetting, Settings }
import ./surface { Vec3 }

// One sample of a hand.
pub data Hand { index_tip: Vec3 }

// A button that's being touched or pressed, and how far it has sunk.
pub data Push { target: Target, depth: F64 }

// What to draw for a hand.
pub data View {
  fingertip: Vec3? = none,  // During a poke, it's held at the surface.
  push: Push? = none,
}

pub type Pointer {
  settings: Settings,
  approaches: Approaches = Approaches.new(),
  poke: Poke? = none,
  pub readonly view: View = View {},
}

pub fn Pointer.new(settings: Settings = Settings {}) -> Pointer fails BadSetting {
  settings.check()
  Pointer { settings }
}

// Takes the next sample, and returns what happened since the last one, in order.
pub fn Pointer.update(edit self, hand: Hand, scene: Scene) -> List<Event> {
  var events = List<Event>()

  // This runs during a poke too, so that panels behind the first are passed without being touched.
  landing = @approaches.advance(scene, hand.index_tip, @settings.clearance)
  if @poke is none and landing is some(landed) {
    placed = scene.panels.get(landed.panel) else panic("a landing is on one of the scene's panels")
    @poke = Poke(placed, landed)
  }

  if edit @poke is some(poke) and not poke.follow(hand.index_tip, @settings, edit events) {
    @poke = none
  }

  @view = @view_of(hand)
  events
}

// How far this hand has pushed a button in, from 0 to the button's travel.
pub fn Pointer.depth_of(self, panel: Str, button: Str) -> F64 {
  push = @view.push else return 0.0
  if push.target.panel == panel and push.target.button == button { push.depth } else { 0.0 }
}

fn Pointer.view_of(self, hand: Hand) -> View {
  poke = @poke else return View { fingertip: hand.index_tip }
  push = poke.contact.gesture.target().map(target => Push { target, depth: poke.depth() })
  View { fingertip: poke.held_tip(), push }
}
