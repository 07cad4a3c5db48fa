import vectors { vec2, vec3 }
import ./panel { Button, Panel }

fn hand_at(tip: Vec3) -> Hand {
  Hand { index_tip: tip, thumb_tip: tip, knuckle: tip, shoulder: tip, confidence: 1.0 }
}

test "a slanting poke like those in the proof of a quick poke presses and activates" {
  button = Button { id: "play", center: vec2(0.0, 0.0), size: vec2(0.06, 0.04) }
  var scene = Scene.new()
  scene.put(Panel {
    id: "menu",
    center: vec3(0.0, 0.0, 0.0),
    size: vec2(0.3, 0.2),
    buttons: [button],
  })

  (outside, inside) = (hand_at(vec3(0.0, 0.03, 0.05)), hand_at(vec3(0.0, -0.02, -0.03)))
  poke = QuickPoke { ahead: outside, inside, out: outside, scene, settings: Settings {} }
  play = Target { panel: "menu", button: "play" }
  (going_in, coming_out) = poke.play(play)
  expect going_in.has(:pressed(play)) and coming_out.has(:activated(play))
}
