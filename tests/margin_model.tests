// Which button a spot counts as on, against a model that uses whole millimeters and tries every
// cell of a grid. Edges are even and spots are odd, so ties are common and nothing else is close.

import random { Rng }
import thinair { Button, Content, Panel, Window }
import vectors { vec2, vec3 }
import ./kit/checks { click }
import ./kit/panels { on_list }
import ./kit/rig { Rig }

type Tile { id: Text, left: Int, right: Int, bottom: Int, top: Int }

fn random_tile(id: Str, most: Int, edit rng: Rng) -> Tile {
  (left, bottom) = (2 * rng.below(22) - 28, 2 * rng.below(22) - 28)
  (width, height) = (2 + 2 * rng.below(most / 2), 2 + 2 * rng.below(most / 2))
  Tile { id, left, right: left + width, bottom, top: bottom + height }
}

fn Tile.holds(self, x: Int, y: Int) -> Bool { @left < x < @right and @bottom < y < @top }

fn Tile.button(self) -> Button {
  Button {
    id: @id,
    center: vec2(F64(@left + @right), F64(@bottom + @top)) / 2000.0,
    size: vec2(F64(@right - @left), F64(@top - @bottom)) / 1000.0,
  }
}

const outline = Tile { id: "list", left: -20, right: 20, bottom: -20, top: 20 }

// The rows are given where they've been scrolled to.
type Layout { buttons: List<Tile>, rows: List<Tile>, window: Tile, offset: F64, margin: F64 }

fn random_layout(edit rng: Rng) -> Layout {
  var buttons = List<Tile>(), rows = List<Tile>()
  for k in 0..rng.below(8) { buttons.push(random_tile("b{k}", 14, edit rng)) }
  for k in 0..rng.below(16) { rows.push(random_tile("r{k}", 14, edit rng)) }
  window = random_tile("window", 70, edit rng)
  margin = if rng.below(8) == 0 { 0.0 } else { F64(rng.below(12)) + 0.5 }
  Layout { buttons, rows, window, offset: rng.float(), margin }
}

fn Layout.rig(self, z: F64) -> Rig {
  buttons = @buttons.map(tile => tile.button())
  panel = Panel { id: "list", center: vec3(0.0, 0.0, z), size: outline.button().size, buttons }
  rows = @rows.map(tile => {
    Button { ..tile.button(), center: tile.button().center - vec2(0.0, @offset) }
  })

  window = Window { center: @window.button().center, size: @window.button().size }
  var rig = Rig.with_list(@offset, panel, Content { window, size: vec2(0.2, 2.0), buttons: rows })
  rig.scene.set_margin("list", @margin / 1000.0)
  rig
}

// Goes from the bottom tile to the top one, so that the top one wins a tie.
fn Layout.button_for(self, x: Int, y: Int) -> Text? {
  if not outline.holds(x, y) { return none }
  var best: Text? = none, least = @margin * @margin
  for tile in (if @window.holds(x, y) { @rows } else { [] }) + @buttons {
    for cell_x in tile.left + 1..tile.right by 2 {
      for cell_y in tile.bottom + 1..tile.top by 2 {
        is_cut_off = not outline.holds(cell_x, cell_y)
          or (tile.id.starts_with("r") and not @window.holds(cell_x, cell_y))

        (dx, dy) = (max((x - cell_x).abs() - 1, 0), max((y - cell_y).abs() - 1, 0))
        squared = F64(dx * dx + dy * dy)
        if not is_cut_off and squared <= least { (best, least) = (tile.id, squared) }
      }
    }
  }

  best
}

test "pokes and pinches go to the button that a model of margins says" (seed: u32) {
  var rng = random.new(seed)
  layout = random_layout(edit rng)
  var near = layout.rig(-0.5), far = layout.rig(-2.0)
  for _ in 0..100 {
    (x, y) = (2 * rng.below(22) - 21, 2 * rng.below(22) - 21)
    button = layout.button_for(x, y)
    expected = if button is some(id) { click(on_list(id)) } else { [] }
    near.tap(F64(x) / 1000.0, F64(y) / 1000.0)
    expect near.drain() == expected and near.view().hovered?.button == button
    far.point(F64(x) / 1000.0, F64(y) / 1000.0, [0.06, 0.005, 0.06])
    expect far.drain() == expected and far.view().hovered?.button == button
  }
}
