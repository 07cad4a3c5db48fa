// Turns tracked hands into hovers, presses and scrolls on panels that float in space.
//
// Lengths are in meters, and space is right-handed.

pub module

must only panic explicitly

import ./core/scene
import ./core/surface

// These are std's vectors, so `vectors.vec2` and `vectors.vec3` make them.
pub type Vec2 = surface.Vec2
pub type Vec3 = surface.Vec3

pub type Scene = scene.Scene
pub type Panel = scene.Panel
pub type Button = scene.Button
pub type Target = scene.Target
pub type BadPanel = scene.BadPanel
