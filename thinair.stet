// Turns tracked hands into hovers, presses and scrolls on panels that float in space.
//
// Put panels in a Scene, keep a Pointer for each hand, and call its `update` on every frame. Act on
// the events that it returns, and draw its `view`. If a panel has content, call
// `update_and_scroll` instead. Lengths are in meters, and space is right-handed.

pub module

must only panic explicitly

import ./core/gesture
import ./core/hand
import ./core/panel
import ./core/pointer
import ./core/ray
import ./core/scene
import ./core/settings
import ./core/surface

// These are std's vectors, so `vectors.vec2` and `vectors.vec3` make them.
pub type Vec2 = surface.Vec2
pub type Vec3 = surface.Vec3

pub type Scene = scene.Scene
pub type Panel = panel.Panel
pub type Button = panel.Button
pub type Content = panel.Content
pub type Window = panel.Window
pub type Scrolling = panel.Scrolling
pub type Target = panel.Target
pub type BadPanel = panel.BadPanel
pub type BadContent = panel.BadContent
pub type BadOffset = panel.BadOffset
pub type BadMargin = panel.BadMargin

pub type Pointer = pointer.Pointer
pub type Settings = settings.Settings
pub type BadSetting = settings.BadSetting
pub type Hand = hand.Hand
pub type BadSample = pointer.BadSample

pub type Event = gesture.Event
pub type Reason = gesture.Reason
pub type View = pointer.View
pub type Tracking = pointer.Tracking
pub type Mode = pointer.Mode
pub type Ray = ray.Ray
pub type Cursor = panel.Cursor
pub type Push = pointer.Push
