// Where a panel keeps its content, with a record of when that last coasted. Every change that could
// stop the content has to get at it through `to_change`, which keeps that record.

import ./panel { Content }
import ./scroll { Scroll }
import ./tick { ContentId, DragId, Tick, next_tick }

pub type Slot { pub readonly scroll: Scroll? = none, pub readonly coasted_tick: Tick = 0 }

pub fn Slot.new() -> Slot { Slot {} }

pub fn Slot.is_coasting(self) -> Bool { @scroll is some(scroll) and scroll.is_coasting() }

// Whether there's been any coasting since a hand was last seen, even of content that has now gone.
pub fn Slot.has_coasted_since(self, seen_tick: Tick) -> Bool {
  @is_coasting() or @coasted_tick > seen_tick
}

// Lends the content. `tick` is the scene's.
pub fn Slot.to_change(edit self, edit tick: Tick) -> edit Scroll? {
  if @is_coasting() { @coasted_tick = next_tick(edit tick) }
  if edit @scroll is some(scroll) { scroll } else { none }
}

pub fn Slot.put(edit self, take content: Content, edit tick: Tick) {
  proved require content.is_sound()

  if edit @to_change(edit tick) is some(scroll) {
    scroll.replace_content(content)
  } else {
    @scroll = Scroll(ContentId { put_at: next_tick(edit tick) }, content)
  }
}

pub fn Slot.remove(edit self, edit tick: Tick) -> Content? {
  if edit @to_change(edit tick) is some(scroll) { scroll.stop() }
  (try @scroll.take()).into_content()
}

// Takes a hand out of line, which leaves any coasting alone.
pub fn Slot.withdraw(edit self, drag: DragId) {
  if edit @scroll is some(scroll) { scroll.withdraw(drag) }
}

// Whether a slot that was coasting still is, or has recorded that it was, at a later tick than
// `since`. Otherwise its record stays as it was.
pub spec fn Slot.remembers_coasting_of(self, before: Slot?, since: Tick) -> Bool {
  was = before else return @coasted_tick == 0
  if was.is_coasting() and @coasted_tick > since { return true }
  @coasted_tick == was.coasted_tick and (@is_coasting() or not was.is_coasting())
}
