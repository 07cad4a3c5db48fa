// Forgives a near miss of a button, by as much as its panel's margin.

part of scene

// Why a margin was refused.
pub type BadMargin = out_of_range | no_panel

pub BadMargin is Shown {
  fn text(self) -> Text {
    match self {
      :out_of_range => "a margin has to be finite, and can't be below zero"
      :no_panel => "a panel has to be put before its margin is set"
    }
  }
}

// Returns a panel's margin, which starts at zero, or none if there's no such panel.
pub fn Scene.margin_of(self, panel: Str) -> F64? {
  claim (result is none) == (@get(panel) is none)

  @panels.get(panel)?.margin
}

// Sets how far a hand can miss one of a panel's buttons, in meters, and still count as on it.
pub fn Scene.set_margin(edit self, panel: Str, margin: F64) fails BadMargin {
  claim succeeds == (0.0 <= margin < F64.infinity() and (old self).get(panel) is not none)
  claim if fails { identical(self, old self) } else { identical(@margin_of(panel), some(margin)) }
  claim @changes_only_margin_of(panel, old self)

  if margin < 0.0 or not margin.is_finite() { fail :out_of_range }
  edit placed = @panels.get(panel) else fail :no_panel
  placed.margin = margin
}

// The claims about margins are written in these terms.

spec fn Scene.changes_only_margin_of(self, panel: Str, before: Scene) -> Bool {
  every id: Text {
    identical(@get(id), before.get(id))
      and identical(@content_of(id), before.content_of(id))
      and identical(@scroll_of(id), before.scroll_of(id))
      and (id == panel or identical(@margin_of(id), before.margin_of(id)))
  }
}
