// What the user asks of a plan, whichever side is down.
pub data Options {
  max_length: Int? = none,  // the most cubes that a hole or vent may pass through
  with_vents: Bool = false,
  is_wide: Bool = false,
}

// The claims don't call this. They spell the limit out for themselves, in rules.stet.
pub fn Options.allows_length(self, length: Int) -> Bool { length <= (@max_length else length) }

pub fn Options.without_vents(self) -> Options { Options { ..self, with_vents: false } }
