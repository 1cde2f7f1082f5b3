// What a body is made of.

pub data Material {
  // How firmly it returns to its shape, from 0 (barely set) to 1 (like a gumdrop).
  stiffness: F64 = 0.5,
  // How soon a wobble dies away, from 0 to 1.
  damping: F64 = 0.1,
  // How well it grips, from 0 (like ice) to 1.
  friction: F64 = 0.5,
  // It splits where it's thinner than this, so keep it under a letter's stroke. At 0 it never does.
  neck_width: F64 = 0.0,
  // The indexes of the materials that it fuses with, if they list it too. It may list itself.
  fuses_with: List<Int> = [],
  // How many ticks it has to touch another body before they fuse. The longer of their times counts.
  fuse_ticks: Int = 0,
}

pub fn Material.is_valid(self, material_count: Size) -> Bool {
  0.0 <= @stiffness <= 1.0
    and 0.0 <= @damping <= 1.0
    and 0.0 <= @friction <= 1.0
    and 0.0 <= @neck_width < F64.infinity()
    and @fuses_with.all(other => 0 <= other < material_count)
    and @fuse_ticks >= 0
}
