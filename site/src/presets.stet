// Designs to start from.
import ./design { Design }
import ./profile { Point, Profile }

pub table Preset | label: Str {
  vault          | "Vault"
}

pub fn Preset.design(self) -> Design {
  match self {
    :vault => Design {
      profile: through([
        (20, 30), (32, 84), (68, 128), (120, 146), (172, 128), (208, 84), (220, 30),
      ]),
      pleats: 7,
      depth_mm: 14,
      width_mm: 220,
    }
  }
}

fn through(pairs: [(Int, Int)]) -> Profile {
  Profile.through(pairs.map(((x, y)) => Point { x, y })) else panic("a preset can be folded")
}
