// Designs to start from.
import ./camera { Camera }
import ./design { Design }
import ./display { Display }
import ./profile { Point, Profile }

// Each has the view that shows it best.
pub table Preset | label: Str  | camera: Camera {
  vault          | "Vault"     | Camera {}
  leaf           | "Leaf"      | Camera { around: 58.0, above: 50.0 }
  lampshade      | "Lampshade" | Camera { around: 172.0, above: 16.0 }
  shell          | "Shell"     | Camera { around: 320.0, above: 16.0 }
  ripple         | "Ripple"    | Camera { around: 60.0, above: 36.0 }
  plain          | "Plain"     | Camera { around: 60.0, above: 30.0 }
}

pub fn Preset.design(self) -> Design {
  profile = Profile.through(corners(self).map(((x, y)) => Point { x, y }))
    else panic("a preset can be folded")

  vault = Design { profile, pleats: 7, depth_mm: 14, spread_mm: 220 }
  match self {
    :vault | :plain => vault
    :leaf => Design {
      profile,
      pleats: 8,
      depth_mm: 7,
      spread_mm: 130,
      outline: :leaf,
      display: Display { color: :moss },
    }
    :lampshade => Design {
      profile,
      pleats: 6,
      depth_mm: 10,
      spread_mm: 190,
      display: Display { color: :ivory, is_standing: true, is_lit: true },
    }
    :shell => Design { ..vault, pleats: 4, spread_mm: 110, display: Display { color: :gold } }
    :ripple => Design { ..vault, pleats: 6, display: Display { color: :indigo } }
  }
}

pub fn is_preset(design: Design) -> Bool { Preset.all.any(preset => preset.design() == design) }

fn corners(preset: Preset) -> List<(Int, Int)> {
  match preset {
    :vault => [(20, 30), (32, 84), (68, 128), (120, 146), (172, 128), (208, 84), (220, 30)]
    :leaf => [(10, 70), (46, 104), (92, 116), (138, 102), (174, 72), (204, 66), (232, 80)]
    // The ends meet in the middle of a side, where their pleats match and can be taped together.
    :lampshade => [
      (120, 8), (98, 8), (60, 30), (38, 68), (38, 112), (60, 150), (98, 172), (142, 172),
      (180, 150), (202, 112), (202, 68), (180, 30), (142, 8), (120, 8),
    ]
    :shell => [
      (30, 20), (42, 103), (111, 150), (184, 129), (209, 68), (178, 19), (128, 17), (105, 52),
      (121, 82), (149, 80), (155, 59),
    ]
    :ripple => [(15, 75), (50, 105), (85, 75), (120, 105), (155, 75), (190, 105), (225, 75)]
    :plain => [(20, 90), (220, 90)]
  }
}
