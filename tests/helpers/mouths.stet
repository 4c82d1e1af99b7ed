// Rigs a mouth of one triangle, for the tests.

import blendshapes { Rig, Slider }
import vectors { Vec3, vec3 }

// Two corners and a lower lip.
pub fn mouth(width: F32 = 2.0, drop: F32 = 1.0) -> List<Vec3<F32>> {
  [vec3(width, 0.0, 0.0), vec3(-width, 0.0, 0.0), vec3(0.0, -drop, 0.0)]
}

pub data Mouth { rig: Rig, smile: Slider, jaw: Slider }

pub fn Mouth.smile_first() -> Mouth {
  var rig = Rig(mouth(), [[0, 1, 2]])
  smile = rig.add_slider("smile", mouth(width: 3.0))
  jaw = rig.add_slider("jaw", mouth(drop: 5.0))
  Mouth { rig, smile, jaw }
}

pub fn Mouth.jaw_first() -> Mouth {
  var rig = Rig(mouth(), [[0, 1, 2]])
  jaw = rig.add_slider("jaw", mouth(drop: 5.0))
  smile = rig.add_slider("smile", mouth(width: 3.0))
  Mouth { rig, smile, jaw }
}
