// Animates a face mesh by mixing sculpted expressions.
//
// Put a neutral mesh and its sculpts in a Rig, once. Then make a Face for each character that uses
// the rig, and on each frame set its sliders and call `blend`.

pub module

must only panic explicitly

import ./engine/face
import ./engine/patches
import ./engine/rig

pub type Rig = rig.Rig
pub type Triangle = patches.Triangle
pub type Slider = rig.Slider
pub type RigError = rig.RigError
pub type NormalError = rig.NormalError
pub type GroupError = rig.GroupError
pub const max_coordinate: F32 = rig.max_coordinate

pub type Face = face.Face
pub type BlendCounts = face.BlendCounts
pub type PoseError = face.PoseError
