// Lays one cloud of points over another, by trimmed iterative closest points.

pub module

import ./src/pose

pub type Point = pose.Point
pub type Rotation = pose.Rotation
pub type NotARotation = pose.NotARotation
pub type Pose = pose.Pose
