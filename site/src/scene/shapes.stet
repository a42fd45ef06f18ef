// Distances from simple shapes, by which shaders cut them out.
import shading { Vec2, saturate }

// The shortest way to a point from the line between two others.
pub fn from_stroke(point: Vec2, from: Vec2, to: Vec2) -> Vec2 {
  line = to - from
  point - from - line * saturate((point - from).dot(line) / max(line.length_squared(), 0.001))
}

// About how far a point is outside an ellipse with these radii.
pub fn oval(point: Vec2, radii: Vec2) -> F32 {
  ((point / radii).length() - 1) * min(radii.x, radii.y)
}
