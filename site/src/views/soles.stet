// The shapes of feet. Each is a right foot with its toes up, in a box from -10 to 10.
import ../rules/animals { Animal, Limb, Side, foot_size }
import ../rules/geometry { Point }
import ./paths { placement }

pub fn sole(animal: Animal, limb: Limb) -> Str {
  match (animal, limb) {
    (:allosaur, _) => "M0-11Q2.8-6 2-.5Q5-4.5 8.5-5.5Q7.5 0 3.8 4.5Q2.5 9 0 9Q-2.5 9-3.8 4.5Q-7.5 0-8.5-5.5Q-5-4.5-2-.5Q-2.8-6 0-11Z"
    (:iguanodon, _) => "M0-10Q3.6-9.5 3-2.5Q7-7.5 9.2-4.8Q10.5-1.5 5.5 3.5Q4.5 9 0 9Q-4.5 9-5.5 3.5Q-10.5-1.5-9.2-4.8Q-7-7.5-3-2.5Q-3.6-9.5 0-10Z"
    (:hopper, _) => "M-5.5-9.5L-2.8-5.5L-1.5-12L.5-6L2.8-11.5L3.3-5L6.5-8Q5.5-2 3.3 1Q3.8 11 0 11Q-3.8 11-3.3 1Q-5.5-3-5.5-9.5Z"
    (:sauropod, :hind) =>
      "M-6-6L-4-10.5L-2-8L1-10.8L2.2-7.8L5.8-9.2L5.8-6Q9-3 7 3Q5 9.5 0 9.5Q-5.5 9.5-7 3Q-8-2-6-6Z"
    (:sauropod, :fore) => "M-10 3Q-10-7 0-7Q10-7 10 3Q9 7 5.5 5.5Q0 1.5-5.5 5.5Q-9 7-10 3Z"
    (:raptor, _) => "M-2-12Q1.5-7 1 0Q3.5-5.5 7-8.5Q7-1 3.2 5Q2 9.5-1 9.5Q-3.5 9-4 6Q-7.5 3-5.5 1.5Q-4.5 1.2-3.6 2Q-4.8-6-2-12Z"
    (:crocodile, :hind) =>
      "M-7.5-7L-3.2-2.5L-2.8-11L.2-3.2L3.2-11L3.4-2.5L8.5-6.5L5 2Q3.5 10 0 10Q-3.5 10-4.8 2Z"
    (:crocodile, :fore) =>
      "M-11-1L-4.5-1L-7-8.5L-1.8-3.5L0-11L2-3.5L7.5-8.5L4.5-1L11 0Q5 7.5 0 7.5Q-5 7.5-11-1Z"
  }
}

// The transform that lays a sole down at its true size, and mirrors it for a left foot.
pub fn sole_placement(animal: Animal, limb: Limb, side: Side, at: Point, heading: F64) -> Text {
  scale = foot_size(animal, limb) / 10.0
  "{placement(at, heading)} scale({scale * side.sign()} {scale})"
}
