// The animals, and the rhythm in which each puts down its feet.
import json { Json }

// A stride runs from one footfall to the next of the same foot. `shortest` and `longest` are its
// limits, and `hip` is the height of the animal's hip, all in centimeters.
pub table Animal | title: Str    | moved: Str | shortest: F64 | longest: F64 | hip: F64 | gait: Str {
  allosaur       | "Allosaur"    | "Strode"   | 150.0         | 210.0        | 150.0    | "Long steps in a line"
  iguanodon      | "Iguanodon"   | "Ambled"   | 105.0         | 145.0        | 130.0    | "A short, even zigzag"
  hopper         | "Hopper"      | "Bounded"  | 90.0          | 140.0        | 45.0     | "Feet side by side"
  sauropod       | "Sauropod"    | "Plodded"  | 180.0         | 240.0        | 220.0    | "Wide, big and small"
  raptor         | "Lame raptor" | "Limped"   | 125.0         | 175.0        | 90.0     | "Short step, long step"
  crocodile      | "Crocodile"   | "Waddled"  | 150.0         | 200.0        | 130.0    | "A wide sprawl"
}

pub Animal is Json

pub type Side = left | right
pub type Limb = hind | fore

// `along` is a share of the stride, counted from its middle. `out` is how far the foot lands from
// the line of travel, which doesn't change as the stride is stretched.
pub data Footfall { side: Side, limb: Limb = :hind, along: F64, out: F64 }

pub fn Side.sign(self) -> F64 {
  if self == :left { -1.0 } else { 1.0 }
}

pub fn Animal.usual_stride(self) -> F64 { (@shortest + @longest) / 2.0 }

// The footfalls of one stride. The first two are always the left and the right hind foot.
pub fn Animal.rhythm(self) -> List<Footfall> {
  match self {
    :allosaur => pair(:hind, -0.25, 0.25, out: 11.0)
    :iguanodon => pair(:hind, -0.25, 0.25, out: 25.0)
    :hopper => pair(:hind, 0.0, 0.0, out: 14.0)
    :sauropod => pair(:hind, -0.25, 0.25, out: 38.0) + pair(:fore, -0.04, 0.46, out: 38.0)
    :raptor => pair(:hind, -0.13, 0.13, out: 13.0)
    :crocodile => pair(:hind, -0.25, 0.25, out: 48.0) + pair(:fore, -0.12, 0.38, out: 25.0)
  }
}

fn pair(limb: Limb, left: F64, right: F64, out: F64) -> List<Footfall> {
  [
    Footfall { side: :left, limb, along: left, out },
    Footfall { side: :right, limb, along: right, out },
  ]
}

// Half the length of a print, in centimeters.
pub table foot_size(animal: Animal, limb: Limb) -> F64 {
  :allosaur  | _     => 18.0
  :iguanodon | _     => 16.0
  :hopper    | _     => 12.0
  :sauropod  | :hind => 22.0
  :sauropod  | :fore => 14.0
  :raptor    | _     => 14.0
  :crocodile | :hind => 15.0
  :crocodile | :fore => 11.0
}

// How far its prints reach from its line of travel.
pub fn Animal.half_width(self) -> F64 { @rhythm()[0].out + foot_size(self, :hind) }
