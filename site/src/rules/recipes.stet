// What goes into each slab. The first few are chosen by hand, and bring in one idea at a time.
import random
import ./animals { Animal }

pub const named_slabs = 8
pub const last_slab = 999

pub type SlabNumber = Int where 1 <= it <= last_slab

// `bend` is the sharpest that any trail has. `wear` runs from 0, where every print is clear, to 1,
// where every print is a hollow.
pub data Recipe {
  title: Text,
  blurb: Text,
  animals: List<Animal>,
  pools: Size = 0,
  breaks: Size = 0,
  bend: F64 = 7.0,
  wear: F64,
}

pub fn recipe(number: SlabNumber) -> Recipe {
  match number {
    1 => Recipe {
      title: "Low Water",
      blurb: "Two animals walked straight across, and the mud kept every toe.",
      animals: [:allosaur, :iguanodon],
      pools: 1,
      bend: 0.0,
      wear: 0.0,
    }
    2 => Recipe {
      title: "The Long Bend",
      blurb: "Nobody walks in a straight line for long. These trails curve.",
      animals: [:sauropod, :hopper, :allosaur],
      pools: 1,
      breaks: 1,
      wear: 0.1,
    }
    3 => Recipe {
      title: "Standing Pools",
      blurb: "The river left puddles behind. A trail that wades in has to come out in step.",
      animals: [:iguanodon, :iguanodon, :raptor],
      pools: 4,
      wear: 0.25,
    }
    4 => Recipe {
      title: "Frost Damage",
      blurb: "Winter has lifted whole plates of the rock, and their prints went with them.",
      animals: [:crocodile, :allosaur, :hopper, :raptor],
      pools: 1,
      breaks: 4,
      wear: 0.35,
    }
    5 => Recipe {
      title: "Heavy Traffic",
      blurb: "More than one giant came this way, and they didn't come alone.",
      animals: [:sauropod, :sauropod, :iguanodon, :allosaur, :allosaur],
      pools: 2,
      breaks: 1,
      wear: 0.45,
    }
    6 => Recipe {
      title: "The Scour",
      blurb: "Gravel has ground most of the toes away. Go by the spacing.",
      animals: [:crocodile, :iguanodon, :hopper, :raptor, :raptor],
      pools: 3,
      breaks: 2,
      wear: 0.65,
    }
    7 => Recipe {
      title: "The Watering Place",
      blurb: "In a dry season, everyone came down to drink.",
      animals: [:sauropod, :crocodile, :iguanodon, :hopper, :raptor, :allosaur],
      pools: 3,
      breaks: 2,
      wear: 0.6,
    }
    8 => Recipe {
      title: "Only Hollows",
      blurb: "Not one toe is left. There is nothing to go on but rhythm.",
      animals: [:sauropod, :iguanodon, :hopper, :raptor, :allosaur],
      pools: 2,
      breaks: 2,
      wear: 1.0,
    }
    else => downriver(number)
  }
}

fn downriver(number: SlabNumber) -> Recipe {
  var rng = random.stream(number, 1)

  // A slab has room for only one animal that leaves four prints to a stride, among so many others.
  var animals: List<Animal> = [rng.choice([Animal.sauropod, :crocodile]) else panic("no animals")]
  for _ in 0..rng.between(3, 5) {
    animals.push(
      rng.choice([Animal.allosaur, :iguanodon, :hopper, :raptor]) else panic("no animals")
    )
  }

  Recipe {
    title: "Downriver",
    blurb: "Every bend of the river uncovers another slab.",
    animals,
    pools: 1 + rng.below(3),
    breaks: 1 + rng.below(3),
    wear: 0.4 + 0.45 * rng.float(),
  }
}
