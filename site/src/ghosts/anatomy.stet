// The animals as they look from above. Each place is a distance ahead of the hips and a distance
// out from the backbone, in centimeters. Only the right half is given.
import ../rules/animals { Animal }

pub type Place = (F64, F64)

pub data Anatomy {
  profile: List<Place>,        // This runs from the snout to the tip of the tail.
  details: List<List<Place>>,  // These are lines for such things as arms, ears and feathers.
  eye: Place,
  shoulder: F64,
  thigh: F64,        // This is half of its width.
  planted: F64,      // This is the share of a stride for which a foot is on the ground.
  sway: F64,         // This is how far the tip of the tail swings.
  lurch: F64 = 0.0,  // This is how far the body falls behind an even pace.
}

pub fn Anatomy.snout(self) -> F64 { @profile[0].0 }
pub fn Anatomy.tail(self) -> F64 { @profile[@profile.size - 1].0 }

pub fn anatomy(animal: Animal) -> Anatomy {
  match animal {
    :allosaur => allosaur
    :iguanodon => iguanodon
    :hopper => hopper
    :sauropod => sauropod
    :raptor => raptor
    :crocodile => crocodile
  }
}

const allosaur = Anatomy {
  profile: [
    (222, 8), (205, 12), (175, 16), (158, 22), (142, 14), (118, 16), (92, 30), (50, 37), (0, 28),
    (-50, 19), (-120, 11), (-200, 5), (-285, 0),
  ],
  details: [
    [(90, 28), (84, 52), (112, 46), (124, 38)],
    [(112, 46), (128, 46)],
    [(112, 46), (124, 54)],
    [(214, 4), (190, 6), (178, 13)],
  ],
  eye: (168, 12),
  shoulder: 92.0,
  thigh: 19.0,
  planted: 0.55,
  sway: 34.0,
}

const iguanodon = Anatomy {
  profile: [
    (212, 10), (198, 10), (178, 14), (162, 19), (148, 12), (126, 15), (102, 33), (55, 48), (0, 40),
    (-45, 26), (-105, 15), (-170, 7), (-230, 0),
  ],
  details: [
    [(100, 30), (88, 60), (122, 58), (140, 54)],
    [(122, 58), (128, 42)],
    [(122, 58), (139, 63)],
    [(200, 0), (200, 9)],
  ],
  eye: (170, 11),
  shoulder: 100.0,
  thigh: 21.0,
  planted: 0.6,
  sway: 24.0,
}

const hopper = Anatomy {
  profile: [
    (88, 1), (76, 6), (62, 14), (50, 10), (38, 14), (12, 24), (-12, 23), (-28, 5), (-60, 2),
    (-105, 2), (-122, 9), (-142, 0),
  ],
  details: [
    [(58, 9), (54, 26), (34, 34), (40, 18), (54, 8)],
    [(80, 4), (88, 20)],
    [(79, 4), (79, 23)],
  ],
  eye: (67, 7),
  shoulder: 38.0,
  thigh: 11.0,
  planted: 0.3,
  sway: 6.0,
  lurch: 12.0,
}

const sauropod = Anatomy {
  profile: [
    (478, 11), (458, 13), (440, 17), (424, 9), (370, 12), (300, 17), (230, 25), (170, 48), (90, 70),
    (0, 56), (-70, 33), (-160, 18), (-260, 9), (-370, 3), (-480, 0),
  ],
  details: [],
  eye: (446, 9),
  shoulder: 165.0,
  thigh: 30.0,
  planted: 0.68,
  sway: 60.0,
}

const raptor = Anatomy {
  profile: [
    (136, 3), (120, 6), (102, 13), (90, 7), (72, 8), (54, 17), (28, 21), (0, 16), (-30, 8),
    (-90, 4), (-125, 10), (-165, 20), (-195, 0),
  ],
  details: [
    [(54, 15), (50, 40), (72, 62)],
    [(72, 62), (28, 74)],
    [(64, 54), (16, 62)],
    [(56, 46), (10, 50)],
    [(50, 38), (10, 38)],
    [(52, 26), (16, 27)],
    [(-115, 0), (-160, 13)],
    [(-140, 0), (-178, 9)],
  ],
  eye: (105, 7),
  shoulder: 54.0,
  thigh: 12.0,
  planted: 0.55,
  sway: 20.0,
  lurch: 13.0,
}

const crocodile = Anatomy {
  profile: [
    (282, 9), (268, 12), (252, 8), (215, 14), (184, 27), (164, 23), (128, 31), (70, 43), (10, 34),
    (-40, 24), (-110, 16), (-190, 9), (-275, 0),
  ],
  details: [
    [
      (-10, 13), (-25, 18), (-35, 10), (-50, 16), (-60, 8), (-75, 14), (-85, 7), (-100, 12),
      (-110, 5), (-125, 10), (-140, 3), (-155, 7), (-175, 0),
    ],
    [(274, 3), (269, 4)],
  ],
  eye: (196, 10),
  shoulder: 128.0,
  thigh: 14.0,
  planted: 0.62,
  sway: 62.0,
}
