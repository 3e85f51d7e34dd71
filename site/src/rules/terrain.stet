// Makes up the shape of a slab, with its pools and its broken places.
import math { tau }
import random { Rng }
import ./geometry { Outline, Point, scene_middle, toward }
import ./slab { Rock }

// A number from `-most` to `most`.
pub fn spread(edit rng: Rng, most: F64) -> F64 { (rng.float() * 2.0 - 1.0) * most }

pub fn make_rock(edit rng: Rng, pools: Size, breaks: Size) -> Rock {
  var rock = Rock { shore: shore(edit rng) }
  for i, middle in patch_middles(edit rng, pools + breaks) {
    if i < pools {
      rock.pools.push(pool(edit rng, middle))
    } else {
      rock.breaks.push(broken_place(edit rng, middle))
    }
  }

  rock
}

// The shore is a rounded box, with bays and chips cut out of it.
fn shore(edit rng: Rng) -> Outline {
  var corners = List<Point>()
  for i, swell in swells(edit rng, 120, waves: 11) {
    ray = toward(F64(i) * 3.0)
    to_box =
      (ray.x.powi(4) + ray.y.powi(4)).pow(-0.25) * (0.97 + 0.035 * swell + spread(edit rng, 0.009))
    corners.push(scene_middle + Point { x: ray.x * 560.0, y: ray.y * 370.0 } * to_box)
  }

  Outline { corners }
}

fn pool(edit rng: Rng, middle: Point) -> Outline {
  (length, width) = (85.0 + spread(edit rng, 20.0), 52.0 + spread(edit rng, 10.0))
  lie = 90.0 + spread(edit rng, 45.0)
  var corners = List<Point>()
  for i, swell in swells(edit rng, 48, waves: 4) {
    ray = toward(F64(i) * 7.5) * (1.0 + 0.2 * swell)
    corners.push(middle + toward(lie) * (ray.x * length) + toward(lie + 90.0) * (ray.y * width))
  }

  Outline { corners }
}

fn broken_place(edit rng: Rng, middle: Point) -> Outline {
  size = 62.0 + spread(edit rng, 12.0)
  var corners = List<Point>()
  for i in 0..11 {
    ray = toward(F64(i) * 360.0 / 11.0 + spread(edit rng, 12.0))
    corners.push(middle + ray * (size * (1.0 + spread(edit rng, 0.3))))
  }

  Outline { corners }
}

// Numbers around 0 that rise and fall smoothly, and end where they began.
fn swells(edit rng: Rng, count: Size, waves: Size) -> List<F64> {
  var heights = List.filled(count, 0.0)
  for wave in 2..=waves {
    (phase, height) = (rng.float() * tau, (0.5 + rng.float()) / F64(wave))
    for i in 0..count {
      heights[i] += height * (phase + tau * F64(wave * i) / F64(count)).sin()
    }
  }

  heights
}

// Each patch gets its own cell of a grid, so that no two run together.
fn patch_middles(edit rng: Rng, count: Size) -> List<Point> {
  var cells = [
    (-290.0, -135.0), (0.0, -165.0), (290.0, -135.0), (-290.0, 135.0), (0.0, 165.0), (290.0, 135.0),
  ]
  rng.shuffle(edit cells)
  var middles = List<Point>()
  for (x, y) in cells[..count] {
    middles.push(
      scene_middle + Point { x: x + spread(edit rng, 35.0), y: y + spread(edit rng, 45.0) }
    )
  }

  middles
}
