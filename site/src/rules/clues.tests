import ./helpers { allosaur, small_slab }

test "a template that fits gives way to a hint only if most of its prints are the hint's" {
  (in_common, gives_way) = each((0, false), (1, false), (3, false), (4, true), (6, true))
  laid = fit(allosaur(), small_slab())
  hinted = Fit { ..laid, covers: List.filled_by(6, print => print < in_common) }
  expect (displaced_by(hinted, [laid], 0) == 0) == gives_way
}

test "with nothing in hand, a hint takes the first loose template of its animal" {
  hopper = Trail(:hopper, allosaur().middle, 0.0, 100.0, 0.0)
  laid = [hopper, allosaur(y: 300.0), allosaur(y: 500.0)].map(trail => fit(trail, small_slab()))
  expect displaced_by(fit(allosaur(), small_slab()), laid, each(none, some(0))) == 1
}
