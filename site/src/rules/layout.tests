import ./helpers { allosaur, small_slab }

test "chalk is kept once on each print that the slab has" {
  expect Layout { chalk: [5, -1, 2, 6, 5, 0] }.tidied(small_slab()).chalk == [0, 2, 5]
}

test "a maker takes a print's chalk, and a template that's only passing over it doesn't" {
  // The shorter stride is on the middle two prints, and lacks the rest.
  (maker, passing) = (allosaur(), allosaur(stride: 170.0))
  expect survey([passing], small_slab()).claimants == [0, 1, 0, 0, 1, 0]
  expect Layout { trails: [passing], chalk: [0, 1] }.tidied(small_slab()).chalk == [0, 1]
  expect Layout { trails: [maker], chalk: [0, 1] }.tidied(small_slab()).chalk == []
  expect Layout { trails: [maker, maker], chalk: [0, 1] }.tidied(small_slab()).chalk == []
}

test "laying lifts each template that claimed four of the chalked prints, and no other" {
  // At these strides, a template is on the middle four prints, or on the middle two.
  (on_four, on_two) = (allosaur(stride: 188.0), allosaur(stride: 170.0))
  before = [on_four, on_two, on_four]
  (chalk, kept) = each(([1, 2, 3, 4], [on_two][..]), ([0, 1, 2, 3], before[..]))
  next = Layout { trails: before, chalk }.laid_through_chalk(:allosaur, small_slab())
    else panic("it was refused")
  expect next.trails[..next.trails.size - 1] == kept
  expect survey(next.trails, small_slab()).explained() == 6
}
