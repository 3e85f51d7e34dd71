import ./helpers { allosaur, box, hollow, point, small_slab }

test "a trail that sits on every print solves the slab" {
  found = survey([allosaur()], small_slab())
  expect found.is_solved() and found.explained() == 6
  expect not survey([], small_slab()).is_solved()
}

test "a print that is left over keeps the slab unsolved" {
  var slab = small_slab()
  slab.prints.push(hollow(600.0, 500.0))
  found = survey([allosaur()], slab)
  expect found.fits[0].fits() and found.explained() == 6 and not found.is_solved()
}

test "two trails can't share a print" {
  found = survey([allosaur(), allosaur(y: 402.0)], small_slab())
  expect not found.is_solved()
  expect found.explained() == 0 and found.shared(found.fits[1]) == 6
}

test "a print that two trails share isn't free for a third to settle on" {
  expect survey([allosaur(), allosaur(y: 402.0)], small_slab()).free_places(small_slab()).is_empty()
  expect survey([allosaur(stride: 180.0)], small_slab()).free_places(small_slab()).size == 6
}

test "a template that is passing over a trail spoils the answer, but not the tally" {
  found = survey([allosaur(), allosaur(stride: 180.0)], small_slab())
  expect found.claimants == [1, 2, 1, 1, 2, 1] and not found.is_solved()
  expect found.explained() == 6 and found.shared(found.fits[0]) == 0
}

test "a print may be lacking under a pool or in a break, but not on bare rock" {
  var slab = small_slab()
  slab.prints.retain(print => print.at.x != 550.0)
  found = survey([allosaur()], slab)
  expect (found.fits[0].claimed(), found.fits[0].missing(), found.explained()) == (5, 1, 0)
  expect not found.is_solved()

  patch = box(530.0, 370.0, 570.0, 410.0)
  var flooded = copy slab, broken = copy slab
  flooded.rock.pools.push(patch)
  broken.rock.breaks.push(patch)
  expect survey([allosaur()], flooded).is_solved() and survey([allosaur()], broken).is_solved()
}

test "a foot reaches eleven centimeters" {
  expect survey([allosaur(y: 410.9)], small_slab()).is_solved()
  expect survey([allosaur(y: 411.1)], small_slab()).fits[0].missing() == 6
}

test "a spare template spoils an answer on bare rock, but not in the river" {
  expect not survey([allosaur(), allosaur(y: 500.0)], small_slab()).is_solved()
  in_river = survey([allosaur(), allosaur(y: 50.0)], small_slab())
  expect in_river.is_solved() and not in_river.fits[1].fits()
}

test "another direction, or another animal, is accepted if it explains the prints" {
  expect survey([allosaur(heading: 270.0)], small_slab()).is_solved()

  var slab = small_slab()
  slab.prints = [360.0, 520.0, 680.0, 840.0].map(x => hollow(x, 389.0))
  slab.rock.pools.push(box(0.0, 400.0, 1200.0, 800.0))
  expect survey([allosaur(x: 560.0, stride: 160.0)], slab).is_solved()
  expect survey([Trail(:raptor, point(541.0, 402.0), 90.0, 160.0, 0.0)], slab).is_solved()
}
