import ./helpers { allosaur }

test "a template from the slab keeps its place, and one from the tray goes last and lifts none" {
  (first, second, moved) = (allosaur(y: 100.0), allosaur(y: 200.0), allosaur(y: 300.0))
  laid = [first, second]
  (source, placed, lifted) = each(
    (Source.slab(0), [moved, second][..], [second][..]),
    (Source.slab(1), [first, moved][..], [first][..]),
    (Source.tray, [first, second, moved][..], laid[..]),
  )

  expect source.placed(moved, laid)[..] == placed and source.lifted(laid)[..] == lifted
  expect placed[source.index_in(laid)] == moved and Source.at(source.index_in(laid), laid) == source
}
