import ./geometry { Point }
import ./helpers { AnyTrail }

data AnyWork { trails: [AnyTrail; 2], was_solved: Bool, chalk: [u8; 2] }

// The slabs are numbered from 1.
fn progress_of(works: [AnyWork]) -> Progress {
  var progress = Progress { latest: 2 }
  for i, work in works {
    trails = work.trails.map(any_trail => any_trail.trail())
    chalk = work.chalk.map(print => Int(print))
    progress.slabs[i + 1] = Work { trails, was_solved: work.was_solved, chalk, print_count: 256 }
  }

  progress
}

test "a save is read back just as it was written" (works: [AnyWork; 3]) {
  expect Progress.read(json.encode(progress_of(works))) == progress_of(works)
}

// This has no twin among the generated trails, whose places are all steps of a 255th.
const doomed = Trail(:hopper, Point { x: 1.0, y: 1.0 }, 1.0, 100.0, 1.0)

table Damage    | from: Str      | to: Str {
  long_stride   | `"stride":100` | `"stride":141`
  sharp_bend    | `"bend":1`     | `"bend":-9`
  off_the_scene | `"x":1`        | `"x":-1`
  new_animal    | `"hopper"`     | `"mammoth"`
  no_heading    | `"heading":1,` | ""
  not_a_number  | `"y":1`        | `"y":null`
}

test "a damaged trail is all that is lost from a save" (
  works: [AnyWork; 3],
  damage: Damage,
  slab: u8,
  place: u8,
) {
  var progress = progress_of(works)
  progress.slabs.get_or_insert(1 + Int(slab) % 3, Work {}).trails.insert(Int(place) % 3, doomed)
  whole = json.encode(doomed)
  saved = json.encode(progress).replace(whole, whole.replace(damage.from, damage.to))
  expect Progress.read(saved) == progress_of(works)
}

test "a damaged slab is all that is lost from a save" (works: [AnyWork; 3]) {
  entry = each("7", "[4]", `["four",{}]`, `[4,{"trails":7}]`, `[4,{"was_solved":"yes"}]`)
  saved = json.encode(progress_of(works)).replace(`"slabs":[`, "\"slabs\":[{entry},")
  expect Progress.read(saved) == progress_of(works)
}

test "no work is lost if the slab to go on with is one that there isn't" (works: [AnyWork; 3]) {
  latest = each("0", "1000", `"two"`)
  saved = json.encode(progress_of(works)).replace(`"latest":2`, "\"latest\":{latest}")
  expect Progress.read(saved) == Progress { ..progress_of(works), latest: 1 }
}

test "text that isn't a save at all can't be read" {
  expect Progress.read(each("", "7", `{"slabs": 7`, `{"slabs": 7}`)) is none
}

test "the list downriver is in order of number, and has only slabs from 9 to 999 that have work" {
  var progress = Progress()
  for number in [1000, 999, 76, 8, 0, -9, 9] { progress.slabs[number] = Work { trails: [doomed] } }
  progress.slabs[500] = Work {}
  progress.slabs[112] = Work { was_solved: true }
  progress.slabs[10] = Work { trails: [doomed], was_solved: true }
  expect progress.downriver() == [9, 10, 76, 112, 999]
}

test "chalk that can't be read is left out, and costs no template or mark" {
  (damage, kept) = each(
    (`"chalk":[3,30],"print_count":31`, 2),
    (`"chalk":[3,"x",null,1.5,[7],30],"print_count":31`, 2),
    (`"chalk":[-1,3,31,99999999999999999999999],"print_count":31`, 1),
    (`"chalk":7,"print_count":31`, 0),
    (`"chalk":null,"print_count":31`, 0),
    (`"chalk":{"3":true},"print_count":31`, 0),
    (`"chalk":[3,30],"print_count":"many"`, 0),
  )
  work = "\{\"trails\":[{json.encode(doomed)}],\"was_solved\":true,{damage}}"
  progress =
    Progress.read("\{\"slabs\":[[1,{work}],[76,\{{damage}}]]}") else panic("it wasn't read")
  expect progress.layout_on(1) == Layout { trails: [doomed], chalk: [3, 30][..kept] }
  expect progress.was_solved(1) and progress.is_begun(76) == (kept > 0)
}

test "a slab that has only chalk is begun, until that's rubbed out" {
  var progress = Progress()
  chalked = Layout { chalk: [76] }
  progress.record(Puzzle(76), Layout {}, chalked)
  expect progress.layout_on(76) == chalked and progress.downriver() == [76]

  // This is from a tab that hasn't seen the chalk.
  progress.record(Puzzle(76), Layout {}, Layout { trails: [doomed] })
  expect progress.layout_on(76) == chalked
  progress.record(Puzzle(76), chalked, Layout {})
  expect progress.downriver() == []
}
