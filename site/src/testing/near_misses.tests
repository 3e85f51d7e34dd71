// Answers that are right, or wrong in just one way.
import ../rules/geometry { Point, toward }
import ../rules/handling { Change, changed, turned_around }
import ../rules/puzzle { Puzzle }
import ../rules/recipes { SlabNumber }
import ../rules/trail { Trail }

pub table Attempt | is_right: Bool {
  exact           | true
  reordered       | true
  last_turned     | true
  spare_in_river  | true
  nothing         | false
  last_left_out   | false
  last_doubled    | false
  last_off_course | false
  spare_on_rock   | false
}

// The slab's last animal has to be one that walks on two feet.
pub fn Attempt.trails(self, number: SlabNumber) -> List<Trail> {
  answer = Puzzle(number).answer
  last = answer[answer.size - 1]
  var others: List<Trail> = answer[..answer.size - 1]
  match self {
    :exact => answer
    :reordered => answer.reversed()
    :last_turned => others + [turned_around(last)]
    :spare_in_river => answer + [spare(y: 0.0)]
    :nothing => []
    :last_left_out => others
    :last_doubled => answer + [turned_around(last)]
    :last_off_course => others + [changed(last, Change { shift: toward(last.heading) * 14.0 })]
    :spare_on_rock => answer + [spare(y: 150.0)]
  }
}

fn spare(y: F64) -> Trail { Trail(:allosaur, Point { x: 600.0, y }, 90.0, 180.0, 0.0) }
