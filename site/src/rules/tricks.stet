// Notices the three things that only a spinning marble can do.
import ./marble { Impact, Marble }
import ./units { cm, cm_per_second }
import ./vector

const walls_in_a_climb = 3
const brisk = cm_per_second(50)

pub table Trick | title: Str {
  back_hop      | "Back hop"
  wall_climb    | "Wall climb"
  table_return  | "Table return"
}

// The latest of a run of bounces from wall to wall, each higher than the last.
data Climb { walls: Int, normal_x: Int, y: Int }

pub type Judge { climb: Climb? = none }

pub fn Judge.new() -> Judge { Judge {} }

pub fn Judge.watch(edit self, impact: Impact, before: Marble, after: Marble) -> Trick? {
  @follow_climb(impact, after.position.y)
  if @climb?.walls == walls_in_a_climb { return :wall_climb }

  (came, went) = (before.motion.velocity.x, after.motion.velocity.x)
  if came.sign() == went.sign() or min(came.abs(), went.abs()) < brisk { return none }
  if impact.normal == vector.up { return :back_hop }
  if impact.normal == vector.down and impact.solid.is_table { return :table_return }
  none
}

fn Judge.follow_climb(edit self, impact: Impact, y: Int) {
  if impact.normal.y != 0 {
    @climb = none
    return
  }

  var walls = 1
  if @climb is some(last) and last.normal_x != impact.normal.x and y < last.y - cm(10) {
    walls = last.walls + 1
  }

  @climb = Climb { walls, normal_x: impact.normal.x, y }
}
