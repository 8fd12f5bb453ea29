// The star stickers that cling to the marble if it touches them. They're a reason to explore.
import ./plan { Level }
import ./units { cm }
import ./vector { Vector }

const reach = cm(32)

pub table Sticker     | level: Level | inward: Int | height: Int {
  over_the_bed        | 0            | 930         | 110
  under_the_table     | 1            | 440         | 36
  in_the_east_well    | 1            | 1110        | -60
  over_the_teapot     | 2            | 850         | 150
  over_the_piano      | 3            | 850         | 165
  in_the_bath         | 4            | 840         | 44
  over_the_trampoline | 5            | 860         | 205
  among_the_ferns     | 6            | 852         | 50
  in_the_west_well    | 6            | 1110        | -60
  on_the_shelf        | 7            | 900         | 180
  between_the_washers | 8            | 848         | 34
  by_the_boiler       | 9            | 300         | 170
}

pub fn Sticker.position(self) -> Vector {
  Vector { x: cm(plan.x_at(@level, @inward)), y: cm(plan.floor_y(@level) - @height) }
}

pub fn touched_at(position: Vector) -> Sticker? {
  Sticker.all.first_where(it => it.position().minus(position).length_squared() <= reach * reach)
}
