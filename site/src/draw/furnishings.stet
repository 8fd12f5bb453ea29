// Furniture. Each piece is drawn around its solid blocks, with its origin on the floor.
import math { pi }
import ../rules/furniture { Kind }
import ../rules/homes
import ../rules/plan
import ../rules/solid { Area }
import ./pen { Pen, ink, paper }

const oak = "#b9764a"
const enamel = "#f4f8f8"
pub const bright: List<Text> = ["#d9545f", "#3f8f9b", "#e9a63a", "#7a62b3", "#5b9c5f"]

pub fn draw(pen: Pen, seen: Area) {
  for level in 0..=plan.basement {
    for room in plan.rooms_on(level) {
      interior = homes.interior(room) else continue
      if not room.area().overlaps(seen) { continue }
      for index, piece in interior.furniture {
        (x, y) = (plan.x_at(level, room.part.starts + piece.at), plan.floor_y(level))
        accent = bright[(level + index) % bright.size]
        pen.at(
          F64(x),
          F64(y),
          () => draw_piece(pen, piece.kind, accent),
          facing: F64(plan.side(level)),
        )
      }
    }
  }
}

fn draw_piece(pen: Pen, kind: Kind, accent: Str) {
  pen.faded(0.65, () => behind(pen, kind, accent))
  for block in furniture.blocks(kind) {
    pen.area(
      body_color(kind) else accent,
      Area(block.from, block.to, -block.high, -block.low),
      round: 4,
    )
    pen.outline()
  }

  in_front(pen, kind, accent)
}

table body_color(kind: Kind) -> Str? {
  :dining_table or :shelf or :chest  => oak
  :stove or :bath or :washer or :bed => enamel
  :piano or :speaker or :trampoline  => "#54405c"
  :planter or :boiler                => "#c9683f"
  :rug or :sofa or :books            => none
}

// The marble passes in front of these parts.
fn behind(pen: Pen, kind: Kind, accent: Str) {
  match kind {
    :dining_table => {
      for x in [-64.0, 57.0] { pen.box(oak, x, -80, 7, 80) }
      teapot(pen, accent)
    }
    :sofa => for x in [-73.0, 1.0] { pen.box(accent, x, -84, 72, 56, round: 16) }
    :bed => {
      pen.box(oak, 76, -92, 10, 92, round: 5)
      pen.oval("#ffffff", 52, -51, 24, 11, tilt: -0.2)
    }
    :stove => {
      pen.box(accent, -22, -102, 40, 26, round: 4)
      pen.line(ink, 3, [(-26, -103), (22, -103)])
    }
    :shelf => for x in [-36.0, 36.0] { pen.at(x, -148, () => trophy(pen)) }
    :piano => pen.shape(paper, [(-22, -90), (-18, -122), (26, -122), (22, -90)])
    :bath => bathwater(pen)
    :planter => for x in [-22.0, 20.0] { pen.at(x, -34, () => leaves(pen), size: 1.0 + x / 110.0) }
    :boiler => for x in [-36.0, 30.0] { pen.box("#8a7480", x, -116, 7, 116) }
    :rug | :chest | :speaker | :trampoline | :washer | :books => return
  }
}

fn in_front(pen: Pen, kind: Kind, accent: Str) {
  match kind {
    :rug => pen.line(paper, 1.6, List.filled_by(19, i => (F64(i * 8 - 72), F64(3 + i % 2 * 5))))
    :sofa => pen.line("#33243a44", 2, [(-70, -14), (0, -14), (0, -38), (0, -14), (70, -14)])
    :bed => {
      pen.box(accent, -83, -42, 112, 30, round: 3)
      pen.box(oak, -83, -13, 166, 11)
    }
    :chest => {
      pen.line(ink, 2, [(-34, -32), (34, -32)])
      pen.box("#ffd23f", -5, -37, 10, 13, round: 2)
    }
    :stove => {
      pen.box("#54405c", -27, -52, 54, 38, round: 5)
      pen.box("#f6a04a", -21, -34, 42, 15, round: 3)
      for x in [-22.0, 0.0, 22.0] { pen.disc(ink, x, -64, 3.5) }
    }
    :piano => {
      pen.box(paper, -54, -60, 108, 17)
      for x in -49..50 by 9 { pen.box(ink, F64(x), -60, 4, 10) }
    }
    :speaker => for (y, radius) in [(-22.0, 13.0), (-51.0, 6.0)] {
      pen.arc(accent, 4, 0, y, radius)
    }
    :trampoline =>
      pen.line("#ffd23f", 2, List.filled_by(13, i => (F64(i * 8 - 48), F64(i % 2 * 13 - 19))))
    :planter => pen.box("#5b3d35", -39, -36, 78, 8, round: 3)
    :washer => {
      pen.disc("#7fc4de", 0, -32, 19)
      pen.arc("#8a7480", 4, 0, -32, 19)
      pen.disc(accent, 20, -64, 4)
    }
    :boiler => boiler_face(pen)
    :books => for row in 0..4 {
      pen.box(paper, F64(row % 2 * 6 - 21), F64(row * 12 - 47), 36, 6)
    }
    :dining_table | :shelf | :bath => return
  }
}

fn teapot(pen: Pen, color: Str) {
  pen.oval(color, 0, -100, 15, 12)
  pen.line(color, 5, [(-14, -98), (-23, -108)])
  pen.arc(color, 3, 15, -101, 7, from: -pi / 2.0, to: pi / 2.0)
  pen.box(paper, 36, -99, 12, 11, round: 3)
}

fn trophy(pen: Pen) {
  pen.shape("#d99a1c", [
    (-12, -32), (12, -32), (8, -17), (2, -12), (8, 0), (-8, 0), (-2, -12), (-8, -17),
  ])
}

fn bathwater(pen: Pen) {
  pen.box("#58b4d6", -72, -44, 144, 34)
  for bubble in 0..8 {
    pen.disc("#ffffff", F64(bubble * 17 - 60), -45, F64(7 + bubble % 3 * 2))
  }

  pen.line("#8a7480", 4, [(75, -52), (75, -190), (45, -190), (40, -180)])
  pen.oval("#8a7480", 38, -177, 13, 4, tilt: 0.4)
}

pub fn leaves(pen: Pen) {
  for leaf in -2..=2 {
    color = if leaf % 2 == 0 { "#3f8a58" } else { "#62a863" }
    pen.at(0, 0, () => pen.oval(color, 0, -44, 9, 44), tilt: F64(leaf) * 0.3)
  }
}

fn boiler_face(pen: Pen) {
  pen.disc(paper, 0, -220, 17)
  pen.line(ink, 2.5, [(0, -220), (9, -229)])
  pen.box(ink, -30, -170, 60, 36, round: 6)
  for x in [-17.0, 0.0, 17.0] {
    pen.shape("#ffb347", [(x - 7.0, -139), (x, -164), (x + 7.0, -139)])
  }
}
