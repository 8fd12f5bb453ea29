// What hangs on the walls. Each thing is drawn with its origin on the floor below it.
import ../rules/plan { Level, Part, Room }
import ./furnishings { bright }
import ./pen { Pen, paper }

type Ornament =
  | window
  | picture
  | bunting
  | bookcase
  | clock
  | records
  | utensils
  | fern
  | washing
  | pipes

// Each has its distance from the room's door.
table ornaments(level: Level, part: Part) -> List<(Ornament, Int)> {
  0 | :front   => [(:bunting, 210), (:window, 130), (:picture, 350)]
  0 | :back    => [(:window, 130), (:picture, 320)]
  1 | :front   => [(:picture, 110), (:window, 300)]
  1 | :back    => [(:clock, 100), (:utensils, 300)]
  2 | :front   => [(:clock, 100), (:picture, 290)]
  2 | :back    => [(:fern, 90), (:window, 300)]
  3 | :front   => [(:records, 245)]
  3 | :back    => [(:records, 110), (:window, 325)]
  4 | :front   => [(:window, 110), (:picture, 290)]
  4 | :back    => [(:clock, 100), (:fern, 360)]
  5 | :front   => [(:bunting, 210), (:picture, 100)]
  5 | :back    => [(:window, 110), (:clock, 340)]
  6 | :front   => [(:fern, 90), (:window, 300)]
  6 | :back    => [(:fern, 70), (:fern, 140), (:fern, 290), (:fern, 365)]
  7 | :front   => [(:bookcase, 90), (:bookcase, 330)]
  7 | :back    => [(:bookcase, 75), (:clock, 370)]
  8 | :front   => [(:pipes, 210), (:utensils, 200)]
  8 | :back    => [(:washing, 210)]
  9 | :front   => [(:pipes, 210)]
  9 | :back    => [(:bunting, 210), (:picture, 100), (:picture, 330)]
  _ | :landing => [(:fern, 45)]
  _ | _        => []
}

pub fn draw(pen: Pen, room: Room) {
  for index, (ornament, at) in ornaments(room.level, room.part) {
    (x, y) = (plan.x_at(room.level, room.part.starts + at), plan.floor_y(room.level))
    accent = bright[(room.level + index) % bright.size]
    pen.at(F64(x), F64(y), () => draw_ornament(pen, ornament, accent))
  }
}

fn draw_ornament(pen: Pen, ornament: Ornament, accent: Str) {
  match ornament {
    :window => curtained_window(pen, accent)
    :picture => picture(pen, accent)
    :bookcase => bookcase(pen)
    :bunting => for flag in -6..=6 {
      (x, y) = (F64(flag * 30), -232.0 - F64(flag * flag) * 0.8)
      pen.shape(bright[flag.floor_mod(bright.size)], [(x - 14.0, y), (x + 14.0, y), (x, y + 24.0)])
    }
    :clock => {
      pen.disc(accent, 0, -200, 24)
      pen.disc(paper, 0, -200, 19)
      pen.line("#54405c", 2.5, [(0, -214), (0, -200), (-5, -191)])
    }
    :records => for index in 0..3 {
      (x, y) = (F64(index * 56 - 56), F64(index % 2 * 26 - 196))
      pen.disc("#54405c", x, y, 24)
      pen.disc(bright[index], x, y, 9)
    }
    :utensils => for index in 0..4 {
      (x, y) = (F64(index * 30 - 45), F64(index % 2 * 14 - 168))
      pen.line("#7d6d84", 4, [(x - 15.0, -204), (x + 15.0, -204), (x, -204), (x, y)])
      pen.disc("#7d6d84", x, y, F64(7 + index % 2 * 6))
    }
    :fern => {
      pen.line("#7d6d84", 1.5, [(-12, -216), (0, -280), (12, -216)])
      pen.at(0, -214, () => furnishings.leaves(pen), size: 0.42)
      pen.shape(accent, [(-14, -218), (14, -218), (9, -198), (-9, -198)])
    }
    :washing => {
      pen.line("#7d6d84", 1.5, [(-200, -222), (200, -222)])
      for index, color in bright {
        pen.box(color, F64(index * 70 - 165), -222, 46, F64(44 + index % 2 * 22), round: 3)
      }
    }
    :pipes => for y in [-256.0, -240.0] { pen.line("#8a7480", 7, [(-200, y), (200, y)]) }
  }
}

fn curtained_window(pen: Pen, accent: Str) {
  pen.box(paper, -46, -212, 92, 104, round: 3)
  for x in [-40.0, 2.0] {
    pen.box("#65518f", x, -206, 38, 44)
    pen.box("#b77a93", x, -158, 38, 44)
  }

  pen.disc(paper, 20, -190, 2)
  for side in [-1.0, 1.0] {
    pen.at(
      0,
      0,
      () => pen.shape(accent, [(56, -218), (24, -218), (46, -150), (42, -102), (56, -102)]),
      facing: side,
    )
  }
}

fn picture(pen: Pen, accent: Str) {
  pen.box("#b9764a", -34, -204, 68, 52, round: 2)
  pen.box(paper, -29, -199, 58, 42)
  pen.disc("#e9a63a", 16, -188, 6)
  pen.shape(accent, [(-29, -157), (-12, -188), (2, -168), (12, -176), (29, -157)])
}

fn bookcase(pen: Pen) {
  pen.box("#8f604c", -50, -214, 100, 214, round: 3)
  for shelf in 0..5 {
    pen.box("#b9764a", -50, F64(-8 - shelf * 41), 100, 5)
    for book in 0..7 {
      height = 24 + (book * 5 + shelf * 3) % 9
      color = bright[(book * book + shelf * 2) % bright.size]
      pen.box(color, F64(book * 13 - 45), F64(-8 - shelf * 41 - height), 11, F64(height))
    }
  }
}
