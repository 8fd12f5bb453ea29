// The far wall of each room. Nothing here can be hit.
import ../rules/homes { homes }
import ../rules/plan { Level, Room, basement }
import ../rules/solid { Area }
import ./decor
import ./pen { Pen, paper }

const wallpapers: List<(Literal, Literal)> = [
  ("#ffdf9e", "#f9c6c9"),
  ("#f6b99a", "#d3ece4"),
  ("#dcc6ea", "#f6d3de"),
  ("#a9c8e8", "#c3b5ea"),
  ("#b9c8ee", "#bfe8ee"),
  ("#c9e5a9", "#fbe7a1"),
  ("#f0cfa4", "#b1dfbb"),
  ("#e6bba6", "#b8d6c6"),
  ("#d9c9a8", "#c6dff0"),
  ("#c9a99c", "#ffd08a"),
]

pub fn color_of(room: Room) -> Literal {
  match room.part {
    :front => wallpapers[room.level].0
    :back => wallpapers[room.level].1
    :landing => "#e9dcc6"
    :well => "#c58f7f"
  }
}

pub fn draw(pen: Pen, seen: Area) {
  stairwell = Area(-151, 151, -plan.ceiling_height, plan.floor_y(basement))
  pen.area(color_of(Room { level: 0, part: :landing }), stairwell)
  for level in 0..=basement {
    for room in plan.rooms_on(level) {
      if room.area().overlaps(seen) { draw_room(pen, room) }
    }
  }
}

fn draw_room(pen: Pen, room: Room) {
  area = room.area()
  pen.area(color_of(room), area)
  match room.part {
    :landing => {
      pen.area("#a9bfae", Area { ..area, top: area.bottom - 90 })
      decor.draw(pen, room)
      door_sign(pen, room.level)
    }
    :well => bricks(pen, area)
    :front | :back => {
      wallpaper(pen, room)
      decor.draw(pen, room)

      // A wash of the wall's color keeps the ornaments from looking solid.
      pen.faded(0.3, () => pen.area(color_of(room), area))
      pen.area("#fff8e8aa", Area { ..area, top: area.bottom - 14 })
      pen.area("#33243a18", Area { ..area, bottom: area.top + 10 })
      pen.area(
        "#33243a22",
        plan.area_on(room.level, room.part.starts - 8, room.part.starts + 8, 0, 280),
      )
      pen.at(F64(area.left + area.right) / 2.0, F64(area.top), () => lamp(pen))
    }
  }
}

fn wallpaper(pen: Pen, room: Room) {
  home = homes[room.level]
  if room.part == :back and home.back.floor == :tile { return tiles(pen, room.area()) }
  if room.part == :front and home.front.floor == :stone { return bricks(pen, room.area()) }
  if room.part == :front { stripes(pen, room.area()) } else { spots(pen, room.area()) }
}

fn stripes(pen: Pen, wall: Area) {
  for left in wall.left + 12..wall.right by 42 {
    pen.area("#ffffff30", Area { ..wall, left, right: left + 18 })
  }
}

fn spots(pen: Pen, wall: Area) {
  for row in 0..6 {
    for x in wall.left + 25 + row % 2 * 30..wall.right - 10 by 60 {
      pen.disc("#ffffff55", F64(x), F64(wall.top + 32 + row * 42), 4)
    }
  }
}

fn tiles(pen: Pen, wall: Area) {
  tiled = Area { ..wall, top: wall.bottom - 150 }
  pen.area("#ffffff55", tiled)
  for left in wall.left..wall.right by 30 {
    pen.area("#33243a14", Area { ..tiled, left, right: left + 1 })
  }

  for top in tiled.top..wall.bottom by 30 {
    pen.area("#33243a14", Area { ..tiled, top, bottom: top + 1 })
  }
}

fn bricks(pen: Pen, wall: Area) {
  for row in 0..(wall.bottom - wall.top) / 28 {
    for left in wall.left + 8 + row % 2 * 26..wall.right - 44 by 52 {
      pen.box("#33243a10", F64(left), F64(wall.top + 4 + row * 28), 46, 22)
    }
  }
}

fn lamp(pen: Pen) {
  pen.shape("#fffbe022", [(-16, 36), (16, 36), (150, 280), (-150, 280)])
  pen.line("#33243a66", 2, [(0, 0), (0, 22)])
  pen.disc("#fffbe0", 0, 37, 7)
  pen.shape("#d98f6c", [(-8, 20), (8, 20), (20, 37), (-20, 37)])
}

fn door_sign(pen: Pen, level: Level) {
  pen.at(F64(plan.x_at(level, 130)), F64(plan.floor_y(level)), () => {
    pen.glow("255 246 210", 0.9, 0, -222, 55)
    pen.disc("#fffbe0", 0, -222, 10)
    pen.box("#5d7f8c", -23, -186, 46, 30, round: 7)
    pen.write(paper, 18, 0, -170, homes[level].number)
  })
}
