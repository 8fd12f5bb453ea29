// The evening sky, the town, the hill that the block stands on, and its roof.
import browser
import ../rules/plan
import ../rules/solid { Area }
import ./camera { Camera }
import ./pen { Pen, ink }

pub fn draw(pen: Pen, camera: Camera) {
  sky(pen, camera.seen())

  // Far things move with the camera, which makes them seem far.
  pen.at(camera.center.x * 0.8, camera.center.y * 0.5, () => moon_and_stars(pen))
  pen.at(camera.center.x * 0.5, camera.center.y * 0.6, () => town(pen, camera))
  hill(pen)
  rooftop(pen)
}

fn sky(pen: Pen, seen: Area) {
  dusk = pen.context.create_linear_gradient(0, -1000, 0, 500)
  dusk.add_color_stop(0, "#23244f")
  dusk.add_color_stop(0.45, "#7a5590")
  dusk.add_color_stop(1, "#f5a37f")
  pen.context.fill_style = dusk
  pen.context.fill_rect(seen.left, seen.top, seen.right - seen.left, seen.bottom - seen.top)
}

fn moon_and_stars(pen: Pen) {
  for star in 0..160 {
    (x, y) = (F64(star * 487 % 5200 - 2600), F64(-240 - star * star * 37 % 900))
    pen.disc("#fff8e8bb", x, y, 1.2 + F64(star % 3) * 0.7)
  }

  pen.glow("255 240 200", 0.35, 130, -620, 150)
  pen.disc("#fff1c9", 130, -620, 38)
}

fn town(pen: Pen, camera: Camera) {
  reach = camera.width / camera.zoom() / 2.0 + 136.0
  for block in 0..48 {
    (left, top) = (F64(block * 135 - 3240), F64(block * block * 53 % 190 - 270))
    if (left - camera.center.x * 0.5).abs() > reach { continue }
    pen.box(if block % 2 == 0 { "#57436f" } else { "#644c7a" }, left, top, 136, 1600)
    for light in 0..12 {
      (column, row) = ((light * 7 + block) % 4, (light * 5 + block * 3) % 19)
      pen.box("#ffd99a88", left + F64(18 + column * 28), top + F64(22 + row * 36), 12, 16)
    }
  }
}

fn hill(pen: Pen) {
  for level in [plan.basement - 2, plan.basement - 1] {
    pen.area("#4a3340", plan.area_on(level, -160, 9000, -6000, 0))
    pen.area("#5c8a5a", plan.area_on(level, 1190, 9000, -16, 2))
    pen.at(F64(plan.x_at(level, 1400)), F64(plan.floor_y(level)), () => tree(pen))
  }

  for stone in 0..70 {
    (x, y) = (F64(stone * 613 % 3400 - 1700), F64(1250 + stone * stone * 41 % 520))
    pen.oval("#5b414d", x, y, F64(9 + stone % 4 * 4), F64(6 + stone % 3 * 2))
  }
}

fn tree(pen: Pen) {
  pen.box("#4a3340", -9, -170, 18, 170)
  pen.disc("#3f6b55", -45, -190, 62)
  pen.disc("#3f6b55", 50, -200, 58)
  pen.disc("#4d7d5c", 0, -250, 72)
}

fn rooftop(pen: Pen) {
  for x in [-1000.0, -330.0] {
    pen.box("#8c4a45", x, -362, 54, 62)
    pen.box(ink, x - 5.0, -370, 64, 10, round: 2)
  }

  pen.line(ink, 3, [(-700, -300), (-700, -400)])
  for y in [-392.0, -378.0, -364.0] { pen.line(ink, 2, [(-724, y), (-676, y)]) }

  pen.line(ink, 4, [(380, -150), (380, -270)])
  pen.line(ink, 4, [(700, -150), (700, -270)])
  pen.line(ink, 1.5, [(380, -264), (700, -264)])
  for index, color in ["#f4e3c8", "#e8706a", "#7fb8c9", "#f6c85f"] {
    pen.box(color, F64(410 + index * 70), -264, 48, F64(48 + index % 2 * 20), round: 3)
  }
}
