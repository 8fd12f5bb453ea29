// What the residents hold. Each is drawn facing right, around the middle of its outline.
import ../rules/people { Prop }
import ./pen { Pen, ink, paper }

pub fn draw(pen: Pen, prop: Prop) {
  match prop {
    :paddle => bat(pen, prop, "#d9545f", 16)
    :racket => {
      bat(pen, prop, paper, 23)
      for x in -12..=12 by 8 { pen.line("#3f8f9b", 1.5, [(F64(x), -4), (F64(x), 4)]) }
    }
    :pan => {
      pen.line(ink, 4, [(-34, 0), (-18, -2)])
      pen.oval("#f6c85f", 2, -6, 16, 4)
      outlined(pen, prop, "#6a5f78")
    }
    :knitting => {
      pen.line(ink, 1.5, [(-16, -30), (0, -8), (12, -32)])
      heap(pen, "#d9545f", "#3f8f9b")
      outlined(pen, prop, "#d9a86a")
    }
    :drum => {
      outlined(pen, prop, "#d9545f")
      pen.line(paper, 2, List.filled_by(7, i => (F64(i * 7 - 21), F64(i % 2 * 16 - 8))))
    }
    :pillow => outlined(pen, prop, "#ffffff")
    :watering_can => {
      pen.line(ink, 4, [(14, 6), (30, -10)])
      outlined(pen, prop, "#7fb8c9")
    }
    :book => {
      outlined(pen, prop, "#7a62b3")
      pen.box(paper, -17, -3, 37, 6)
    }
    :basket => {
      heap(pen, "#ffffff", "#f3a6b8")
      outlined(pen, prop, "#5aa9d6")
    }
    :broom => {
      pen.line("#8a5a3c", 4, [(-72, 50), (-8, 4)])
      outlined(pen, prop, "#f0c95c")
      for x in -14..=14 by 7 { pen.line("#b98a2c", 1.5, [(F64(x), -6), (F64(x), 3)]) }
    }
    :parcel => {
      outlined(pen, prop, "#d9a86a")
      pen.box(paper, -3, -13, 6, 26)
    }
    :jar => outlined(pen, prop, "#d9f3f799")
  }
}

// The part that the marble can hit.
fn outlined(pen: Pen, prop: Prop, color: Str) {
  match prop.shape {
    :box(width, height, round) =>
      pen.box(color, -width / 2.0, -height / 2.0, width, height, round: round)
    :oval(width, height) => pen.oval(color, 0, 0, width / 2.0, height / 2.0)
  }

  pen.outline()
}

fn bat(pen: Pen, prop: Prop, color: Str, neck: F64) {
  pen.line(ink, 4, [(-neck - 12.0, 2), (-neck, 0)])
  outlined(pen, prop, color)
}

fn heap(pen: Pen, first: Str, second: Str) {
  pen.disc(first, -9, -11, 10)
  pen.disc(second, 9, -10, 9)
}
