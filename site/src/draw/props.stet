// What the residents hold. Each is drawn facing right, around the point where the marble meets it.
import ../rules/people { Prop }
import ./pen { Pen, ink, paper }

pub fn draw(pen: Pen, prop: Prop) {
  match prop {
    :paddle => bat(pen, "#d9545f", 16)
    :racket => {
      bat(pen, paper, 23)
      for x in -12..=12 by 8 { pen.line("#3f8f9b", 1.5, [(F64(x), -4), (F64(x), 4)]) }
    }
    :pan => {
      pen.line(ink, 4, [(-34, 0), (-18, -2)])
      pen.oval("#f6c85f", 2, -6, 16, 4)
      block(pen, "#6a5f78", 46, 10)
    }
    :knitting => {
      pen.line(ink, 1.5, [(-16, -30), (0, -8), (12, -32)])
      heap(pen, "#d9545f", "#3f8f9b")
      block(pen, "#d9a86a", 44, 18)
    }
    :drum => {
      block(pen, "#d9545f", 46, 24)
      pen.line(paper, 2, List.filled_by(7, i => (F64(i * 7 - 21), F64(i % 2 * 16 - 8))))
    }
    :pillow => block(pen, "#ffffff", 48, 24, round: 11)
    :watering_can => {
      pen.line(ink, 4, [(14, 6), (30, -10)])
      block(pen, "#7fb8c9", 34, 26)
    }
    :book => {
      block(pen, "#7a62b3", 44, 14)
      pen.box(paper, -17, -3, 37, 6)
    }
    :basket => {
      heap(pen, "#ffffff", "#f3a6b8")
      block(pen, "#5aa9d6", 50, 20)
    }
    :broom => {
      pen.line("#8a5a3c", 4, [(-72, 50), (-8, 4)])
      block(pen, "#f0c95c", 42, 16)
      for x in -14..=14 by 7 { pen.line("#b98a2c", 1.5, [(F64(x), -6), (F64(x), 3)]) }
    }
    :parcel => {
      block(pen, "#d9a86a", 44, 28)
      pen.box(paper, -3, -13, 6, 26)
    }
    :jar => block(pen, "#d9f3f799", 36, 42, round: 9)
  }
}

fn block(pen: Pen, color: Str, width: F64, height: F64, round: F64 = 4.0) {
  pen.box(color, -width / 2.0, -height / 2.0, width, height, round: round)
  pen.outline()
}

fn bat(pen: Pen, color: Str, size: F64) {
  pen.line(ink, 4, [(-size - 12.0, 2), (-size, 0)])
  pen.oval(color, 0, 0, size, 7)
  pen.outline()
}

fn heap(pen: Pen, first: Str, second: Str) {
  pen.disc(first, -9, -11, 10)
  pen.disc(second, 9, -10, 9)
}
