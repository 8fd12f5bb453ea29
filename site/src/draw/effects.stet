// Things that show for a moment: ripples, cheers, and what the residents say.
import math { tau }
import ../rules/errands { Errand, News }
import ../rules/game { Event, Game }
import ../rules/people { Person }
import ../rules/resident { Resident }
import ../rules/units { cm_per_second }
import ../words
import ./figures
import ./pen { Pen, Point, ink, paper, point }
import ./stars

type Kind =
  | ripple(size: F64)
  | burst
  | cheer(Text)
  | speech(Person, Text)
  | waking(Person)
  | reading(Errand)

data Effect { kind: Kind, at: Point, age: F64 = 0.0 }

table seconds_for(kind: Kind) -> F64 {
  :ripple(_)    => 0.3
  :burst        => 0.8
  :cheer(_)     => 1.6
  :speech(_, _) => 2.0
  :waking(_)    => 2.0
  :reading(_)   => 4.0
}

fn Kind.speaker(self) -> Person? {
  match self {
    :speech(person, _) | :waking(person) => person
    :reading(errand) => errand.to
    else => none
  }
}

pub type Effects { showing: List<Effect> = [] }

pub fn Effects.new() -> Effects { Effects {} }

pub fn Effects.react_to(edit self, event: Event, game: Game) {
  // The chef's last flip leaves him with something else to say.
  if event is :met(person) and game.residents[Int(person)].is_resting() { return }

  at = point(game.marble.position)
  for kind in kinds_for(event) {
    if kind.speaker() is some(person) {
      // Whoever is reading a note out doesn't break off to say something else.
      if @showing.any(effect => effect.kind is :reading(errand) and errand.to == person) {
        continue
      }

      // Whoever has just woken only breaks off to read a note.
      if kind is :speech(_, _) and @showing.any(effect => effect.kind == :waking(person)) {
        continue
      }

      // A new remark takes the place of the last, so that they never overlap.
      @showing.retain(effect => effect.kind.speaker() is none)
    }

    @showing.push(Effect { kind, at })
  }
}

fn kinds_for(event: Event) -> List<Kind> {
  match event {
    :bounced(impact) => [:ripple(F64(impact.speed) / F64(cm_per_second(20)))]
    :met(person) => [:speech(person, words.remarks(person).on_touch)]
    :woke(person) => [:waking(person)]
    :stopped(rescuer, _) => [:speech(rescuer, words.remarks(rescuer).on_rescue)]
    :caught => [:burst, :speech(:milo, words.remarks(:milo).on_touch)]
    :collected(_) => [:burst]
    :performed(trick) => [:cheer(words.cheer(trick))]
    :passed_notes(items) => items.filter_map(remark_on)
    :thrown => []
  }
}

fn remark_on(news: News) -> Kind? {
  match news {
    :delivered(errand) => :reading(errand)
    :kept(errand) => :speech(errand.from, words.marble_is_full)
    :collected(_) | :lost(_) => none
  }
}

pub fn Effects.is_speaking(self, resident: Resident) -> Bool {
  resident.is_resting() or @showing.any(effect => effect.kind.speaker() == resident.person)
}

pub fn Effects.advance(edit self, seconds: F64) {
  for edit effect in @showing { effect.age += seconds }
  @showing.retain(effect => effect.age < seconds_for(effect.kind))
}

pub fn Effects.draw(self, pen: Pen, game: Game) {
  for effect in @showing {
    progress = effect.age / seconds_for(effect.kind)
    pen.faded((1.0 - progress) * 4.0, () => draw_effect(pen, effect, progress, game))
  }

  // The chef says so for as long as he rests, and only gives way to a new remark.
  if @showing.any(effect => effect.kind.speaker() is not none) { return }
  for resident in game.residents {
    if resident.is_resting() { bubble(pen, resident, words.had_enough) }
  }
}

fn draw_effect(pen: Pen, effect: Effect, progress: F64, game: Game) {
  (x, y) = (effect.at.x, effect.at.y)
  match effect.kind {
    :ripple(size) => pen.arc("#ffffff", 3.0 - 2.5 * progress, x, y, 10.0 + size * progress)
    :burst => for ray in 0..9 {
      (angle, distance) = (F64(ray) * tau / 9.0, 85.0 * progress.sqrt())
      pen.at(
        x + distance * angle.cos(),
        y + distance * angle.sin(),
        () => pen.shape("#f5a818", stars.corners),
        tilt: 4.0 * progress,
        size: 0.55,
      )
    }
    :cheer(text) => label(pen, "#ffd23f", x, y - 40.0 - 50.0 * progress, text)
    :speech(person, text) => bubble(pen, game.residents[Int(person)], text)
    :waking(person) => bubble(pen, game.residents[Int(person)], words.on_waking)
    :reading(errand) => bubble(pen, game.residents[Int(errand.to)], "“{words.message(errand)}”")
  }
}

fn bubble(pen: Pen, speaker: Resident, text: Str) {
  at = figures.overhead(speaker)
  pen.at(at.x, at.y, () => {
    pen.shape(ink, [(-8, 14), (8, 14), (0, 26)])
    label(pen, paper, 0, 0, text)
  })
}

fn label(pen: Pen, color: Str, x: F64, y: F64, text: Str) {
  width = pen.width_of(16, text) + 24.0
  pen.box(color, x - width / 2.0, y - 15.0, width, 30, round: 14)
  pen.outline()
  pen.write(ink, 16, x, y + 1.0, text)
}

// What's being said after these events.
fn said_after(events: [Event]) -> List<Kind> {
  var effects = Effects()
  for event in events { effects.react_to(event, Game()) }
  effects.showing.map(it => it.kind).filter(it => it.speaker() is not none)
}

test "a note is read out in place of its addressee's usual remarks, but gives way to someone else" {
  read_out = Event.passed_notes([:delivered(:rosa), :lost(:amara)])
  expect said_after([:stopped(:milo, 10), read_out, :caught]) == [:reading(:rosa)]
  expect said_after([read_out, :met(:amara), :passed_notes([:kept(:amara)])])
    == [:speech(:amara, "The marble is full!")]
}

test "Mr. Lund says that he was only resting, whatever wakes him, unless he has a note to read" {
  read_out = Event.passed_notes([:delivered(:pereira)])
  expect said_after([:met(:lund), :woke(:lund)]) == [:waking(:lund)]
  expect said_after([:woke(:lund), :stopped(:lund, 90)]) == [:waking(:lund)]
  expect said_after([:met(:lund), :woke(:lund), read_out]) == [:reading(:pereira)]
  expect said_after([:met(:lund)]) == [:speech(:lund, "Five more minutes…")]
}
