// The notes that the neighbors send each other by marble.
import json { Json }
import ./people { Person }
import ./vector { Vector }

const most_carried = 2

// An errand is named for its sender. A kept map has their places in this order.
pub table Errand | from: Person | to: Person {
  bruno          | :bruno       | :dev
  dev            | :dev         | :bruno
  pereira        | :pereira     | :lund
  amara          | :amara       | :okafor
  tanaka         | :tanaka      | :rosa
  rosa           | :rosa        | :milo
}

// Dev answers the chef.
pub const reply = Errand.dev

// `at` is where the marble was.
pub type Place = unwritten | waiting | carried | delivered(at: Vector)

// A note is `kept` by its sender when the marble is full.
pub type News = collected(Errand) | delivered(Errand) | lost(Errand) | kept(Errand)

// What's shown over someone whose own note is waiting, or who has one coming on the marble.
pub type Mark = sender | addressee

pub type Notes { places: List<Place> }
  // Each errand has exactly one place, and the marble never has more than two notes.
  claim @places.size == Errand.all.size
  claim Errand.all.count(errand => @places[Int(errand)] == :carried) <= 2
  // Only the reply is ever unwritten, and that's until the chef's note is delivered.
  claim every errand: Errand {
    (@places[Int(errand)] == :unwritten)
      == (errand == :dev and @places[Int(Errand.bruno)] is not :delivered(_))
  }

pub Notes is Json

pub fn Notes.new() -> Notes {
  claim every errand: Errand { result.place(errand) is :unwritten | :waiting }

  Notes {
    places: Errand.all.map(errand => if errand == reply { Place.unwritten } else { :waiting }),
  }
}

pub fn Notes.place(self, errand: Errand) -> Place { @places[Int(errand)] }

pub fn Notes.carried(self) -> List<Errand> { Errand.all.filter(it => @place(it) == :carried) }

pub fn Notes.delivered_count(self) -> Size { @places.count(it => it is :delivered(_)) }

// Rosa can have both at once.
pub fn Notes.marks(self, person: Person) -> List<Mark> {
  var marks = List<Mark>()
  if Errand.all.any(it => it.from == person and @place(it) == :waiting) { marks.push(:sender) }
  if Errand.all.any(it => it.to == person and @place(it) == :carried) { marks.push(:addressee) }
  marks
}

// The marble has bounced off the thing that `person` holds, or Milo has caught it.
pub fn Notes.meet(edit self, person: Person, at: Vector) -> List<News> {
  var news = List<News>()
  @deliver_to(person, at, edit news)
  @collect_from(person, edit news)
  news
}

// `rescuer` is starting to lift the marble.
pub fn Notes.lift(edit self, rescuer: Person, at: Vector) -> List<News> {
  var news = List<News>()
  @deliver_to(rescuer, at, edit news)
  for errand in Errand.all {
    if @place(errand) != :carried { continue }
    @places[Int(errand)] = :waiting

    // The rescuer's own is about to go on again.
    if errand.from != rescuer { news.push(:lost(errand)) }
  }

  @collect_from(rescuer, edit news)
  news
}

fn Notes.deliver_to(edit self, person: Person, at: Vector, edit news: List<News>) {
  errand = Errand.all.first_where(it => it.to == person and @place(it) == :carried) else return
  @places[Int(errand)] = :delivered(at)
  if errand == :bruno { @places[Int(reply)] = :waiting }
  news.push(:delivered(errand))
}

fn Notes.collect_from(edit self, person: Person, edit news: List<News>) {
  errand = Errand.all.first_where(it => it.from == person and @place(it) == :waiting) else return
  if Errand.all.count(it => @place(it) == :carried) == most_carried {
    news.push(:kept(errand))
  } else {
    @places[Int(errand)] = :carried
    news.push(:collected(errand))
  }
}
