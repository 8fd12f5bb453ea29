// The notes that the neighbors send each other by marble.
import json { Json }
import ./people { Person }
import ./vector { Vector }

const most_carried = 2

// An errand is named for its sender. A kept map has their places in this order.
pub table Errand | from: Person | to: Person {
  bruno          | :bruno       | :dev
  dev            | :dev         | :bruno
  pereira        | :pereira     | :lund
  amara          | :amara       | :okafor
  tanaka         | :tanaka      | :rosa
  rosa           | :rosa        | :milo
}

// Dev replies to the chef.
pub const reply = Errand.dev

// `at` is where the marble was.
pub type Place = unwritten | waiting | carried | delivered(at: Vector)

// A note is `kept` by its sender when the marble is full.
pub type News = collected(Errand) | delivered(Errand) | lost(Errand) | kept(Errand)

// What's shown over someone whose own note is waiting, or who has one coming on the marble.
pub type Mark = sender | addressee

pub type Notes { places: List<Place> }
  // Each errand has exactly one place, and the marble never has more than two notes.
  claim @places.size == Errand.all.size
  claim Errand.all.count(errand => @places[Int(errand)] == :carried) <= 2
  // Only the reply is ever unwritten, and that's until the chef's note is delivered.
  claim every errand in Errand.all {
    (@places[Int(errand)] == :unwritten)
      == (errand == :dev and @places[Int(Errand.bruno)] is not :delivered(_))
  }
  // A note is only delivered from the marble, and then it stays delivered.
  claim every pub method { only_delivers_from_the_marble(self, old self) }

pub Notes is Json

spec fn only_delivers_from_the_marble(after: Notes, before: Notes) -> Bool {
  every errand: Errand {
    match before.place(errand) {
      :delivered(_) => after.place(errand) == before.place(errand)
      :unwritten | :waiting => after.place(errand) is not :delivered(_)
      :carried => true
    }
  }
}

pub fn Notes.new() -> Notes {
  claim every errand: Errand { result.place(errand) is :unwritten | :waiting }

  Notes {
    places: Errand.all.map(errand => if errand == reply { Place.unwritten } else { :waiting }),
  }
}

pub fn Notes.place(self, errand: Errand) -> Place { @places[Int(errand)] }

pub fn Notes.carried(self) -> List<Errand> { Errand.all.filter(it => @place(it) == :carried) }

pub fn Notes.delivered_count(self) -> Size { @places.count(it => it is :delivered(_)) }

// Rosa can have both at once.
pub fn Notes.marks(self, person: Person) -> List<Mark> {
  var marks = List<Mark>()
  if Errand.all.any(it => it.from == person and @place(it) == :waiting) { marks.push(:sender) }
  if Errand.all.any(it => it.to == person and @place(it) == :carried) { marks.push(:addressee) }
  marks
}

// The two times that someone can take a note or add one: as the marble meets them, and as they
// start to lift it.
pub type Occasion = meeting | lift

// Where each note is once `person` has had the marble, at `at`.
pub spec fn follows(
  after: Notes,
  before: Notes,
  occasion: Occasion,
  person: Person,
  at: Vector,
) -> Bool {
  is_lift = occasion == :lift
  staying_on = Errand.all.count(it => before.place(it) == :carried and it.to != person)
  every errand: Errand {
    after.place(errand) == match before.place(errand) {
      :carried if errand.to == person => :delivered(at)
      :carried if is_lift and errand.from != person => :waiting
      :waiting if errand.from == person and (is_lift or staying_on < 2) => :carried
      :unwritten if person == :dev and before.place(:bruno) == :carried => :carried
      else => before.place(errand)
    }
  }
}

// The marble has bounced off the thing that `person` holds, or Milo has caught it.
pub fn Notes.meet(edit self, person: Person, at: Vector) -> List<News> {
  claim follows(self, old self, :meeting, person, at)

  var news = List<News>()
  @deliver_to(person, at, edit news)
  @collect_from(person, edit news)
  news
}

// `rescuer` is starting to lift the marble.
pub fn Notes.lift(edit self, rescuer: Person, at: Vector) -> List<News> {
  claim follows(self, old self, :lift, rescuer, at)

  // The notes that are said to be lost are just those that go from the marble back to their
  // senders.
  claim every errand: Errand {
    result.has(:lost(errand))
      == ((old self).place(errand) == :carried and @place(errand) == :waiting)
  }

  var news = List<News>()
  @deliver_to(rescuer, at, edit news)
  @send_back(rescuer, edit news)
  @collect_from(rescuer, edit news)
  news
}

fn Notes.deliver_to(edit self, person: Person, at: Vector, edit news: List<News>) {
  errand = Errand.all.first_where(it => it.to == person and @place(it) == :carried) else return
  @places[Int(errand)] = :delivered(at)
  if errand == :bruno { @places[Int(reply)] = :waiting }
  news.push(:delivered(errand))
}

// The rescuer's own note isn't said to be lost, since it's about to go on again.
fn Notes.send_back(edit self, rescuer: Person, edit news: List<News>) {
  claim every errand: Errand {
    was_carried = (old self).place(errand) == :carried
    is_lost = was_carried and errand.from != rescuer
    @place(errand) == (if was_carried { :waiting } else { (old self).place(errand) })
      and news.has(:lost(errand)) == (is_lost or (old news).has(:lost(errand)))
  }

  news += Errand.all.filter_map(it => if @place(it) == :carried and it.from != rescuer {
    News.lost(it)
  } else {
    none
  })

  @places = @places.map(place => if place == :carried { Place.waiting } else { place })
}

fn Notes.collect_from(edit self, person: Person, edit news: List<News>) {
  errand = Errand.all.first_where(it => it.from == person and @place(it) == :waiting) else return
  if Errand.all.count(it => @place(it) == :carried) == most_carried {
    news.push(:kept(errand))
  } else {
    @places[Int(errand)] = :carried
    news.push(:collected(errand))
  }
}
