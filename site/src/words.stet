// What the page and the neighbors say as things happen in a trip. The welcome, headings and labels
// are in the views that show them.
import ./rules/errands { Errand, News, Place }
import ./rules/people { Person }
import ./rules/tricks { Trick }
import ./rules/units { ticks_per_second }

pub fn rescue_notice(rescuer: Person, walk: Int) -> Text {
  "The marble has stopped. {rescuer.title} has the shortest walk: {(F64(walk) / 100.0).to_fixed(1)} m."
}

expect rescue_notice(:otto, 1234) == "The marble has stopped. Otto has the shortest walk: 12.3 m."

pub const catch_notice = "Milo has the marble."

pub const hint = "Going round in circles? Let go for a moment."

pub fn cheer(trick: Trick) -> Text { "{trick.title}!" }

pub fn clock(ticks: Int) -> Text {
  seconds = ticks / ticks_per_second
  "{seconds / 60}:{(seconds % 60).zero_pad(2)}"
}

expect clock(239) == "0:00" and clock(65 * 240) == "1:05"

pub fn rescuers(people: [Person]) -> Text {
  if people.is_empty() { return "Nobody" }
  var times = Map<Person, Int>()
  for person in people { times.get_or_insert(person, 0) += 1 }
  times
    .map((person, count) => if count == 1 { "{person.title}" } else { "{person.title} ×{count}" })
    .join(", ")
}

expect rescuers([:otto, :juno, :otto]) == "Otto ×2, Juno"

pub table message(errand: Errand) -> Str {
  :bruno   => "Less drum! My soufflé fell."
  :dev     => "Sorry! Can I beat your eggs?"
  :pereira => "Your bedsocks are done, dear."
  :amara   => "Book down! Tennis at six."
  :tanaka  => "Your sock is in my ferns."
  :rosa    => "Empty your pockets, Milo!"
}

pub const marble_is_full = "The marble is full!"

pub fn news(item: News) -> Text {
  match item {
    :collected(errand) => "{errand.from.title}'s note for {errand.to.title} is on the marble."
    :delivered(errand) => "{errand.to.title} reads {errand.from.title}'s note: “{message(errand)}”"
    :lost(errand) => "{errand.from.title}'s note was lost, and has gone back."
    :kept(errand) => "{errand.from.title} keeps a note for later: “{marble_is_full}”"
  }
}

pub table progress(place: Place, is_trip_over: Bool) -> Str {
  :delivered(_) | _     => "delivered"
  _             | true  => "not delivered"
  :unwritten    | false => "not written yet"
  :waiting      | false => "waiting"
  :carried      | false => "on the marble"
}

pub const had_enough = "Phew! I've had enough."

pub const on_waking = "I was only resting my eyes!"

pub data Remarks { on_touch: Text, on_rescue: Text }

fn Remarks.new(on_touch: Str, on_rescue: Str) -> Remarks { Remarks { on_touch, on_rescue } }

pub table remarks(person: Person) -> Remarks {
  :juno    => Remarks("Go and find Milo!", "One more try.")
  :bruno   => Remarks("And… flip!", "That's no tomato.")
  :pereira => Remarks("Mind my stitches!", "Coming, dear.")
  :dev     => Remarks("Ba-dum!", "Lost the beat?")
  :lund    => Remarks("Five more minutes…", "Am I dreaming?")
  :amara   => Remarks("Fifteen–love!", "Ball, please!")
  :tanaka  => Remarks("Not the ferns!", "What an odd seed.")
  :okafor  => Remarks("Shh!", "A body at rest, I see.")
  :rosa    => Remarks("Not with the whites!", "Always picking up…")
  :priya   => Remarks("That's fragile!", "Special delivery!")
  :otto    => Remarks("I just swept there!", "Somebody will trip.")
  :milo    => Remarks("It came! Thanks, Juno!", "Is that for me?")
}
