import random

const here = Vector { x: 1, y: 2 }

// The notes once the marble has met these people.
pub fn after_meeting(people: [Person]) -> Notes {
  var notes = Notes()
  for person in people { _ = notes.meet(person, here) }
  notes
}

test "the chef's note goes to Dev, and the reply comes back" {
  var notes = Notes()
  expect notes.places == [:waiting, :unwritten, :waiting, :waiting, :waiting, :waiting]
  expect notes.meet(:bruno, here) == [:collected(:bruno)]
  expect notes.meet(:bruno, here) == [] and notes.carried() == [:bruno]
  expect notes.meet(:dev, here) == [:delivered(:bruno), :collected(:dev)]
  expect notes.delivered_count() == 1 and notes.carried() == [:dev]
  expect notes.meet(:bruno, Vector {}) == [:delivered(:dev)]
  expect notes.places[..2] == [:delivered(here), :delivered(Vector {})]
  expect notes.delivered_count() == 2 and notes.carried() == []
}

test "an empty marble has nothing for Dev or Mr. Lund, and they have nothing for it" {
  var notes = Notes()
  expect notes.meet(:dev, here) == [] and notes.meet(:lund, here) == []
  expect notes == Notes()
}

test "a delivery makes room on a full marble, and otherwise the sender keeps theirs for later" {
  var notes = after_meeting([:bruno, :pereira])
  expect notes.meet(:dev, here) == [:delivered(:bruno), :collected(:dev)]
  expect notes.meet(:amara, here) == [:kept(:amara)]
  expect notes.carried() == [:dev, :pereira] and notes.place(:amara) == :waiting
  expect notes.meet(:lund, here) == [:delivered(:pereira)]
  expect notes.meet(:amara, here) == [:collected(:amara)]
}

test "a reply that's lost waits with Dev, and the chef's note stays delivered" {
  var notes = after_meeting([:bruno, :dev])
  expect notes.lift(:priya, here) == [:lost(:dev)]
  expect notes.places[..2] == [:delivered(here), :waiting]
  expect notes.meet(:dev, here) == [:collected(:dev)]
}

// README.md's rules for the notes, written apart from the code that they check. Each note is a slip
// of paper that's moved between three piles.
type Piles {
  waiting: Set<Person> = Set.of([Person.bruno, :pereira, :amara, :tanaka, :rosa]),
  carried: Set<Person> = Set(),
  delivered: Set<Person> = Set(),
}

table sender_to(addressee: Person) -> Person? {
  :dev    => :bruno
  :bruno  => :dev
  :lund   => :pereira
  :okafor => :amara
  :rosa   => :tanaka
  :milo   => :rosa
  else    => none
}

fn Piles.visit(edit self, person: Person, is_rescue: Bool) {
  if sender_to(person) is some(sender) and @carried.has(sender) {
    _ = @carried.swap_remove(sender)
    @delivered.add(sender)
    if sender == :bruno { @waiting.add(:dev) }
  }

  if is_rescue {
    for sender in replace(edit @carried, Set()) { @waiting.add(sender) }
  }

  if @waiting.has(person) and @carried.size < 2 {
    _ = @waiting.swap_remove(person)
    @carried.add(person)
  }
}

test "any run of meetings and rescues leaves each note in the same pile as a slip of paper" (
  seed: u32,
) {
  var notes = Notes(), piles = Piles {}, rng = random.new(seed)
  for _ in 0..150 {
    (person, is_rescue) = (Person.all[rng.below(Person.all.size)], rng.below(5) == 0)
    _ = if is_rescue { notes.lift(person, here) } else { notes.meet(person, here) }
    piles.visit(person, is_rescue)
    for errand in Errand.all {
      expect (notes.place(errand) == :waiting) == piles.waiting.has(errand.from)
      expect (notes.place(errand) == :carried) == piles.carried.has(errand.from)
      expect (notes.place(errand) == :delivered(here)) == piles.delivered.has(errand.from)
    }
  }
}
