// Ten whole trips, from Juno's hand to Milo's jar, as they went in the finished game. If one of
// these fails, the same winding no longer makes the same trip.
import json
import ./game { Event, Game }
import ./marble { Turn }
import ./people { Person }
import ./plan { Room }
import ./routes
import ./units { ticks_per_second }

// `sum` takes in the marble, the residents and the events on every tick, and then Milo's map.
data Recording { ticks: Int = 0, met: List<Person> = [], rescuers: List<Person> = [], sum: Int = 0 }

fn Recording.add(edit self, numbers: [Int]) {
  for number in numbers { @sum = (31 * @sum + number).floor_mod(1_000_000_007) }
}

fn Recording.watch(edit self, game: Game, events: [Event]) {
  (position, motion) = (game.marble.position, game.marble.motion)
  @add([position.x, position.y, motion.velocity.x, motion.velocity.y, motion.spin, game.level])
  for it in game.residents {
    @add([it.spot.down, it.spot.inward, it.facing, it.ticks_standing, it.ticks_since_touch])
    @add([it.flips, if it.is_asleep { 1 } else { 0 }])
  }

  for event in events {
    @add(numbers_for(event))
    if event is :met(person) { @met.push(person) }
  }
}

fn numbers_for(event: Event) -> List<Int> {
  match event {
    :bounced(impact) => [1, Int(impact.solid.material), impact.speed]
    :met(person) => [2, Int(person)]
    :woke(person) => [3, Int(person)]
    :stopped(rescuer, walk) => [4, Int(rescuer), walk]
    :thrown => [5]
    :caught => [6]
    :collected(sticker) => [7, Int(sticker)]
    :performed(trick) => [8, Int(trick)]
    :passed_notes(news) => news.map(item => match item {
      :collected(errand) => 10 + Int(errand)
      :delivered(errand) => 20 + Int(errand)
      :lost(errand) => 30 + Int(errand)
      :kept(errand) => 40 + Int(errand)
    })
  }
}

// Follows a route, and leaves the keys alone past its end. From the second `arrow_from`, it holds
// the arrow's key instead.
fn record(route: Str, arrow_from: Int) -> Recording {
  var game = routes.thrown(), recording = Recording {}
  while game.status != :delivered {
    expect game.ticks < 600 * ticks_per_second
    arrow: Turn = if game.way_to_milo() > 0 { :clockwise } else { :counterclockwise }
    is_on_route = game.ticks < arrow_from * ticks_per_second
    game.wind(if is_on_route { routes.next_turn(route, game) } else { arrow })
    events = game.tick()
    recording.watch(game, events)
  }

  expect game.journal.rooms.has(Room { level: plan.basement, part: :front })
  recording.add(json.encode(game.map()).bytes.map(it => Int(it)))
  Recording { ..recording, ticks: game.ticks, rescuers: game.rescuers }
}

test "the recorded trip that runs all six errands" {
  expect record(routes.all_six, 60) == Recording {
    ticks: 11312,
    met: [:bruno, :dev, :bruno, :pereira, :lund, :amara, :tanaka, :okafor, :rosa],
    rescuers: [],
    sum: 547567549,
  }
}

test "the recorded trip that wakes Mr. Lund with no note for him" {
  expect record(routes.empty_handed, 60) == Recording {
    ticks: 22942,
    met: [:dev, :lund, :tanaka],
    rescuers: [:priya, :lund, :otto, :otto],
    sum: 64175416,
  }
}

test "the recorded trip that fills the marble with notes" {
  expect record(routes.overloaded, 60) == Recording {
    ticks: 18163,
    met: [:bruno, :pereira, :dev, :amara, :otto, :otto],
    rescuers: [:tanaka, :otto],
    sum: 154919806,
  }
}

test "the recorded trip that loses a note in a rescue" {
  expect record(routes.stopped_at_devs, 30) == Recording {
    ticks: 15196,
    met: [:bruno, :pereira, :lund],
    rescuers: [:dev, :priya],
    sum: 88386157,
  }
}

test "the recorded trip that ends in a rescue by Milo" {
  expect record(routes.one_for_milo.first_bytes(104), 90)
    == Recording { ticks: 8390, met: [:amara, :rosa], rescuers: [:milo], sum: 453380808 }
}

test "the recorded trip that runs two errands in 80 seconds" {
  expect record(routes.two_in_80_seconds, 90)
    == Recording { ticks: 19200, met: [:pereira, :lund, :rosa], rescuers: [], sum: 760934802 }
}

test "the recorded trip that lets Mr. Lund sleep" {
  expect record(routes.past_the_sleeper, 60) == Recording {
    ticks: 17013,
    met: [:pereira, :otto],
    rescuers: [:amara, :otto, :otto],
    sum: 998268106,
  }
}

test "the recorded trip that tires the chef" {
  expect record(routes.tiring_the_chef, 40) == Recording {
    ticks: 20933,
    met: [:bruno, :bruno, :bruno, :dev, :lund, :tanaka, :tanaka, :tanaka],
    rescuers: [:bruno],
    sum: 103165396,
  }
}

test "the recorded trip that follows the arrow from the chef's level" {
  expect record(routes.to_a_circle, 5) == Recording {
    ticks: 12393,
    met: [:priya, :tanaka, :tanaka, :otto],
    rescuers: [],
    sum: 903367828,
  }
}

test "the recorded trip that sets off the wrong way" {
  expect record("<<<<<<<<<<", 20) == Recording {
    ticks: 18279,
    met: [:juno, :priya, :priya, :lund, :otto, :amara, :tanaka, :otto],
    rescuers: [:juno],
    sum: 214388885,
  }
}
