// One trip from the top floor to the basement. `Game.tick` moves it on, by the steps that follow it
// here. Each rule has a part in game/, with what's claimed of it and its tests.
part game/keys, game/meetings, game/chef, game/sleeper, game/stops
part game/rescues, game/notes, game/rooms, game/milo

import ./bounce { Motion }
import ./building
import ./errands { Errand, News, Notes }
import ./journal { Journal }
import ./marble { Impact, Marble, Turn }
import ./people { Person }
import ./plan { Level, Room }
import ./rescue { Rescue }
import ./resident { Resident }
import ./stickers { Sticker }
import ./trail { Trail }
import ./tricks { Judge, Trick }
import ./trip_map { TripMap }
import ./units { cm, cm_per_second, units_per_cm }
import ./vector { Vector }
import ./walk { Spot }

// Juno takes her time, so that the player can find the marble first.
const first_aim = 350
const chef = Int(Person.bruno)
const lund = Int(Person.lund)

pub type Status = loose | helped(Rescue) | delivered

pub type Event =
  | bounced(Impact)
  // The marble has bounced off the thing that a neighbor holds.
  | met(Person)
  | woke(Person)
  | stopped(rescuer: Person, walk: Int)
  | thrown
  | caught
  | collected(Sticker)
  | performed(Trick)
  | passed_notes(List<News>)

pub type Game {
  pub readonly marble: Marble,
  pub readonly residents: List<Resident>,
  pub readonly status: Status,
  pub readonly level: Level = 0,
  pub readonly ticks: Int = 0,
  pub readonly journal: Journal = Journal(),
  pub readonly trail: Trail = Trail(),
  pub readonly rescuers: List<Person> = [],
  pub readonly stickers: List<Sticker> = [],
  pub readonly tricks: List<Trick> = [],
  pub readonly notes: Notes = Notes(),
  judge: Judge = Judge(),
}
  // The level is the one that the marble is on, whether it's loose, held or in the jar.
  claim every level: Level {
    if is_on(level, @marble.position) { @level == level }
  }
  // Everyone who lives here is listed, so nobody is overlooked when help is called.
  claim is_everyone(@residents)
  // A rescuer is one of the residents, and is only ever sent to where the marble is.
  claim if @status is :helped(help) { 0 <= help.rescuer < @residents.size }
  claim if @status is :helped(Rescue { stage: :fetching(goal), .. }) {
    goal == Spot.beside(@level, @marble.position.x / units_per_cm)
  }
  // Only Mr. Lund sleeps, and never while he's rescuing the marble.
  claim only_lund_sleeps(@residents)
  claim if @status is :helped(help) { not @residents[help.rescuer].is_asleep }
  // Whichever method a key or a button calls, it can change nothing but the spin.
  claim every pub method except [tick] { differs_only_in_spin(self, old self) }

// A trip begins as a rescue ends, with Juno about to throw.
pub fn Game.new() -> Game {
  claim result.journal.rooms == [result.room()] and result.journal.apartments == [0]
  claim result.notes == Notes()
  claim result.residents[lund].is_asleep and result.residents[lund].spot == Spot.on(4, 310)

  residents = Person.all.map(person => Resident(person))
  juno = Int(Person.juno)
  marble = Marble { position: rescue.hand(residents[juno]) }
  var game = Game {
    marble,
    residents,
    status: :helped(Rescue { rescuer: juno, stage: :aiming(first_aim) }),
  }

  game.journal.enter(game.room())
  game
}

pub fn Game.room(self) -> Room {
  spec x = @marble.position.x / units_per_cm
  spec y = @marble.position.y / units_per_cm
  claim every room: Room {
    if plan.is_inside(room, x, y) { result == room }
  }

  claim if 2 * x.abs() <= plan.flight_width { result == Room { level: @level, part: :landing } }

  plan.room_at(@level, @marble.position.x / units_per_cm)
}

pub fn Game.marble_spot(self) -> Spot { Spot.beside(@level, @marble.position.x / units_per_cm) }

pub fn Game.map(self) -> TripMap {
  TripMap {
    journal: @journal,
    line: @trail.points,
    stickers: @stickers,
    tricks: @tricks,
    ticks: @ticks,
    rescuers: @rescuers,
    notes: @notes,
  }
}

pub fn Game.is_in_midair(self) -> Bool { @status == :loose and not @marble.is_rolling }

// This is the only way in for the player's keys.
pub fn Game.wind(edit self, turn: Turn) {
  // A key always works in midair, and never on a marble that's rolling, waiting or held.
  claim if @status == :loose and not @marble.is_rolling {
    marble.is_wound(@marble.motion.spin, old @marble.motion.spin, turn)
  } else {
    identical(self, old self)
  }

  if @is_in_midair() { @marble.wind(turn) }
}

// Moves the trip on by a 240th of a second, and returns what happened.
pub fn Game.tick(edit self) -> List<Event> {
  // Meetings, in game/meetings.stet.
  claim only_a_swing_adds_energy(self, old self, result)

  // The chef, in game/chef.stet.
  claim chef_counts_his_flips(self, old self, result)
  claim chef_makes_no_fourth_flip(old self, result)

  // Mr. Lund, in game/sleeper.stet.
  claim sleeper_keeps_still(self, old self)
  claim sleepers_pillow_adds_no_energy(self, old self, result)
  claim sleeps_until_met_or_called(self, old self, result)
  claim waking_is_told(self, old self, result)

  // Stops, in game/stops.stet.
  claim loose_marble_counts_still_ticks(self, old self)
  claim help_comes_at_half_a_second(self, old self)
  claim shortest_walk_is_called(self, old self)
  claim call_is_told(self, old self, result)

  // Rescues and the toss, in game/rescues.stet.
  claim marble_lies_until_fetched(self, old self)
  claim held_marble_never_jumps(self, old self)
  claim rescuer_sees_it_through(self, old self, result)
  claim toss_goes_up_and_toward_milo(self, old self)

  // Notes, in game/notes.stet.
  claim notes_only_reach_their_addressees(self, old self, result)
  claim notes_move_at_meetings_and_lifts(self, old self, result)
  claim catch_delivers_rosas_note(self, old self)

  // Rooms, in game/rooms.stet.
  claim level_is_kept_over_the_stairs(self, old self)
  claim journal_follows_the_marble(self, old self)

  // The claims above let off a delivery, so there's only one way to make one. It ends the trip.
  claim if old @status != :delivered and @status == :delivered { Game.deliver called }
  claim if old @status == :delivered { identical(self, old self) }

  if @status == :delivered { return [] }
  var events = List<Event>()
  last_room = @room()
  @ticks += 1
  move_residents(edit @residents, @status, @ticks)
  if @status is :helped(help) {
    @go_on_helping(help, edit events)
  } else {
    @move_marble(edit events)
    if @can_be_caught() {
      report(@notes.meet(:milo, @marble.position), edit events)
      events.push(@deliver())
    } else if @marble.has_stopped() {
      @call_for_help(edit events)
    }
  }

  room = @room()
  @residents[chef].count_flips(
    has_flipped: events.has(:met(:bruno)),
    has_changed_rooms: room != last_room,
    is_toss: events.has(:thrown),
  )
  @journal.enter(room)
  @trail.extend(@marble.position)
  events
}

fn move_residents(edit residents: List<Resident>, status: Status, ticks: Int) {
  proved require is_everyone(residents)
  proved require if status is :helped(help) { 0 <= help.rescuer < residents.size }
  claim is_everyone(residents)
  claim if status is :helped(help) { residents[help.rescuer] == old residents[help.rescuer] }
  claim residents[chef].flips == old residents[chef].flips
  claim every index in 0..residents.size {
    residents[index].is_asleep == old residents[index].is_asleep
  }

  claim if residents[lund].is_asleep { residents[lund] == old residents[lund] }

  busy = if status is :helped(help) { some(help.rescuer) } else { none }
  for index in 0..residents.size {
    if index != busy { residents[index].go_about_day(ticks) }
  }
}

fn Game.move_marble(edit self, edit events: List<Event>) {
  proved require @status == :loose and events.is_empty()
  claim if @marble.energy() > (old @marble).energy() {
    events.first() is some(:met(person)) and can_swing_at(@residents, person, old @marble)
  }

  claim counts_still_ticks(@marble, old @marble)
  claim flips_only_if_fresh(@residents[chef], old @residents[chef], events.has(:met(:bruno)))
  claim not events.has(:thrown)
  claim keeps_still(@residents[lund], old @residents[lund])
  claim if old @residents[lund].is_asleep and events.has(:met(:lund)) {
    @marble.energy() <= (old @marble).energy()
  }

  claim @residents[lund].is_asleep
    == (old @residents[lund].is_asleep and not events.has(:met(:lund)))
  claim events.has(:woke(:lund)) == (@residents[lund].is_asleep != old @residents[lund].is_asleep)
  claim follows_meeting(@notes, old @notes, events, old @marble.position)

  if meet_residents(edit @marble, edit @residents) is some(person) {
    events.push(:met(person))
    wake(edit @residents[Int(person)], edit events)
    report(@notes.meet(person, @marble.position), edit events)
  }

  before = @marble
  if @marble.advance(building.solids(@level)) is some(impact) {
    events.push(:bounced(impact))
    if @judge.watch(impact, before, @marble) is some(trick) and not @tricks.has(trick) {
      @tricks.push(trick)
      events.push(:performed(trick))
    }
  }

  @level = building.level_of(@marble.position, @level)
  if stickers.touched_at(@marble.position) is some(sticker) and not @stickers.has(sticker) {
    @stickers.push(sticker)
    events.push(:collected(sticker))
  }
}

fn meet_residents(edit ball: Marble, edit residents: List<Resident>) -> Person? {
  proved require is_everyone(residents)
  claim is_everyone(residents)
  claim ball == Marble { ..old ball, motion: ball.motion }
  claim if ball.motion.energy() > (old ball.motion).energy() {
    result is some(person) and can_swing_at(residents, person, ball)
  }

  claim flips_only_if_fresh(residents[chef], old residents[chef], result == :bruno)
  claim every index in 0..residents.size {
    residents[index].is_asleep == old residents[index].is_asleep
  }

  claim keeps_still(residents[lund], old residents[lund])
  claim if result == :lund and residents[lund].is_asleep {
    ball.motion.energy() <= (old ball.motion).energy()
  }

  for edit resident in residents {
    ball.motion = resident.meet(ball) else continue
    resident.ticks_since_touch = 0
    return resident.person
  }

  none
}

fn Game.call_for_help(edit self, edit events: List<Event>) {
  goal = @marble_spot()
  rescuer = rescue.nearest(@residents, goal)
  wake(edit @residents[rescuer], edit events)
  @status = :helped(Rescue { rescuer, stage: :fetching(goal) })
  @rescuers.push(@residents[rescuer].person)
  events.push(:stopped(@residents[rescuer].person, @residents[rescuer].spot.walk_to(goal)))
}

fn Game.go_on_helping(edit self, help: Rescue, edit events: List<Event>) {
  proved require @status == :helped(help) and events.is_empty()

  // Nobody meets the marble or wakes during a rescue. That's said here only to steady the proof of
  // a tick, which is slow if it has to find it out for itself.
  claim every person: Person {
    not events.has(:met(person)) and not events.has(:woke(person))
  }

  claim if @status is :helped(_) {
    rescue.is_within_5_cm(@marble.position, old @marble.position)
  }

  // If Milo picks the marble up, he keeps it.
  if @residents[help.rescuer].person == :milo and help.stage is :carrying(_) {
    events.push(@deliver())
    return
  }

  if help.stage.is_time_to_toss() {
    events.push(@toss(help.rescuer))
    return
  }

  // This is the way that the rescuer turns to face while they aim.
  arrow = @way_to_milo()
  stage = help.stage.advance(edit @residents[help.rescuer], edit @marble, arrow)
  @level = building.level_of(@marble.position, @level)
  @status = :helped(Rescue { ..help, stage })
  if help.stage is :fetching(_) and stage is :lifting(_) {
    report(@notes.lift(@residents[help.rescuer].person, @marble.position), edit events)
  }
}

fn Game.toss(edit self, rescuer: Int) -> Event {
  @status = :loose
  @residents[rescuer].ticks_since_touch = 0
  @marble = Marble { position: rescue.hand(@residents[rescuer]) }
  @level = building.level_of(@marble.position, @level)

  // The arrow goes by the marble and its level, so it's read once the marble is where it sets off.
  velocity = Vector { x: cm_per_second(60 * @way_to_milo()), y: cm_per_second(-280) }
  @marble.motion = Motion { velocity }
  :thrown
}

fn Game.deliver(edit self) -> Event {
  // Milo only gets a marble that has come near his jar, or that he has picked up himself.
  proved require if @status is :helped(help) {
    @residents[help.rescuer].person == :milo and help.stage is :carrying(_)
  } else {
    @marble.position.minus(@jar()).length_squared() <= catching_distance * catching_distance
  }

  @status = :delivered
  @marble = Marble { position: @jar() }
  @level = building.level_of(@marble.position, @level)
  :caught
}

fn wake(edit resident: Resident, edit events: List<Event>) {
  if resident.is_asleep { events.push(:woke(resident.person)) }
  resident.is_asleep = false
}

fn report(news: [News], edit events: List<Event>) {
  claim every event: Event {
    event is :passed_notes(_) or events.has(event) == (old events).has(event)
  }

  if not news.is_empty() { events.push(:passed_notes(news)) }
}
