// The page's wording.
import ./rules/people { Person }

pub fn rescue_notice(rescuer: Person, walk: Int) -> Text {
  "The marble has stopped. {rescuer.title} has the shortest walk: {(F64(walk) / 100.0).to_fixed(1)} m."
}

expect rescue_notice(:otto, 1234) == "The marble has stopped. Otto has the shortest walk: 12.3 m."
