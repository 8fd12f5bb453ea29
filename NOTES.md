# Notes

## Open questions

- Does "keys change only the spin" rule out a pause key? We took it to be about the marble, so P
  pauses the whole game.
- Does a room count as visited if a rescuer carries the marble into it? It does for now. That happens
  when the marble is brought in from a light well, or held out through a door to be thrown.
- Are Juno's and Milo's homes among the visited apartments? They are, so Juno's is always first.

## Rules that must always hold

- Winding changes only the marble's spin, and only in midair.
- A bounce off anything still never adds energy, counting speed and spin together.
- Each visited apartment is listed once, in order of first entry.
- A marble that has truly stopped is rescued by the resident with the shortest walk to it.

## Other rules that a player would notice

- Only the flight that leads down from the marble's last landing is solid. The others are drawn faint.
- The marble hits floors, walls, steps and outlined things. It passes in front of everything else,
  people included.
- Landings and light wells are on the map, but are in no apartment, and aren't among the 20 rooms.
- If two walks are equally short, the resident who's listed first in rules/people.stet goes.
- A rescuer carries the marble to just inside the room's door, and tosses it toward Milo. On the
  stairs, they toss it from where it lay. A rescue costs nothing but time.
- Milo catches a marble that comes near his jar, and keeps one that he rescues.
- A resident who has touched or thrown the marble leaves it alone for two seconds.
- Each trick is cheered once in a trip.
- The clock counts game time, so slow motion doesn't lengthen a trip, and can set a record.
- Leaving the window pauses the trip. A reload ends it, but keeps the records and the two switches.
