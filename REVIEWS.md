# Reviews

## 2027-01-08, of e9361f5

One bug was found. The windings below are written as in site/src/rules/routes.tests: they begin at
Juno's throw, each sign is held for a fifth of a second, and then the keys are left alone.

### What was tried

- **The rules,** on 7,500 random trips from Juno's throw, with the keys let go for good at about 140,000
  points along them. Nothing panicked. The marble never left the building, sank into a wall, jumped in a
  hand, stopped in midair or entered a room that wasn't listed. Left alone, it was always tossed or caught
  within 100 seconds.
- **The page, in Chromium:** double clicks, P and Escape from different parts of the pause sheet, scrolling
  it by touch on five sizes of phone, dark mode, Mr. Lund asleep, woken and started over, a delivery with
  the storage full, and a delivery while a second tab shows the last map. All did as README.md says.
- **The proofs,** by planting three slips in a copy. `stet prove` passed with each: spin that stops a
  flight's sideways speed, a catch that delivers Rosa's note though it was never collected, and a bounce
  off the watering can that's no meeting. The program does none of these. README.md now names those gaps.

### Bug: the marble flies through the middle of Mr. Lund's pillow, and of what the others hold

**Input.** This winding collects Mrs. Pereira's note, and at 0:18 bounces the marble off the floor at
Mr. Lund's door, straight at his pillow:

    >>><<>>>>><<>>>>>>>>><<<<<<<.<<<>>>><<<<<<<<<<<<<<<>>>>>>>>>>>>>>>>>><<<<<<<<<<<<>..

**The right answer.** It bounces off the pillow, he wakes and reads the note, and the count is "1 of 6".
README.md says that the marble hits "outlined things", and the pillow is outlined. Its two exceptions, a
tired chef and the two seconds after a touch, don't apply. The ticket has him sleep so that a beginner can
aim at him.

**What it did.** On the page, the marble goes in at the pillow's lower front edge and out of its top,
without being turned. On tick 4354 it's within 2 cm of the center. He sleeps on, and the panel stays at
"0 of 6" with "3A Mr. Lund".

It's common. In 2,000 random trips, the marble bounced off the sleeper's pillow 868 times, and passed within
10 cm of its center untouched 141 times. The same happened to each of the other ten neighbors who can be
bounced off. If these things are meant to be hit from one side only, neither README.md nor the page says so.

### For the owner to decide

- **Should following the arrow be able to trap the marble?** README.md says that a held key can. Of 600
  players who only hold the arrow's key, and look again every 1 to 600 ticks, 33 hadn't delivered it after
  ten minutes. Of those, 22 were in the boiler room, as is the one who looks every 200 ticks. No rescue
  comes, and the page gives no hint. Letting go ended every one in a stop or a catch within 15 seconds.
- **Should a rescue wake Mr. Lund?** This is README.md's open question. In those 2,000 trips he woke 924
  times, and 56 were for a rescue. One was for a marble that wasn't on his level or the flight below it.
- **Should a toss from a flight's bottom step go toward Milo?** It goes down the flight, and so over the next
  landing and away from him. A test expects that, but README.md says "toward Milo". After
  `>>>>>>>>>>>>>>>>><..<<<<<<<<<`, Mrs. Pereira tosses it left at 0:23, while the page says "To Milo →".

## 2027-01-08, of 09b0bac

Two more bugs were found, and the one above is still there. Windings are written as above, and a line
break in one means nothing.

### What was tried

- **The camera,** on every frame of 3,300 random trips in a desktop's window. Tests only follow it on phones.
- **The rules,** on 6,000 random trips: where the marble is at the meeting that wakes Mr. Lund. On half of
  them, also where it is at every other meeting. In that half, no flight of stairs turned solid around the
  marble, no toss began inside anything, and the map's line never crossed a room that wasn't visited.
- **The built page, in Chromium:** all six errands, windows from 320 by 454 to 3840 by 1080, Tab during
  play, a key or the mouse held through a pause, both mouse buttons at once, P after zooming the map, muting,
  storage that's refused outright, and two trips in two tabs, whose records merged. All did as README.md
  says. After 40 minutes of one trip, a frame still took 4 ms and the heap was 6 MB.

### Bug: a marble that passes under Mr. Lund's pillow bounces off thin air, and wakes him

**Input.** This winding collects Mrs. Pereira's note. At 0:42 the marble is passing under the pillow, on its
way down to the floor and toward the stairs:

    ...>>>>>>>>>>>>>>><<<<<..<<>><>><<<<<<<<<.<<<<<<<<<<<>>>>>>>><<.>>>>>>>>>>><<<<<>><<<>>>>>
    >......<><>><...>>>>><....>>.<.>>>>>>>>>>>>>>>>>>>>>>>><<<<<<<<..>><<<<<<<<<<<..<<<<<<<<<<
    <<<.<<<<<<>>>>><>><<<<..><<

**The right answer.** It flies on to the floor, as its dots show. He sleeps on, and the count stays at
"0 of 6". The ticket says that he sleeps through the marble "flying past him". README.md says that a meeting
is a bounce off the thing that a neighbor holds, and that the marble passes in front of people.

**What it did.** On tick 10319, the marble's rim is 7 cm below the pillow's outline, and it's coming no
nearer. It turns right round in midair, and goes up and back toward the bed. He wakes and reads the note,
and the page says "1 of 6".

In 6,000 random trips, a meeting woke him 2,493 times. In 209 of those the marble's flight would have missed
the pillow as it's drawn, and in 76 of the 209 it was underneath. Each of the other ten neighbors also met a
marble whose center was over 25 cm below the middle of what they hold. The first review's bug is a hit that
doesn't count, and this is a miss that does, so try both windings on any cure.

### Bug: on a desktop, the marble flies out of the top of the window

**Input.** In a window of 1280 by 720, or 1920 by 1080, this winding bounces the marble off Otto's broom at
0:36, and straight up the stairwell:

    >>..>>>>>>>><...>>>>><<<<<><<<<<<<<<<<<<<>>>>>>.>>>>>>>......<<<<<<<<<<<<<<<<<<><...<<<<>>
    >>>>>>>>>>>>>>>>..>>>>>>>>>>>>>>>>>><<.<<<<<<<<<<<<<<<....>>>>>>>>>>>>>>>><<<.<<<<<..<<<<<
    <<<..<

**The right answer.** The marble stays in view. It's in midair, which is the only time that the player can
wind it, and they have to see it to choose which way. In a window of 390 by 700, the same trip keeps it in view.

**What it did.** The picture stays on Otto, and the marble is wholly out of the window for 1.7 seconds,
by up to 30% of the window's height. It bounces off the edge of a landing up there, unseen. Only the little
map shows where it is.

Of 3,000 random trips that mostly follow the arrow, 278 lost sight of the marble, and 44 did for a second or
more. The longest was 2.3 seconds. It also happened to 16 of 150 players who only hold the arrow's key.

### For the owner to decide

- **Should P pause on a keyboard that isn't typing Latin letters?** When its key sends a Russian, Greek or
  Hebrew letter, nothing happens, though A and D go by position and so still wind. The pause button works.
