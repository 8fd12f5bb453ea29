# Reviews

## 2027-01-08, of e9361f5

One bug was found. The windings below are written as in site/src/rules/routes.tests: they begin at
Juno's throw, each sign is held for a fifth of a second, and then the keys are left alone.

### What was tried

- **The rules,** on 7,500 random trips from Juno's throw, with the keys let go for good at about 140,000
  points along them. Nothing panicked. The marble never left the building, sank into a wall, jumped in a
  hand, stopped in midair or entered a room that wasn't listed. Left alone, it was always tossed or caught
  within 100 seconds.
- **The page, in Chromium:** double clicks, P and Escape from different parts of the pause sheet, scrolling
  it by touch on five sizes of phone, dark mode, Mr. Lund asleep, woken and started over, a delivery with
  the storage full, and a delivery while a second tab shows the last map. All did as README.md says.
- **The proofs,** by planting three slips in a copy. `stet prove` passed with each: spin that stops a
  flight's sideways speed, a catch that delivers Rosa's note though it was never collected, and a bounce
  off the watering can that's no meeting. The program does none of these. README.md now names those gaps.

### Bug: the marble flies through the middle of Mr. Lund's pillow, and of what the others hold

**Input.** This winding collects Mrs. Pereira's note, and at 0:18 bounces the marble off the floor at
Mr. Lund's door, straight at his pillow:

    >>><<>>>>><<>>>>>>>>><<<<<<<.<<<>>>><<<<<<<<<<<<<<<>>>>>>>>>>>>>>>>>><<<<<<<<<<<<>..

**The right answer.** It bounces off the pillow, he wakes and reads the note, and the count is "1 of 6".
README.md says that the marble hits "outlined things", and the pillow is outlined. Its two exceptions, a
tired chef and the two seconds after a touch, don't apply. The ticket has him sleep so that a beginner can
aim at him.

**What it did.** On the page, the marble goes in at the pillow's lower front edge and out of its top,
without being turned. On tick 4354 it's within 2 cm of the center. He sleeps on, and the panel stays at
"0 of 6" with "3A Mr. Lund".

It's common. In 2,000 random trips, the marble bounced off the sleeper's pillow 868 times, and passed within
10 cm of its center untouched 141 times. The same happened to each of the other ten neighbors who can be
bounced off. If these things are meant to be hit from one side only, neither README.md nor the page says so.

### For the owner to decide

- **Should following the arrow be able to trap the marble?** README.md says that a held key can. Of 600
  players who only hold the arrow's key, and look again every 1 to 600 ticks, 33 hadn't delivered it after
  ten minutes. Of those, 22 were in the boiler room, as is the one who looks every 200 ticks. No rescue
  comes, and the page gives no hint. Letting go ended every one in a stop or a catch within 15 seconds.
- **Should a rescue wake Mr. Lund?** This is README.md's open question. In those 2,000 trips he woke 924
  times, and 56 were for a rescue. One was for a marble that wasn't on his level or the flight below it.
- **Should a toss from a flight's bottom step go toward Milo?** It goes down the flight, and so over the next
  landing and away from him. A test expects that, but README.md says "toward Milo". After
  `>>>>>>>>>>>>>>>>><..<<<<<<<<<`, Mrs. Pereira tosses it left at 0:23, while the page says "To Milo →".
