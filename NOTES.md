# Notes

## Rules that must always hold
1. **Balance.** The chair stands exactly when the weight of chair and cat together is within its
   supports. A weight exactly on their edge is within them. Nothing is rounded.
2. **Reach.** No leg ever stretches beyond its reach.
3. **Footing.** A foot only stands on a foothold, and the chair only leans on a wall or hooks a
   railing that is really there.
4. **The cat.** It slides toward the lowest side, never uphill, and never off the seat.
5. **No surprises.** Before I lift a leg, the screen shows whether the chair will tip and where the
   cat will slide, and that is what happens.
6. **Opening time.** I win only by reaching the sea and getting back under the table before 07:00.
7. **A fair night.** The walk can be done in time, and I can always back out of a bad stance.
8. **No false offers.** While a leg is up, the message offers another `○` only if there is one, and
   says that the foot has nowhere safe to stand only if that's so.
9. **Carrying on.** Unless the screen says that the walk isn't saved, the folder held it as of my last
   key, whether or not that moved the chair. However the game was stopped, the same keys give the same
   night, so quitting never undoes a fall. That means quitting, signals and kills, and not a power cut.
10. **The diary.** Each night is counted at most once, and each that ends is counted. The best is a
    night that I really won, and never gets worse.
11. **The folder.** Nothing in it can put the chair in a stance that the rules forbid. The game never
    writes there, even on quitting, if another game is using it, or if the save is unreadable, damaged,
    impossible or was put there by something else during play. README.md gives the one limit.
12. **A late walk.** K lifts the deadline without moving the chair, the cat or the clock, or ending a
    fall. Every move then has the same result, and takes the same time, as it would have before 07:00.

## Other rules

### The chair and the cat
- The seat is three cells square, and the cat lies on one of them. It weighs as much as the chair, so
  their weight is halfway between the cat and the middle of the seat.
- A foot can be a knight's move from its corner of the seat, and two stairs above another foot. It can't
  cross the middle of the seat in either direction, or share a foothold.
- The gutter, gaps, slots, flowers and deep water hold no foot, but the seat and a lifted foot can be
  over them. Walls, railings and the edge of town stop both, and the edge can't be leaned on.
- A curb or a stair is 2 high, a high cobble is 1, and a lifted leg's corner sags by 1. The cat slides
  one cell toward each lower side when a leg is lifted or placed, and at no other time.
- Only one leg is up at a time. While it is, the seat can't shift, and a brace can't change.
- Only lifting or placing a leg can tip the chair. A shift or a release that would tip it is refused.
- After a fall, the chair is as it was before that move. It ignores moves until Space is pressed.
- A lifted foot swings by itself to the foothold that pins the fewest legs, and of those the furthest
  east, or west once the sea is reached. If there's none, it stays where it was lifted.
- A lean needs wall along one whole side of the seat, and slides along that wall with it. A hook takes
  the nearest cell of a railing, up to three cells from the middle of the seat and one along, and
  stays on that cell. Either ends when the seat shifts out of its reach. There's one brace at a time.
- In a corner, a lean takes the first of north, south, west and east. Of two cells of railing that are
  as near, a hook takes the one further north, and then further west. The other isn't tried.

### The screen
- A card's `holds` is only about the lift. Placing the foot slides the cat again, so it may then have
  nowhere safe to stand.
- A card suggests the way that takes the fewest minutes, and of those the fewest keys. If that's more
  than four keys, it shows three and `…`, and shows the rest as those are pressed.
- While a leg is up and there's nothing else to report, the message warns that the foot has nowhere
  safe to stand, or says that it's over its only safe foothold, or else offers another `○`.
- On the map, a lifted foot hides a foot that it's over, and the weight `◆` may hide a letter or a `○`.
- The header shows the pace until the night ends, and "late" in its place during a late walk. "not saved"
  takes the place of either, and shows at an ending too. The clock is red from 06:00 on.
- In a terminal smaller than 80 by 24, no move can be made, since the cards wouldn't fit. It has no
  header, so it says "The walk isn't saved." when that's so.
- The game starts with "Carry on?" if an unfinished night differs from a new one, even by a shift of
  the seat, and otherwise with the help. The night that G starts doesn't show the help.

### The night and the diary
- Letting go of a brace by its key takes a minute, as taking hold does.
- The chair is home when the sea has been reached, all four feet are down and the middle of the seat is
  under the table. Taking back the step that reached the sea means that it has to be reached again.
- The night ends on the move that strikes 07:00, even if only a shift remains, so the latest win is at
  06:59. K and that shift then give "Home late", at 07:00 and "0 minutes after opening".
- A night is entered in the diary the moment it ends. Giving up is a loss if any time had passed, and
  otherwise isn't counted. A late walk stays the one loss that it was at 07:00, however it ends. The
  best is the earliest win, then the one with fewer falls, then the older.
- The twelve landmarks are the five streets that the middle of the seat enters going out, the sea, the
  five coming home, and the table. Each is stamped with the clock after the move that first reaches it
  in its turn, in a late walk too. Z restores the stamps as they were before that lift.
- Before a win, the targets are 23:20, 23:45, 00:20, 01:10, 01:45, 01:55, 02:25, 03:25, 04:00, 05:05,
  05:35 and 06:00.
- The pace is how many minutes the night is behind. That's the greater of the last stamp minus its
  target (0 with no stamp), and the clock minus the next landmark's target.

### Saving
- The walk is "not saved", even before a move, if the folder can't be made or written, if it's behind
  one that can't be entered, or if there's no `--save`, `$XDG_STATE_HOME` or `$HOME`. A save that failed
  is tried again at each key and on quitting, even if the folder has since been removed or replaced.
- A save is something else's if its bytes differ from what this game last read or wrote there. So an
  exact copy counts as the game's own, and so does what's left by a write of its own that failed.
- The game waits for the disk at the start, when a night or a late walk ends or is given up, at K, and
  on quitting. A power cut in between can lose the keys since then, even a fall, or on some disks leave
  a file that's refused as damaged. A file that has lost its last keys reads as an earlier moment.
