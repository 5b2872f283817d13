# Notes

## Open questions about the spec
None.

## Rules that must always hold
1. **Balance.** The chair stands exactly when the weight of chair and cat together is within its
   supports. A weight exactly on their edge is within them. Nothing is rounded.
2. **Reach.** No leg ever stretches beyond its reach.
3. **Footing.** A foot only stands on a foothold, and the chair only leans on a wall or hooks a
   railing that is really there.
4. **The cat.** It slides toward the lowest side, never uphill, and never off the seat.
5. **No surprises.** Before I lift a leg, the screen shows whether the chair will tip and where the
   cat will slide, and that is what happens.
6. **Opening time.** I win only by reaching the sea and getting back under the table before 07:00.
7. **A fair night.** The walk can be done in time, and I can always back out of a bad stance.
8. **No false offers.** While a leg is up, the message offers another `○` only if there is one, and
   says that the foot has nowhere safe to stand only if that's so.
9. **Carrying on.** Unless the screen says that the walk isn't saved, the folder held it as of my last
   key, whether or not that moved the chair. However the game was stopped, the same keys give the same
   night, so quitting never undoes a fall. That means quitting, signals and kills, and not a power cut.
10. **The diary.** Each night is counted at most once, and each that ends is counted. The best is a
    night that I really won, and never gets worse.
11. **The folder.** Nothing in it can put the chair in a stance that the rules forbid. If it's in
    use, unreadable, damaged or holds an impossible night, what's saved is left untouched.
12. **Keeping on.** K doesn't move the chair, the cat or the clock.
13. **A late walk.** After K, every move has the same result, and takes the same time, as it would have
    before 07:00.
14. **The file wins.** The game never writes over a save that something else has put there, not even on
    quitting. README.md gives the one limit.

## Other rules
- Each leg has its own key, which lifts it and then places it. The arrows shift the seat, or aim the
  lifted foot.
- The clock counts moves, and thinking is free.
- The seat is three cells square, and the cat lies on one of them. It weighs as much as the chair, so
  their weight is halfway between the cat and the middle of the seat.
- A foot can't cross the middle of the seat, in either direction.
- The gutter, gaps, slots, flowers and deep water hold no foot, but the seat and a lifted foot can be
  over them. Neither can be in a wall or a railing.
- Where the map ends without a wall, as on the beach, the edge of town stops the seat and the feet. It
  can't be leaned on.
- A curb or a stair is 2 high, a high cobble is 1, and a lifted leg's corner sags by 1. So on level
  ground the cat slides toward the lifted leg, and stays there when it's placed.
- Only one leg is up at a time. While it is, the seat can't shift, and a brace can't change.
- Only lifting or placing a leg can tip the chair. A shift or a release that would tip it is refused.
- After a fall, the chair is as it was before that move. It ignores moves until Space is pressed.
- A lifted foot swings by itself to the foothold that pins the fewest legs, and of those the furthest
  east, or west once the sea is reached. If there's none, it stays where it was lifted.
- A card's `holds` is only about the lift. Placing the foot slides the cat again, so it may then have
  nowhere safe to stand. Placing a foot whose card says `TIPS` is a fall, even then.
- While a leg is up and there's nothing else to report, the message warns that the foot has nowhere
  safe to stand, or says that it's over its only safe foothold, or else offers another `○`.
- On the map, a lifted foot hides a foot that it's over, and the weight `◆` may hide a letter or a `○`.
- A card suggests the way that takes the fewest minutes, and of those the fewest keys.
- A card has room for four suggested keys. If more are needed, it shows three and `…`, and shows the
  rest as those are pressed.
- A lean needs wall along one whole side of the seat, and slides along that wall with it. A hook takes
  the nearest cell of a railing, up to three cells from the middle of the seat and one along, and
  stays on that cell. Either ends when the seat shifts out of its reach. There's one brace at a time.
- In a corner, a lean takes the first of north, south, west and east. Of two cells of railing that are
  as near, a hook takes the one further north, and then further west. The other isn't tried. To get
  the other wall, lean on it before shifting into the corner.
- Letting go of a brace by its key takes a minute too. Shifting, lifting and aiming take none.
- Taking back the step that reached the sea means that the sea has to be reached again.
- The night ends on the move that strikes 07:00, even if only a shift remains. So the latest win is at
  06:59. K and that shift then give "Home late", at 07:00 and "0 minutes after opening".
- K only works in the "Opening time" box. Play goes on from just where the chair was, fallen or not,
  with no second deadline, until it has reached the sea and is back under the table.
- A night that K goes on with was lost at 07:00, and stays one loss. Getting home late isn't a win or a
  best, and giving up isn't another loss. Its landmarks are still stamped, including the table.
- The chair is under the table when the middle of its seat is.
- In a terminal smaller than 80 by 24, no move can be made, since the cards wouldn't fit.
- The twelve landmarks are the five streets that the middle of the seat enters going out, the sea, the
  five coming home, and the table. Each is stamped with the clock after the move that first reaches it
  in its turn. Z restores the stamps as they were before that lift.
- The targets are the best night's stamps. Before a win they're 23:20, 23:45, 00:20, 01:10, 01:45,
  01:55, 02:25, 03:25, 04:00, 05:05, 05:35 and 06:00.
- Lateness is the greater of the last stamp minus its target (0 with no stamp), and the clock minus the
  next landmark's target. The header shows it until the night ends. After K it says "late" in its
  place, until the chair is home.
- A night is entered in the diary the moment it ends. Giving up is a loss if any time had passed, and
  otherwise isn't counted. The best is the earliest win, then the one with fewer falls, then the older.
- The game starts with "Carry on?" if an unfinished night differs from a new one, even by a shift of
  the seat, and otherwise with the help. The night that G starts doesn't show the help.
- A late walk is saved from K on, and is carried on like any unfinished night. If the game stops at the
  "Opening time" box, the next one starts a new night.
- A save that failed is tried again at each key, and on quitting. "not saved" takes the place of the
  pace or of "late", and shows at the ending too. A terminal that's too small for the header says
  "The walk isn't saved." A folder that can't be written counts as "not saved" even before a move.
- The game waits for the disk at the start, when a night or a late walk ends or is given up, at K, and
  on quitting. A power cut in between can lose the keys since then, even a fall, or on some disks leave
  a file that's refused as damaged. A file that has lost its last keys reads as an earlier moment.
- A folder behind one that can't be entered counts as one that can't be made, and so does having no
  `--save`, `$XDG_STATE_HOME` or `$HOME`.
- If the folder couldn't be made, or is removed or replaced during play, the game saves there once it can,
  unless another game is using it or something else's save is there.
- A save is something else's if its bytes differ from what this game last read or wrote there. So an
  exact copy counts as the game's own, and so does what's left by a write of its own that failed.
