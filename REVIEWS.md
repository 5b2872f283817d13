# Reviews

## 2027-01-08, at d5fa8da

Two bugs, both where something else changes the save while a game is open. None in the rules, the
screen or K. Each case begins with an empty folder `F`, `--save F`, and Space to close the help. "The
walk" is the one in test/run.stet, and `^ v < >` are the arrows.

### Bugs
1. **"The walk is saved." when it isn't, and quitting then loses it without a word.**
   - Input: copy `F` to `old`. Take the walk, which wins, and press `n>qq`. With the game still open,
     `rm -r F; mv old F`, as a restore or a sync might. Press Esc, and then `y`. Start again, and press
     Space and `d`.
   - Right: the box says "The walk isn't saved." and the header says "not saved". NOTES.md's rule 9 is
     that whatever the screen has shown is kept unless it says so, and the box is where a player checks.
   - Seen: the box says "The walk is saved.", the header says "on pace", and the game exits with 0 and
     no message. The next game has a new night and "Won 0, lost 0". The same happens if `F` is removed
     and a second game starts there. If only `F/save` is removed, the box says the same over an empty
     folder, and a kill then loses the night and the diary.
2. **A backup that's put back during play is ruined, if it's the same size.**
   - Input: take the walk, press `n`, quit, and copy `F/save` to `backup`. Start again, and press Space,
     `q`, Esc and `g`. Now `cp backup F/save`, press `>qq`, and `kill -9` the game. Start again. Any
     two saves with the same best night and no night under way seem to be the same size.
   - Right: "Carry on?" at 23:01 with "Won 1, lost 1", since the screen never said "not saved" (rule 9).
     Or else "not saved", with the backup left whole.
   - Seen: "what's saved there is damaged", and exit 1. The night and the diary are gone, along with
     the restored copy. After SIGTERM or SIGHUP in place of the kill, the save is sound.

### For the owner to decide
- **Stopping at "Opening time" throws away the chance of K.** Press `q` and Space 19 times, and the
  walk's first 712 keys, so the chair is on the terrace. After Esc, a closed terminal or a kill, the
  next game starts a new night. Esc closes most other boxes, but here it quits without asking, and so
  does Alt-K. NOTES.md has this as a rule. Should the next game offer K again?
- **A save that's put in place during play is overwritten at the next move,** with no warning, if its
  size differs. A diary with a win, moved in under a new game, became "Won 0, lost 0". Yet a replaced
  folder is left alone. Which should win, the file or the open game?
- **Alt-G gives up the night at once,** since it's read as Esc and G. After `>qq` it gives a new night
  and "lost 1", and no question is left on the screen to answer. Should giving up be harder to hit?

### Tried, and found right
All of this was in the built program, on a terminal.
- The ticket's seven cases, a tie with the best night, a late walk after a win, and K with only a shift
  left.
- About 33,000 random keys from points all along the walk, early and late, against a separate model of
  NOTES.md's rules. It compared the clock, the pace, the cards' verdicts and cats, `pinned`, and that the
  feet and footholds show in their places. Nearly 500 signals and kills among them each gave back the
  same screen.
- Five signals before and after K, Ctrl-C, Ctrl-Z, a closed terminal, two games at once, and no terminal.
- A folder behind a link, odd `--save` paths and environments, and a save that's a link, a pipe, a folder
  or empty, which is refused. A save cut short is refused or reads as an earlier moment, as NOTES.md says.
  Writes that fail through 07:00 and K are made good later, with one loss.
- Terminals from 1 by 1 to 400 by 120, pasted text, bad bytes, and a late walk of 2,000 steps.

Not tried: power cuts, and folders without permission, since the review ran as root.
