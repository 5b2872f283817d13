# Reviews

## 2027-01-08, at d5fa8da

Two bugs, both where something else changes the save while a game is open. None in the rules, the
screen or K. Each case begins with an empty folder `F`, `--save F`, and Space to close the help. "The
walk" is the one in test/run.stet, and `^ v < >` are the arrows.

### Bugs
1. **"The walk is saved." when it isn't, and quitting then loses it without a word.**
   - Input: copy `F` to `old`. Take the walk, which wins, and press `n>qq`. With the game still open,
     `rm -r F; mv old F`, as a restore or a sync might. Press Esc, and then `y`. Start again, and press
     Space and `d`.
   - Right: the box says "The walk isn't saved." and the header says "not saved". NOTES.md's rule 9 is
     that whatever the screen has shown is kept unless it says so, and the box is where a player checks.
   - Seen: the box says "The walk is saved.", the header says "on pace", and the game exits with 0 and
     no message. The next game has a new night and "Won 0, lost 0". The same happens if `F` is removed
     and a second game starts there. If only `F/save` is removed, the box says the same over an empty
     folder, and a kill then loses the night and the diary.
2. **A backup that's put back during play is ruined, if it's the same size.**
   - Input: take the walk, press `n`, quit, and copy `F/save` to `backup`. Start again, and press Space,
     `q`, Esc and `g`. Now `cp backup F/save`, press `>qq`, and `kill -9` the game. Start again. Any
     two saves with the same best night and no night under way seem to be the same size.
   - Right: "Carry on?" at 23:01 with "Won 1, lost 1", since the screen never said "not saved" (rule 9).
     Or else "not saved", with the backup left whole.
   - Seen: "what's saved there is damaged", and exit 1. The night and the diary are gone, along with
     the restored copy. After SIGTERM or SIGHUP in place of the kill, the save is sound.

### For the owner to decide
- **Stopping at "Opening time" throws away the chance of K.** Press `q` and Space 19 times, and the
  walk's first 712 keys, so the chair is on the terrace. After Esc, a closed terminal or a kill, the
  next game starts a new night. Esc closes most other boxes, but here it quits without asking, and so
  does Alt-K. NOTES.md has this as a rule. Should the next game offer K again?
- **A save that's put in place during play is overwritten at the next move,** with no warning, if its
  size differs. A diary with a win, moved in under a new game, became "Won 0, lost 0". Yet a replaced
  folder is left alone. Which should win, the file or the open game?
- **Alt-G gives up the night at once,** since it's read as Esc and G. After `>qq` it gives a new night
  and "lost 1", and no question is left on the screen to answer. Should giving up be harder to hit?

### Tried, and found right
All of this was in the built program, on a terminal.
- The ticket's seven cases, a tie with the best night, a late walk after a win, and K with only a shift
  left.
- About 33,000 random keys from points all along the walk, early and late, against a separate model of
  NOTES.md's rules. It compared the clock, the pace, the cards' verdicts and cats, `pinned`, and that the
  feet and footholds show in their places. Nearly 500 signals and kills among them each gave back the
  same screen.
- Five signals before and after K, Ctrl-C, Ctrl-Z, a closed terminal, two games at once, and no terminal.
- A folder behind a link, odd `--save` paths and environments, and a save that's a link, a pipe, a folder
  or empty, which is refused. A save cut short is refused or reads as an earlier moment, as NOTES.md says.
  Writes that fail through 07:00 and K are made good later, with one loss.
- Terminals from 1 by 1 to 400 by 120, pasted text, bad bytes, and a late walk of 2,000 steps.

Not tried: power cuts, and folders without permission, since the review ran as root.

## 2027-01-08, at 015b2d5

A second look at the same code, where the review above didn't look. No new bug. The code hasn't
changed, so its two bugs are still open. Cases begin as they do there.

### For the owner to decide
- **In 16 colors, the help is wrong about the map.** Run with `TERM=xterm`, `screen` or `linux`, and
  take the walk's first 60 keys. The help says "Nothing black holds a foot", but the road is as black
  as the gutter, and so are the low cobbles further on. The "green patch" is cyan over footholds, like
  the surf, and green only over what holds no foot. With `NO_COLOR=1` there's no patch at all. The cards
  still give their verdicts, and README.md only says that it "looks best in 256 colors". Should it need
  them, or work without?
- **A card can suggest a minute's brace where free shifts would do.** After the walk's first 24 keys,
  Q's card says `try E`. That makes the leg hold, at 23:06. So does `v>`, at 23:05. It happens with R on
  the Harbor Steps too, after 302 keys. A player who follows the cards loses minutes that count toward
  the best night. Should a card prefer the fewest keys, as now, or the least time?
- **The game never says why it can't save.** After a win, start with `--save F/save`, naming the file in
  place of its folder. It plays with "Won 0, lost 0" and "not saved". A read-only save or folder, or a
  link to a missing folder, also gives just "not saved". Nothing that was saved is harmed, but the player
  isn't told what to mend. Should quitting print the reason?
- **Where a folder can't be locked, the game won't start.** With `flock` made to fail with ENOLCK, as it
  may on a network disk, an empty folder gives "what's saved there is unreadable" and exit 1. There's no
  file to move away. Should it play on as "not saved"? No real network disk was tried.

### Tried, and found right
All but the last of these were in the built program, on a terminal.
- Permissions, with root's capabilities dropped: ten pairs of modes for the folder and the file, a shut
  or read-only parent, modes changed during play, and four umasks. Each saved, said "not saved", or was
  refused and left as it was.
- About 200 runs through 07:00 and K, with an error or a kill put into one of the save's system calls.
  None lost the diary, counted a night twice, left a stray file, or lost keys that had shown as saved.
- Saves from the build before K, after a kill or Ctrl-C, give the same screen and diary. That build
  refuses a late walk's save as damaged, and leaves it whole.
- Seven nights in one diary, with kills between: faster, slower, tied with more and fewer falls, and
  late. The best, the targets and the pace were right each time.
- Six games started at once, 15 times, of which just one ever ran. One folder inside another, a save
  with two hard links, a link at each level of the usual path, and a link changed during play.
- About 22,000 keys of wandering from the walk. `◆` was on the green just when the chair stood, and all
  571 suggestions that were followed made their leg hold.
- Nearly 50 other keys and terminal replies, such as function keys, the keypad and mouse reports. None
  made a move by mistake. Keys do nothing while the terminal is too small, in play or in a box.
- Nights of 100,000 keys, early and late. They start in about 2 s, and take under 10 ms a key and 45 MB.
- From the street plans: wherever the seat is, no wall or railing cuts the arrows off from a foothold
  that's within a leg's reach.

Not tried: real power cuts.
