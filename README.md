# A Chair Steps Out

A game for the terminal. The cafe has closed, and a chair has decided to go and see the sea, with a
cat asleep on its seat. Walk it over curbs, cobbles, a grating and the harbor steps, put one foot in
the surf, and be back under the table before 07:00.

    stet build
    tmp/main

It needs a terminal of at least 80 by 24, and looks best in 256 colors. In 16, the patch is bright green
over footholds and plain green over the rest, and the streets are gray, so the terminal has to be able to
show bright backgrounds. With `NO_COLOR` there's no patch.

| Key | What it does |
|-|-|
| `Q` `W` `A` `S` | Lifts a leg, and then places it. The keys are laid out as the legs are. |
| Arrows | Shift the seat, or aim the lifted foot |
| `E` | Leans on a wall beside the seat, or stops |
| `R` | Hooks a nearby railing, or lets go |
| `Z`, Backspace or Ctrl-H | Takes back a step, but not the time that it took |
| Space | Gets up after a fall |
| `D` | Opens the diary |
| `?`, Esc | Help, stop for now |
| `G` | Gives up the night, in Esc's box or in "Carry on?" |
| `K` | Keeps walking, in the "Opening time" box |

Alt with a letter does nothing. A terminal sends that as Esc and the letter, so if a key arrives within
50 ms of Esc, as it may over a slow link or while the game waits for the disk, neither does anything.

The weight `◆` has to stay on the green patch between the supports. Each leg has a card that says
whether it `holds` or `TIPS`, and where the cat will slide, from `o` to `@`. If it tips, the card
suggests keys to press first, or says that the leg is `pinned` until another has stepped. For a first
step, press Space to close the help, and then → `Q` `Q`.

A lifted foot's safe footholds are marked `○`. If it has none, the message under the map says so, and
`Z` puts it back for free.

A step, a lean or a hook takes a minute, and a fall takes 15. A very good walk takes about 200 of the
night's 480. NOTES.md has the finer rules.

The header says whether you're ahead of or behind the targets at twelve landmarks. The diary lists
them, with the nights won and lost. Once you've won, the targets are your best night's times.

If the shutters go up first, the night is lost, but `K` lets you finish the walk and learn how late you
were. There's no second deadline, and the header says `late`. The diary still counts one loss.

## Saving
Every key is saved before its result is drawn, so you can stop at any time, and the next game offers to
carry on. At the "Opening time" box, press `K` before you stop, or the next game starts a new night.
The night and the diary are in the file `save`, in the folder `chair` under `$XDG_STATE_HOME`, or else
under `~/.local/state`. `--save FOLDER` uses another.

If a save fails, play goes on, and the header says `not saved` until one succeeds. If another game is
using the folder, or its file is unreadable, damaged or impossible, the game says which and exits with
1. Move the file away to start afresh. A folder that can't be locked, as on some network disks, is refused
as unreadable even if it's empty. A power cut during play may lose the latest keys (see NOTES.md).

If something else changes the save during play, as when you put a backup back, the file wins. The game
plays on as `not saved` and never writes over it, until you move it away. It compares the file just before
each write, but can't notice a change in the instant between the two, which may be overwritten or damaged.
So it's safest to quit before you restore a backup. If the save or its folder has simply gone, the next
key saves the night and the diary afresh.

Whenever the game quits unsaved, even by Ctrl-C or a signal that it can catch, it prints `chair: the walk
isn't saved` on standard error. That doesn't change the exit status.

## What's proved
- **Balance.** The chair stands exactly when the combined weight isn't beyond all of its supports in
  any direction. The supports are just the feet that are down, the wall that it leans on and the
  hook. The chair is never left in a pose that doesn't stand.
- **Reach.** No foot, up or down, is ever more than a knight's move from its corner of the seat, more
  than two stairs above another, or across the middle of the seat.
- **Footing.** Every foot that's down has a foothold to itself, which is never the gutter, a gap, a
  slot, flowers or deep water. Neither the seat nor a foot is ever in a wall or a railing. What the
  chair leans on is a wall, and what it hooks is a railing within reach. Nothing beyond the edge of
  town holds it up.
- **The cat.** It stays on the seat. When a leg is lifted or placed it slides one cell toward each
  lower side, as far as the rim, and never uphill. No other move makes it slide.
- **Moves.** A lift, an aim, a step, a shift, a lean or a hook changes only its own part of the pose,
  except that the cat slides as above, and a shift lets go of a wall or railing that it leaves behind.
  A move that the rules allow is accepted, unless it's a shift, a lean or a hook that would tip the chair.
- **The forecast.** Each command makes its own move, and that move does what its forecast says. If a
  lifted foot swings by itself, nothing else moves, and placing it there can't tip the chair. A
  refused move changes nothing but the message. A fallen chair can only get up, and nothing moves at an
  ending.
- **Footholds.** The footholds that are found for a lifted foot are exactly the cells where it can be
  placed with the chair still standing. The game rightly tells whether it has none, only the one under
  it, or one elsewhere. Putting that into words is only tested.
- **Taking back.** Z gives exactly the stance before the last lift that hasn't been taken back, and
  from there some leg can be lifted without a fall. A lifted leg can always be put back during play.
- **The clock.** Placing a foot takes a minute, and so does leaning, hooking or letting go by E or R.
  A fall takes 15, and nothing else moves the clock during a night.
- **Opening time.** The sea only counts as reached once a foot has stood in the surf. The night is won
  exactly when the chair has reached it and is under the table with all four feet down, by 07:00 and
  without K. Otherwise the move that strikes 07:00 ends the night, even if one more shift would have got
  the chair home. That this makes 06:59 the latest win is only tested.
- **Keeping on.** K works only on a night that has just been lost to the clock. It lifts the deadline,
  and changes nothing else: not the chair, the cat, the clock, the steps to take back or a fall.
- **A late walk.** After K, each command leaves the chair and the cat as it would have before 07:00, and
  takes the same time. The walk ends just when the sea has been reached and the chair is under the table
  with all four feet down, and that's never a win.
- **Landmarks.** A move stamps each landmark that it reaches in its turn with the clock after that
  move, and changes no other stamp. Taking back restores the stamps. Which places the landmarks are,
  and telling that the chair is at one, are only tested.
- **The diary.** A night is counted once, as a win or a loss, when it first ends, so nothing in a late
  walk changes the diary. Giving up before then is a loss if any time had passed, and otherwise isn't
  counted. The best is a night that can really be won from the start, and is replaced only by an earlier
  win, or one as early with fewer falls.
- **Carrying on.** What the game sets aside to save gives back exactly its diary, and its unfinished
  night or late walk. A night at the "Opening time" box counts as finished until K is pressed. Whatever
  the file holds, the game only starts from a night that could have been played, so all of the above
  holds for it. Writing the file and reading it back are only tested.

The proofs start at a command, such as "this leg", and stop at the game's state. That a key gives its
command, and that the game passes it on to tonight's chair, are only tested. So is all that the screen
shows, including whether the walk is saved. The proofs hold for any town, so they say nothing about this
one's layout.

## What's only tested
- That each key gives the right command, that no other byte gives one, and that Alt with a letter does
  nothing on any screen.
- That the cards show the forecast: the verdict, the cat's two cells and its arrow. The cards are
  compared with what happens at every move of a whole walk, and on random detours from it.
- That the keys a card suggests make its leg hold, and that no shifts or braces would free a `pinned`
  leg. These are tried on the same walk and detours. That no other way takes fewer minutes, or as many
  and fewer keys, is tried from every stance along a walk.
- That the message offers a lifted foot another `○` just when the arrows can take it to one, and says
  when it has none, or only the one under it. Every leg is tried at every aim, all along a walk.
- That the help is true in 16 colors too: nothing black holds a foot, and the patch is green.
- That each foot shows on the map, on those detours, unless the lifted foot is over it.
- That the walk can be done in time. A search finds a whole walk, and a script plays one in the built
  program.
- That the help's deadline is the real one: a last step that ends at 06:59 wins, and at 07:00 it loses.
- That no leg is pinned while there's no step to take back. Every such stance in this town is tried.
- Which wall or railing a brace takes in a tie, and which foothold a lifted foot swings to, if any.
- That a file reads back as it was written, and that a change to any one bit is refused.
- That what the screen showed as saved outlasts a kill or a failing disk, so that no night is counted
  twice or lost across a restart. These are simulated, and a script kills the built program too.
- That the diary, a night that was quit, and K itself outlast a simulated power cut.
- That a full disk at K can't bring a lost night back to be counted again.
- That a save that something else has put there is left as it is, and that the game's own failed writes
  aren't taken for one. Random mixes of keys, disk faults and changes to the folder are tried.
- That the screen says truly whether the walk is saved after any key, and so does quitting.
- That only one game uses a folder, and that a refused folder is left as it is.
- The pace, its targets, "late" in the header, and when "Carry on?" and K are offered.
- Reading the street plans, the endings, and all other drawing.

Arithmetic and indexes that the compiler doesn't prove safe are checked at run time, and the proofs
are about calls that pass those checks.

## The code
The rules are in src/balance, pose, cat, chair and night, and know nothing of the screen.
src/rulebook.stet says again when each move is allowed and what it does, for the proofs, so a change to
a move goes there too. The town is drawn as text in src/streets.stet. If you change it, src/walks.stet
needs a new walk.

src/game.stet enters each night in the diary, src/save_file.stet has the file's format, and
src/keeper.stet writes it. A night is saved as its commands, and so is the best one. So a change to the
town, to a move or to where a lifted foot swings changes what old files mean, and needs a way to carry
them over.
