# A Chair Steps Out

This is a game of balance for the terminal. The cafe has closed, and a chair has decided to go and see
the sea, with a cat asleep on its seat. You walk it one leg at a time over curbs, cobbles, a grating and
the harbor steps. To win, put one foot in the surf, and be back under the table before 07:00.

Build it with Stet, and run it in a terminal of at least 80 columns by 24 rows:

    stet build
    tmp/main

## A first step
A new game opens with the help. Press these four keys, one at a time.

1. Space closes the help. The clock says `23:00`, and each leg has a card beside the map. All four cards
   say `TIPS`, because lifting any leg now would tip the chair over.
2. → shifts the seat to the east, away from leg Q. That leg's card now says `holds`.
3. `Q` lifts the leg, and the message under the map says, "The foot is over paving. The arrows aim it at
   another ○, Q places it, and Z puts it back."
4. `Q` places the foot. The clock says `23:01`, and the chair is one step nearer to the sea.

## How to play
| Key | What it does |
|-|-|
| `Q` `W` `A` `S` | Lifts a leg, and then places it. The keys are laid out as the legs are. |
| Arrows | Shift the seat, or aim the lifted foot. |
| `E` | Leans on a wall beside the seat, or stops leaning. |
| `R` | Hooks a nearby railing, or lets go. |
| `Z`, Backspace or Ctrl-H | Takes back a step, but not the time that it took. |
| Space | Gets up after a fall. |
| `D` | Opens the diary. |
| `?` | Opens the help. |
| Esc | Asks whether to stop for now. |
| `G` | Gives up the night, in Esc's box or in "Carry on?". |
| `K` | Keeps walking, in the "Opening time" box. |

The weight `◆` has to stay on the green patch between the supports. A leg's card says whether the chair
`holds` or `TIPS` if you press that key, and where the cat will slide, from `o` to `@`. If a lift would
tip it, the card suggests keys to press first, or says that the leg is `pinned` until another has stepped.
A lifted foot's safe footholds are marked `○`. If it has none, the message says so, and `Z` puts it back.

A step, a lean or a hook takes a minute, and a fall takes 15. Shifting, lifting, aiming and thinking are
free. A very good walk takes about 200 of the night's 480 minutes.

The header says whether you're ahead of or behind the targets at twelve landmarks. The diary lists
them, with the nights won and lost. Once you've won, the targets are your best night's times.

If 07:00 comes first, the night is lost, but `K` lets you finish the walk and learn how late you were.
This late walk has no deadline, and the diary still counts one loss. NOTES.md has the finer rules.

## Saving
Every key is saved before its result is drawn, so you can stop at any time, and the next game offers to
carry on. At the "Opening time" box, press `K` before you stop, or the next game starts a new night.
The night and the diary are in the file `save`, in the folder `chair` under `$XDG_STATE_HOME`, or else
under `~/.local/state`. To use another folder, run `tmp/main --save FOLDER`.

If a save fails, play goes on, and the header says `not saved` until one succeeds. Whenever the game quits
unsaved, even by Ctrl-C or a signal that it can catch, it prints `chair: the walk isn't saved` on standard
error. That doesn't change the exit status.

If another game is using the folder, or its file is unreadable, damaged or impossible, the game says which
and exits with 1. Move the file away to start afresh.

If something else changes the save during play, as when you put a backup back, the game leaves that file
alone, and plays on as `not saved` until you move it away. If the save or its folder has simply gone, the
next key saves the night and the diary afresh.

## What's proved
The compiler proves these rules for any town and any commands.

- The chair stands exactly when the combined weight is within its supports, which are the feet that are
  down and any wall or railing that it really holds. It's never left in a pose that doesn't stand.
- No leg stretches beyond its reach, every foot that's down has a foothold to itself, and neither the seat
  nor a foot is ever in a wall, in a railing or out of town.
- The cat stays on the seat. It slides toward each lower side when a leg is lifted or placed, and only then.
- Each move does what its forecast says, and changes nothing else. A move that the rules allow is refused
  only if it's a shift, a lean or a hook that would tip the chair.
- The footholds that are found for a lifted foot are exactly the safe ones, and it only swings by itself
  to one of those.
- Taking back a step restores the stance before that lift, from which some leg can be lifted safely.
- Moves take the times given above. A night is won only by reaching the sea and getting back under the
  table with all four feet down, by 07:00 and without K. Otherwise the move that strikes 07:00 ends it.
- K only lifts the deadline of a night that has just been lost, and each move then goes as it would have
  before 07:00.
- Each landmark is stamped with the clock after the move that reaches it in its turn.
- The diary counts a night once, when it first ends or is given up after some time has passed. Its best is
  a night that can really be won, and never gets worse.
- What the game sets aside to save gives back its diary and any unfinished night. Whatever the file holds,
  the game only starts from a night that could have been played.

The proofs start at a command, such as "this leg", and stop at the game's state. Arithmetic and indexes
that the compiler doesn't prove safe are checked at run time, and the proofs are about calls that pass
those checks.

## What's only tested
- Each key gives the right command, and the game passes that on to the chair.
- The screen tells the truth, in the cards and their suggestions, the map, the messages, the pace and the
  boxes. The cards are compared with what happens along a whole walk, and on random detours from it.
- This town's plans are read rightly, its landmarks are recognized in the right places, no leg is pinned
  before the first step, and the walk can be done in time. The latest win is at 06:59.
- A brace takes the right wall or railing in a tie, and a lifted foot swings to the right foothold.
- The file reads back as it was written, and a change to any one bit is refused.
- What the screen showed as saved outlasts a kill or a failing disk, and no night is counted twice across
  a restart. The diary, a night that was quit and K also outlast a power cut. These faults are simulated,
  and a script kills the built program too.
- Only one game uses a folder, a save that isn't the game's own is left alone, and the game says truly
  whether the walk is saved.

## Limits
- The game looks best in 256 colors. In 16, the patch is bright green over footholds and plain green over
  the rest, and the streets are gray, so the terminal has to be able to show bright backgrounds. With
  `NO_COLOR` there's no patch.
- Alt with a letter does nothing. A terminal sends that as Esc and the letter, so if a key arrives within
  50 ms of Esc, as it may over a slow link or while the game waits for the disk, neither does anything.
- The game compares the save just before each write, but can't notice a change in the instant between the
  two, which may be overwritten or damaged. So it's safest to quit before you restore a backup.
- A folder that can't be locked, as on some network disks, is refused as unreadable even if it's empty.
- A power cut during play may lose the latest keys, as NOTES.md explains.

## Changing the game
AGENTS.md says where everything is. To check a change, run `stet prove --thorough`, and then
`stet test --thorough --scripts`.

A night is saved as its commands, and so is the best one. So a change to the town, to a move or to where a
lifted foot swings changes what old files mean, and needs a way to carry them over.
