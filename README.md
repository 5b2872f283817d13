# A Chair Steps Out

A game for the terminal. The cafe has closed, and a chair has decided to go and see the sea, with a
cat asleep on its seat. Walk it over curbs, cobbles, a grating and the harbor steps, put one foot in
the surf, and be back under the table by 07:00.

    stet build
    tmp/main

It needs a terminal of at least 80 by 24, and looks best in 256 colors.

| Key | What it does |
|-|-|
| `Q` `W` `A` `S` | Lifts a leg, and then places it. The keys are laid out as the legs are. |
| Arrows | Shift the seat, or aim the lifted foot |
| `E` | Leans on a wall beside the seat, or stops |
| `R` | Hooks a nearby railing, or lets go |
| `Z` or Backspace | Takes back a step, but not the time that it took |
| Space | Gets up after a fall |
| `?`, Esc | Help, quit |

The weight `◆` has to stay on the green patch between the supports. Each leg has a card that says
whether it `holds` or `TIPS`, and where the cat will slide, from `o` to `@`. If it tips, the card
suggests keys to press first, or says that the leg is `pinned` until another has stepped. For a first
step, press Space to close the help, and then → `Q` `Q`.

A step, a lean or a hook takes a minute, and a fall takes 15. A very good walk takes about 200 of the
night's 480. NOTES.md has the finer rules.

## What's proved
- **Balance.** The chair stands exactly when the combined weight isn't beyond all of its supports in
  any direction. The supports are just the feet that are down, the wall that it leans on and the
  hook. The chair is never left in a pose that doesn't stand.
- **Reach.** No foot, up or down, is ever more than a knight's move from its corner of the seat, or
  more than two stairs above another.
- **Footing.** Every foot that's down has a foothold to itself. What the chair leans on is a wall,
  and what it hooks is a railing within reach.
- **The cat.** It stays on the seat. When a leg is lifted or placed it slides one cell toward each
  lower side, as far as the rim, and never uphill. No other move makes it slide.
- **The forecast.** A move does what its forecast says, and one that's refused changes nothing.
- **Opening time.** The sea only counts as reached once a foot has stood in the surf. The night is won
  exactly when it has been reached, and the seat is under the table with all four feet down, by 07:00.
  The clock never goes back during a night.

## What's only tested
- That the cards show the forecast, and that each key makes the move on its card. This is compared at
  every move of a whole walk, and on random detours from it.
- That steps, shifts and braces are accepted when they should be, and so that the walk can be done in
  time. A search finds a whole walk, and a script plays one in the built program.
- That taking back steps always leads to a stance that can move, that the seat stays out of walls, and
  what each move costs.
- Reading the street plans, the cards' suggestions, where a lifted foot first aims, and all drawing.

Arithmetic and indexes that the compiler doesn't prove safe are checked at run time, and the proofs
are about calls that pass those checks.

## The code
The rules are in src/balance, pose, cat, chair and night, and know nothing of the screen. The town is
drawn as text in src/streets.stet. If you change it, test/run.stet needs a new walk.
