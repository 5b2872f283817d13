// The boxes that cover the map: the help, whether to carry on or quit, the diary and the ending.
import extra/term_ui as ui
import extra/tui { Style }
import ./game { Game }
import ./keyboard { is_letter_pressed, key_help }
import ./landmarks
import ./night { Night, fall_minutes, night_minutes, time_after }

const width = 76

const story = "The cafe has closed, and a chair has decided to go and see the sea. Put a foot in the surf, and be back under the table before {time_after(night_minutes)}."

const rules = "The weight ◆ of chair and cat has to stay on the green patch between the supports. Whenever a leg is lifted or placed, the cat slides toward the lowest side, and a lifted corner sags. Each leg's card says what would happen. Nothing black holds a foot."

const costs = "A step or a brace takes a minute, and a fall {fall_minutes}. Thinking is free."

// Returns true when it's dismissed.
pub fn help() -> Bool {
  var is_done = false
  ui.dialog("help", "A Chair Steps Out", width: :fixed(width), gap: 1, () => {
    for paragraph in [story, key_help, rules, costs] { ui.text(paragraph) }
    prompt("Press Space to play. ? brings this back.")
    if ui.is_pressed(:char(' '))
        or ui.is_pressed(:enter)
        or ui.is_pressed(:escape)
        or ui.is_pressed(:char('?')) {
      is_done = true
    }
  })

  is_done
}

pub type Resolve = carry_on | give_up

// Asks what to do with the night that was saved.
pub fn carry_on(night: Night) -> Resolve? {
  var choice: Resolve? = none
  street = night.town.street_at(night.chair.pose.seat.x).name
  way = if night.has_seen_sea { "home" } else { "to the sea" }
  ui.dialog("carry on", "Carry on?", width: :fixed(60), gap: 1, () => {
    ui.text("{street}, {time_after(night.minutes)}, on the way {way}.")
    prompt("Space carries on. G gives up the night. Esc quits.")
    if ui.is_pressed(:char(' ')) { choice = :carry_on }
    if is_letter_pressed('g') { choice = :give_up }
    if ui.is_pressed(:escape) { ui.quit() }
  })

  choice
}

pub fn confirm_quit(is_saved: Bool) -> Resolve? {
  var choice: Resolve? = none
  ui.dialog("quit", "Stop for now?", width: :fixed(60), gap: 1, () => {
    ui.text(if is_saved { "The walk is saved." } else { "The walk isn't saved." })
    prompt("Y quits. N or Esc carries on. G gives up the night.")
    if is_letter_pressed('y') { ui.quit() }
    if is_letter_pressed('n') or ui.is_pressed(:escape) { choice = :carry_on }
    if is_letter_pressed('g') { choice = :give_up }
  })

  choice
}

// Returns true when it's dismissed.
pub fn diary(game: Game) -> Bool {
  var is_done = false
  ui.dialog("diary", "Diary", gap: 1, () => {
    ui.text("Won {game.diary.won}, lost {game.diary.lost}\n{about_best(game)}")
    ui.column(() => landmark_rows(game))
    prompt("Space, Esc or D closes it.")
    if ui.is_pressed(:char(' ')) or ui.is_pressed(:escape) or is_letter_pressed('d') {
      is_done = true
    }
  })

  is_done
}

fn about_best(game: Game) -> Text {
  best = game.diary.best else return "No best night yet"
  "Best: {time_after(best.night.minutes)}, {best.night.falls.with_noun("fall", "falls")}"
}

fn landmark_rows(game: Game) {
  night = game.playthrough.night
  ui.label(diary_row("", "Target", "Tonight"), style: Style { dim: true })
  for passed, target in game.diary.targets() {
    landmark = landmarks.after(night.town, passed) else panic("a target has no landmark")
    stamp = night.stamps.get(passed).map(minutes => time_after(minutes)) else ""
    ui.label(diary_row(landmark.title(night.town), time_after(target), stamp))
  }
}

fn diary_row(name: Str, target: Str, stamp: Str) -> Text {
  "{name.pad_end(20)}{target.pad_end(9)}{stamp}"
}

pub type AfterEnding = another_night | diary | keep_walking

pub fn ending(game: Game) -> AfterEnding? {
  var choice: AfterEnding? = none
  night = game.playthrough.night
  title = match night.phase() {
    :home => "Home"
    :home_late => "Home late"
    :opening_time => "Opening time"
    :outward | :homeward => panic("the night isn't over")
  }

  ui.dialog("ending", title, width: :fixed(60), gap: 1, () => {
    ui.text(epilogue(night))
    if game.is_new_best { ui.text("That's your best night yet.") }
    if night.phase() is :opening_time {
      prompt("K keeps walking.")
      if is_letter_pressed('k') { choice = :keep_walking }
    }

    prompt("N starts another night. Esc quits. D opens the diary.")
    if is_letter_pressed('n') { choice = :another_night }
    if is_letter_pressed('d') { choice = :diary }
    if ui.is_pressed(:escape) { ui.quit() }
  })

  choice
}

fn epilogue(night: Night) -> Text {
  cat = if night.falls == 0 {
    "The cat never woke."
  } else {
    "The cat was woken {night.falls.with_noun("time", "times")}."
  }

  if night.phase() is :home {
    spare = (night_minutes - night.minutes).with_noun("minute", "minutes")
    "Back under the table at {time_after(night.minutes)}, with {spare} to spare. The waiter will wonder about the sand. {cat}"
  } else if night.phase() is :home_late {
    overdue = (night.minutes - night_minutes).with_noun("minute", "minutes")
    "Back under the table at {time_after(night.minutes)}, {overdue} after opening. The waiter has noticed. {cat}"
  } else if night.has_seen_sea {
    "The shutters go up, and the cafe is one chair short. Still, it has seen the sea. {cat}"
  } else {
    "The shutters go up, and the chair still hasn't seen the sea. It will be there tomorrow night. {cat}"
  }
}

fn prompt(text: Str) { ui.label(text, style: Style { bold: true }) }
