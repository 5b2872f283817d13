// chair
//
// A Chair Steps Out, a game that fills the terminal.
import cli
import io
import screen_io { ScreenIo }
import settings
import terminal
import extra/term_ui as ui
import ./game { Game }
import ./keeper { Keeper }
import ./playthrough { Playthrough }
import ./streets
import ./view { State }

// Walk a cafe chair to the sea and back, one leg at a time, with a cat asleep on the seat.
data Options {
  save: cli.File?,  // keep the night and the diary in this folder
}

Options is cli.Cli { save as "--save FOLDER" }

// How long the program has to finish after a signal such as SIGTERM.
const time_to_stop = 5s

// The view's state is copied for each key, and the folder's lock can't be, so the keeper is here.
shared port Saving = KeeperSlot { take_out, put_back }

type KeeperSlot { keeper: Keeper? }

fn KeeperSlot.take_out(edit self) -> Keeper? { @keeper.take() }

fn KeeperSlot.put_back(edit self, take kept: Keeper) { @keeper = kept }

// Returns whether the game is saved.
fn keep(game: Game) -> Bool {
  var borrowed = Saving.take_out() else return false
  is_saved = borrowed.keep(game)
  Saving.put_back(borrowed)
  is_saved
}

// Takes over the terminal, runs the view until it ends, and then puts the terminal back.
fn run_on_screen(edit state: State) -> ui.Ending {
  palette = terminal.palette(:output)
  options = ui.Options { uses_mouse: false, palette }
  (ending, received) = terminal.full_screen(time_to_stop, screen => with ScreenIo = screen.io() {
    ui.run(edit state, options, (edit draft, edit provider) => with ui.View = edit provider {
      // This is outside any handler so that nothing is drawn before it's saved. It writes nothing
      // if the file already holds the game.
      is_saved = keep(draft.game)
      view.show(edit draft, is_saved, palette)
    })
  })

  // If a signal stopped the program, it exits by that signal once main has returned.
  if received is some(signal) { Signals.exit_with_signal(signal) }
  ending
}

// Returns none if there's no home to put it in.
fn save_folder(options: Options) -> Path? {
  options.save?.path()
    else settings.path("XDG_STATE_HOME/chair")
    else settings.path("HOME/.local/state/chair")
}

fn main() -> u8 {
  options = cli.read<Options>("chair") catch e { return cli.report(e) }
  town = streets.seaside_town()
  (opened, game): (Keeper?, Game) = if save_folder(options) is some(folder) {
    Keeper.open(folder, town) catch trouble {
      return io.report(1, "chair: {folder.display()}: {trouble.message}")
    }
  } else {
    (none, Game.new(Playthrough.new(town)))
  }

  var state = State.new(game)
  (ending, is_saved) = with Saving = KeeperSlot { keeper: opened } {
    ended = run_on_screen(edit state) catch e {
      return io.report(1, "chair: can't use the terminal: {e}")
    }

    (ended, Saving.take_out() is some(last) and last.close(state.game))
  }

  if not is_saved { Log.line("chair: the walk isn't saved") }
  match ending {
    :quit => 0
    :interrupted => 130  // as a shell reports Ctrl-C
  }
}
