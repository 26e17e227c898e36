import cli
import exec
import io
import settings
import terminal
import ./catch_log { EnterRule }
import ./contexts { Learning, Vocabulary, Words }
import ./front_end { FrontEnd, Setup }
import ./hauls { Phrases }
import ./pads { Pad, PadKeys }
import ./storage { Storage }
import ./texts { has_letter }

type Phrase = Text where has_letter(it), "needs at least one word"

// Runs a keyboard-driven catch log, and lets the crew answer it with four buttons.
data Options {
  keys: Text = "1,2,3,4",  // the keys that the pad sends, with Back last
  debounce: Duration = 60ms,  // ignore a key this soon after another
  enter: EnterRule = :auto,  // press Enter for a log that reads single keys
  haul_starts: Phrase = "haul # started",  // how the log's line at the start of a haul begins
  haul_ends: Phrase = "haul # ended",  // the same for its end, where # is the haul's number
  subject: Text?,  // more words, as in tub,string, whose number says what a question is about
  ignore: Text?,  // words, as in wind,gps, from which the rest of a line never discards a choice
  learn: Text?,  // words, as in grade,weight, of the questions to learn for each species
  by: Text?,  // words, as in species, of the questions that ask for the species
  state: cli.File?,  // the folder for what is learned, in place of ~/.local/state/gloves
  program: cli.Setting,
  arguments: cli.Rest,
}

Options is cli.Cli {
  enter as "--enter", state as "--state FOLDER", program as "PROGRAM", arguments as "ARGUMENT"
}

fn default_state_folder() -> Path {
  settings.path("XDG_STATE_HOME/gloves")
    else settings.path("HOME/.local/state/gloves")
    else fail settings.invalid("HOME", "it isn't set, so pass --state")
}

// Returns none if the setting is given, and isn't a list of words.
fn parse_word_setting(setting: Text?) -> Words? { Words.parse(setting else return Words()) }

fn run(setup: Setup, state_folder: Path?) -> u8 {
  folder = state_folder else default_state_folder()
  var last_screen = ""
  (exit_code, signal) = terminal.full_screen(10s, window => {
    var front = FrontEnd.start(setup, Storage.open(folder), window.size())
    code = front.run(window)
    last_screen = front.finish()
    code
  })

  // The log's last words may say why it stopped.
  if not last_screen.is_empty() { Console.print(last_screen) }
  if signal is some(received) { Signals.exit_with_signal(received) }
  exit_code
}

fn main() -> u8 {
  options = cli.read<Options>("gloves") catch e { return cli.report(e) }
  keys = PadKeys.parse(options.keys) else return cli.report(
    cli.invalid("gloves", "--keys needs four different keys, as in f1,f2,f3,escape")
  )

  subjects = parse_word_setting(options.subject) else return cli.report(
    cli.invalid("gloves", "--subject needs words of letters, as in tub,string")
  )

  ignored = parse_word_setting(options.ignore)
    else return cli.report(cli.invalid("gloves", "--ignore needs words of letters, as in wind,gps"))

  following = parse_word_setting(options.learn) else return cli.report(
    cli.invalid("gloves", "--learn needs words of letters, as in grade,weight")
  )

  leading = parse_word_setting(options.by)
    else return cli.report(cli.invalid("gloves", "--by needs words of letters, as in species"))

  if (options.learn is none) != (options.by is none) {
    return cli.report(cli.invalid("gloves", "--learn and --by need each other"))
  }

  learning = options.learn.map(_ => Learning { following, leading })
  setup = Setup {
    command: exec.any_program(options.program.setting(), options.arguments.texts()),
    enter: options.enter,
    pad: Pad(keys, options.debounce),
    phrases: Phrases { starts: options.haul_starts, ends: options.haul_ends },
    vocabulary: Vocabulary { subjects, ignored, learning },
  }

  run(setup, options.state?.path()) catch e { io.report(2, "gloves: {e}") }
}
