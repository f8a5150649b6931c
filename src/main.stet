// The command line. This is the only module that reads files or prints.
import cli
import io
import system
import ./compiler
import ./dialogue { Message }
import ./json_output
import ./player_name { PlayerName }
import ./preview
import ./script
import ./skipping
import ./text_box { Setup, TextBox }
import ./timeline { Page }

// Turns game dialogue into timed text boxes.
type Command =
  | compile(Source)           // print every message's pages and cues as JSON
  | preview(Source, Preview)  // draw each page, with its timing
  | skip(Source, Skip)        // list the effects that are still owed when the player skips

data Source {
  script: cli.File,
  box: cli.File,  // the JSON file that gives the box's size and the letters' widths
  name: Text?,    // spell out this player name, instead of leaving it to the game
}

data Preview {
  message: Text?,  // show only the message with this ID
}

data Skip {
  message: Text,       // the message's ID
  page: Ordinal = 1,   // counted from 1
  frame: FrameNumber,  // the page's first frame that doesn't play, counted from 0
  all: Bool,           // leave the whole message, instead of finishing the page
  pick: Ordinal?,      // then pick this option, counted from 1
}

type Ordinal = Int where it >= 1, "has to be 1 or more"
type FrameNumber = Int where it >= 0, "can't be negative"

Command is cli.Cli

Source is cli.Cli {
  script as "SCRIPT", box as "-b --box FILE", name as "-n --name NAME"
}

Preview is cli.Cli { message as "-m --message ID" }

Skip is cli.Cli {
  message as "-m --message ID", page as "-p --page N", frame as "-f --frame N", pick as "--pick N"
}

table Exit    | code: u8 {
  bad_file    | 1
  bad_request | 2
  lost_output | 3
}

data Failure { exit: Exit, message: Text }

fn bad_request(reason: Str) -> Failure {
  Failure { exit: :bad_request, message: "dialogue: {reason}" }
}

fn main() -> u8 {
  command = cli.read<Command>("dialogue") catch e { return cli.report(e) }
  run(command) catch failure {
    io.print_error(failure.message)
    return failure.exit.code
  }

  0
}

fn run(command: Command) {
  match command {
    :compile(source) => print_json(load(source))
    :preview(source, options) => print_preview(load(source), options)
    :skip(source, skip) => print_skip(load(source), skip)
  } catch io.Error(e) {
    fail Failure { exit: :lost_output, message: "dialogue: the output is incomplete: {e}" }
  }
}

type Project { box: TextBox, name: PlayerName, messages: List<Message> }
  claim @name.fits(@box)

fn Project.find(self, id: Str) -> read Message {
  @messages.first_where(each => each.id == id)
    else fail bad_request("there's no message called {id}")
}

fn Project.pages(self, message: Message) -> List<Page> {
  compiler.compile(message.words, message.options, @box, @name)
}

fn Project.preview(self, message: Message) -> Text {
  preview.message(message.id, message.goto, @pages(message), @box)
}

// Finds every mistake before anything is printed.
fn load(source: Source) -> Project {
  setup = text_box.parse(read(source.box)) catch text_box.BadBox(e) {
    fail Failure { exit: :bad_file, message: "{source.box.text()}: {e.message}" }
  }

  messages = script.parse(read(source.script), setup) catch script.BadScript(e) {
    lines = e.problems.map(problem => {
      "{source.script.text()}:{problem.place.line}:{problem.place.column}: {problem.message}"
    })

    fail Failure { exit: :bad_file, message: lines.join("\n") }
  }

  Project { box: setup.box, name: choose_name(source.name, setup), messages }
}

fn choose_name(given: Text?, setup: Setup) -> PlayerName {
  proved require setup.has_room_for_names()
  claim if succeeds { result.fits(setup.box) }

  argument = given else return PlayerName.unknown()
  text = system.raw_name_bytes(argument).into_text() else fail bad_request("--name isn't UTF-8")
  rules = setup.name_rules else fail bad_request(`--name needs a "name" in the box file`)
  PlayerName.parse(text, rules, setup.box) catch e { fail bad_request(e.message) }
}

fn read(file: cli.File) -> Text {
  io.read_text(file.path()) catch e { fail bad_request("{e}") }
}

fn print_json(project: Project) {
  io.with_stdout(add => {
    add(json_output.opening(project.box))
    for at, message in project.messages {
      if at > 0 { add(",") }
      add(json_output.message(message.id, message.goto, project.pages(message)))
    }

    add(json_output.closing)
  })
}

fn print_preview(project: Project, options: Preview) {
  io.with_stdout(add => {
    if options.message is some(id) { return add(project.preview(project.find(id))) }

    for at, message in project.messages {
      if at > 0 { add("\n") }
      add(project.preview(message))
    }
  })
}

fn print_skip(project: Project, skip: Skip) {
  message = project.find(skip.message)
  pages = project.pages(message)
  request = skipping.Request {
    page: skip.page,
    frame: skip.frame,
    leaves: skip.all,
    pick: skip.pick,
  }

  lines = skipping.answer(request, pages, message.goto) catch e {
    fail bad_request(match e {
      :no_such_page => "{message.id} has only {pages.size.with_noun("page", "pages")}"
      :no_such_option(number) => "this skip reaches no option {number}"
    })
  }

  io.with_stdout(add => for line in lines { add("{line}\n") })
}
