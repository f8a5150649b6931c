// The command line. This is the only module that reads files or prints.
import cli
import io
import ./compiler
import ./dialogue { Message }
import ./json_output
import ./script
import ./text_box { Setup }

// Turns game dialogue into timed text boxes.
type Command =
  | compile(Source)  // print every message's pages and cues as JSON

data Source {
  script: cli.File,
  box: cli.File,  // the JSON file that gives the box's size and the letters' widths
}

Command is cli.Cli
Source is cli.Cli { script as "SCRIPT", box as "-b --box FILE" }

table Exit    | code: u8 {
  bad_file    | 1
  bad_request | 2
  lost_output | 3
}

data Failure { exit: Exit, message: Text }

fn main() -> u8 {
  command = cli.read<Command>("dialogue") catch e { return cli.report(e) }
  run(command) catch failure {
    io.print_error(failure.message)
    return failure.exit.code
  }

  0
}

fn run(command: Command) {
  match command {
    :compile(source) => print_json(load(source))
  } catch io.Error(e) {
    fail Failure { exit: :lost_output, message: "dialogue: the output is incomplete: {e}" }
  }
}

data Project { setup: Setup, messages: List<Message> }

// Finds every mistake before anything is printed.
fn load(source: Source) -> Project {
  setup = text_box.parse(read(source.box)) catch text_box.BadBox(e) {
    fail Failure { exit: :bad_file, message: "{source.box.text()}: {e.message}" }
  }

  messages = script.parse(read(source.script), setup) catch script.BadScript(e) {
    lines = e.problems.map(problem => {
      "{source.script.text()}:{problem.place.line}:{problem.place.column}: {problem.message}"
    })

    fail Failure { exit: :bad_file, message: lines.join("\n") }
  }

  Project { setup, messages }
}

fn read(file: cli.File) -> Text {
  io.read_text(file.path()) catch e {
    fail Failure { exit: :bad_request, message: "dialogue: {e}" }
  }
}

fn print_json(project: Project) {
  io.with_stdout(add => {
    add(json_output.opening(project.setup.box))
    for at, message in project.messages {
      if at > 0 { add(",") }
      add(json_output.message(message.id, compiler.compile(message.words, project.setup.box)))
    }

    add(json_output.closing)
  })
}
