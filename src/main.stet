// The command line. This is the only module that reads a file or prints.
import cli
import io
import system
import ./compare_report
import ./listen_report
import ./pace { Pace }
import ./pace_report
import ./rays { RayCount, Settings }
import ./room { Room }
import ./room_file
import ./room_report
import ./row_moves { Carry }

// Follows rays of sound around a sanctuary, to show how clearly a reader is heard.
type Command =
  | check(room: cli.File)            // make sure that the room is closed, and draw its plan
  | listen(room: cli.File, Tracing)  // report the echo and the clarity at each seat
  // estimate the overlap at so many syllables a minute
  | pace(room: cli.File, paces: List<Pace>, Tracing)
  // compare curtain and seating choices; --carry limits rows
  | compare(room: cli.File, Tracing, Moving)
  | materials  // list the materials that a room can be made of

data Tracing {
  rays: RayCount = 100_000,  // how many rays to send
  seed: u64 = 1,             // another seed sends other rays
  limit: Limit = 10s,        // how long a ray may fly before it times out
}

data Moving {
  carry: Carry?,  // the most rows to move, starting from the farthest
}

type Limit = Duration where 1ms <= it <= 60s, "has to be from 1ms to 60s"

Command is cli.Cli

fn Tracing.settings(self) -> Settings {
  Settings { rays: @rays, seed: @seed, limit_micros: @limit.micros() }
}

type Failure = refused(Text) | unreadable(Text)

fn load(file: cli.File) -> Room {
  text = io.read_text(file.path()) catch e { fail Failure.unreadable("{e}") }
  room_file.parse(text) catch mistake {
    place = if mistake.line is some(line) { "line {line}: " } else { "" }
    fail Failure.refused(place + mistake.message)
  }
}

fn run(command: Command) -> Text {
  match command {
    :check(file) => room_report.describe(load(file))
    :listen(file, tracing) => listen_report.write(load(file), tracing.settings())
    :pace(file, paces, tracing) => {
      chosen = if paces.is_empty() { pace_report.usual_paces } else { paces }
      pace_report.write(load(file), tracing.settings(), chosen)
    }
    :compare(file, tracing, moving) =>
      compare_report.write(load(file), tracing.settings(), moving.carry)
    :materials => room_report.list_materials()
  }
}

fn complain(exit_code: u8, message: Str) -> u8 {
  io.report(exit_code, "sanctuary: {system.unquoted_line(message)}")
}

fn main() -> u8 {
  command = cli.read<Command>("sanctuary") catch e { return cli.report(e) }
  output = run(command) catch failure {
    return match failure {
      :refused(message) => complain(1, message)
      :unreadable(message) => complain(2, message)
    }
  }

  io.with_stdout(add => add(output)) catch e { return complain(3, "the output is incomplete: {e}") }

  0
}
