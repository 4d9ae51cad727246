// sides --folder FOLDER --formatter PROGRAM [options] < events
//
// Turns a serial's rewrites into personal packets of changed scenes.
import cli
import io
import sockets
import ./folder { Folder }
import ./helpers { Formatter }
import ./planner { Policy }
import ./worker

// Reads drafts, shooting times, what's been shot, people, confirmations and lost pages as lines of
// JSON, and prints a line for each packet that's ready to be passed on.
data Options {
  folder: cli.File,              // where to keep the packets, the state and outdated.txt
  formatter: cli.Setting,        // a program that reads marked text and prints the packet
  extension: Extension = "txt",  // the kind of file that the formatter prints
  helpers: HelperCount = 3,      // how many formatters to run at once
  timeout: Interval = 2m,        // how long a formatter may take
  gather: Delay = 30m,           // how long changes to distant scenes are gathered
  rush: Delay = 3h,              // how long before it shoots a scene is rushed
  resend: Interval = 2h,         // how often an unconfirmed packet is resent
  rush_resend: Interval = 10m,   // how often if it's rushed
}

Options is cli.Cli {
  folder as "--folder FOLDER", formatter as "--formatter PROGRAM"
}

type HelperCount = Int where it >= 1
type Delay = Duration where it >= 0s
type Interval = Duration where it > 0s

type Extension = Text
  where not it.is_empty() and it.bytes.all(byte => byte.is_letter() or byte.is_digit()),
    "must be letters and digits"

fn serve(options: Options) -> u8 {
  // The worker gets each option just as it was given.
  claim before worker.run(_, given) {
    given.policy == Policy {
      gather: options.gather,
      rush: options.rush,
      resend: options.resend,
      rush_resend: options.rush_resend,
    }
      and given.formatter.helpers == options.helpers
      and given.formatter.time_limit == options.timeout
      and given.extension == options.extension
  }

  Options { gather, rush, resend, rush_resend, .. } = options
  settings = worker.Settings {
    policy: Policy { gather, rush, resend, rush_resend },
    formatter: Formatter {
      program: options.formatter,
      helpers: options.helpers,
      time_limit: options.timeout,
    },
    extension: options.extension,
  }

  refused_lines = worker.run(Folder.open(options.folder.path()), settings)
  if refused_lines > 0 { 1 } else { 0 }
}

fn main() -> u8 {
  options = cli.read<Options>("sides") catch e { return cli.report(e) }
  (exit_code, received) = sockets.until_signal([:int, :term, :hup], 30s, () => {
    serve(options) catch e { io.report(3, "sides: {e}") }
  })

  if received is some(signal) { Signals.exit_with_signal(signal) }
  exit_code
}
