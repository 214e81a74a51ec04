// retrace [--follow PATH]... [LOG]
import cli
import io
import ./patterns
import ./report
import ./session

// Rebuilds what was inspected at each pause of a saved Debug Adapter Protocol session, and lists
// what changed between pauses.
data Options {
  log: cli.FileOrDash?,       // the saved messages; standard input if it's left out
  follow: List<cli.AnyText>,  // print a value's history instead, as in 'hero > hp'; * is any name
}

Options is cli.Cli { log as "LOG", follow as "--follow PATH" }

fn main() -> u8 {
  options = cli.read<Options>("retrace") catch e { return cli.report(e) }
  followed = options.follow.map(path => patterns.parse(path.text())) catch e {
    return cli.report(cli.invalid("retrace", e.message))
  }

  log = (io.reader_or_stdin(options.log?.path()).read_all()) catch e {
    return io.report(2, "retrace: {e}")
  }

  rebuilt = session.rebuild(log)
  io.with_stdout(add => report.write(rebuilt, followed, add)) catch e {
    return io.report(3, "retrace: the report is incomplete: {e}")
  }

  if rebuilt.is_damaged() {
    return io.report(1, "retrace: the log has unreadable messages, which the report lists")
  }

  0
}
