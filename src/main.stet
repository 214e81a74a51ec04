// retrace [--follow PATH]... [--hide NAME]... [LOG]
import cli
import io
import ./hiding
import ./patterns
import ./report
import ./session

// Rebuilds what was inspected at each pause of a saved Debug Adapter Protocol session, and lists
// what changed between pauses.
data Options {
  log: cli.FileOrDash?,       // the saved messages; standard input if it's left out
  follow: List<cli.AnyText>,  // print a value's history instead, as in 'hero > hp'; * is any name
  hide: List<cli.AnyText>,    // leave out the variables, entries and expressions with this name
}

Options is cli.Cli {
  log as "LOG", follow as "--follow PATH", hide as "--hide NAME"
}

fn main() -> u8 {
  options = cli.read<Options>("retrace") catch e { return cli.report(e) }
  followed = options.follow.map(path => patterns.parse(path.text())) catch e {
    return cli.report(cli.invalid("retrace", e.message))
  }

  hidden = hiding.parse(options.hide.map(name => name.text())) catch _ {
    return cli.report(cli.invalid("retrace", "--hide has an empty name"))
  }

  log = (io.reader_or_stdin(options.log?.path()).read_all()) catch e {
    return io.report(2, "retrace: {e}")
  }

  rebuilt = session.rebuild(log)
  io.with_stdout(add => report.write(rebuilt, followed, hidden, add)) catch e {
    return io.report(3, "retrace: the report is incomplete: {e}")
  }

  if rebuilt.is_damaged() {
    return io.report(1, "retrace: the log has unreadable messages, which the report lists")
  }

  0
}
