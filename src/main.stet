// retrace [LOG]
import cli
import io
import ./report
import ./session

// Rebuilds what was inspected at each pause of a saved Debug Adapter Protocol session, and lists
// what changed between pauses.
data Options {
  log: cli.FileOrDash?,  // the saved messages; standard input if it's left out
}

Options is cli.Cli { log as "LOG" }

fn main() -> u8 {
  options = cli.read<Options>("retrace") catch e { return cli.report(e) }
  log = (io.reader_or_stdin(options.log?.path()).read_all()) catch e {
    return io.report(2, "retrace: {e}")
  }

  rebuilt = session.rebuild(log)
  io.with_stdout(add => report.write(rebuilt, add)) catch e {
    return io.report(3, "retrace: the report is incomplete: {e}")
  }

  if rebuilt.is_damaged() {
    return io.report(1, "retrace: the log has unreadable messages, which the report lists")
  }

  0
}
