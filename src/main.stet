// drain SNAPSHOT RUNBOOK
//
// Rehearses emptying some of a cluster's machines, one move at a time, and writes the runbook.
import cli
import io
import system
import extra/term_ui as ui
import ./app { App }
import ./interruption
import ./saving
import ./snapshot

// Rehearses emptying machines of the cluster in SNAPSHOT, and writes the steps to RUNBOOK.
data Options { snapshot: cli.File, runbook: cli.File }

Options is cli.Cli { snapshot as "SNAPSHOT", runbook as "RUNBOOK" }

type Failure { message: LogLine }

fn load(path: Path) -> App {
  source = io.read(path) catch e { fail Failure { message: "can't read the snapshot: {e}" } }
  App.new(snapshot.parse(source)) catch invalid {
    fail Failure { message: "can't use the snapshot: {system.unquoted_line(invalid.reason)}" }
  }
}

fn rehearse(snapshot_path: Path, runbook_path: Path) -> ui.Ending {
  var app = load(snapshot_path)
  {
    if io.is_same_file(snapshot_path, runbook_path) {
      fail Failure { message: "the runbook would replace the snapshot" }
    }

    saving.check_path(runbook_path)
  } catch io.Error(e) {
    fail Failure { message: "can't use the runbook's path: {e}" }
  }

  interruption.run(edit app, runbook_path) catch e {
    fail Failure { message: "can't use the terminal: {e}" }
  }
}

fn main() -> u8 {
  options = cli.read<Options>("drain") catch e { return cli.report(e) }
  ending = rehearse(options.snapshot.path(), options.runbook.path()) catch failure {
    return io.report(1, "drain: {failure.message}")
  }

  match ending {
    :quit => 0
    :interrupted => 130  // as a shell reports Ctrl-C
  }
}
