// The command line.
import cli
import io
import system
import zone { Zone }
import ./inbox
import ./picker { ExportSet }
import ./preview

// Chooses the newest exports that agree with each other, as a recovery set for a standby site.
type Command =
  | preview(exports: cli.File)  // show the set that would be staged, and each step back

Command is cli.Cli

type NoConsistentSet {}

NoConsistentSet is Shown {
  fn text(self) -> LogLine { "the exports have no consistent set" }
}

// Times are printed with their offset, so UTC is still right if the zone is unknown.
fn local_zone() -> Zone {
  zone.local(system.time_zone()) catch zone.UnknownZone(_) { Zone.new_utc() }
}

fn choose_and_preview(exports: io.Folder) -> ExportSet {
  received = inbox.scan(exports)
  picked = picker.pick(received.histories)
  io.write_stdout(preview.describe(picked, received.arriving, local_zone()))
  :chosen(set) = picked.outcome else fail NoConsistentSet {}
  set
}

fn run(command: Command) {
  match command {
    :preview(exports) => _ = choose_and_preview(io.Folder.open_to_read(exports.path()))
  }
}

fn main() -> u8 {
  command = cli.read<Command>("standby") catch e { return cli.report(e) }
  run(command) catch e { return io.report(1, "standby: {e}") }
  0
}
