// The command line.
import cli
import io
import system
import zone { Zone }
import ./active_file
import ./inbox
import ./listing
import ./naming { SetName, set_name }
import ./picker { ExportSet, Histories, Pick }
import ./pruning
import ./staging
import ./standby { Stored }
import ./wording

// Only staging, activating and pruning write anything.
claim never uses files except [
  files.read,
  io.Folder.open_to_edit,
  io.Folder.lock,
  staging.stage,
  staging.activate_stored,
  active_file.sync,
  pruning.free_leftovers,
  pruning.mark_as_used,
  pruning.remove,
]

// What's staged is the one choice that was made, from the exports that were found, and then shown.
claim before staging.stage(_, source, set, _) {
  picker.pick.calls.size == 1 and any picker.pick(histories) returned picked {
    picked.outcome is :chosen(chosen)
      and identical(chosen, set)
      and was_found_in(source, histories)
      and was_shown(picked)
  }
}

spec fn was_found_in(source: io.Folder, histories: Histories) -> Bool {
  any inbox.scan(scanned, _) returned received {
    scanned.name == source.name and identical(received.histories, histories)
  }
}

spec fn was_shown(picked: Pick) -> Bool {
  any wording.preview(described, _, _) returned text {
    identical(described, picked) and io.write_stdout(text.bytes) returned _
  }
}

// No export that's dated more than 24 hours ahead is ever staged.
claim before staging.stage(_, _, set, _) {
  last Clock.now returned now and every _, export in set { export.exported_at <= now + 24h }
}

// Only the stage command stages, and it allows an older set only if its command line does.
claim before staging.stage(_, _, _, allow_older) {
  any cli.read<Command>(_) returned command {
    command is :stage(_, options) and options.allow_older == allow_older
  }
}

// There's no way around the checks in `stage`, and it gets the command line's folders.
claim never uses staging.stage except [stage]

claim before stage(exports_path, options) {
  any cli.read<Command>(_) returned command {
    command is :stage(exports, given)
      and exports.path() == exports_path
      and given.to.path() == options.to.path()
  }
}

// The same goes for `activate` and `prune`, which get the command line's options too.
claim never uses staging.activate_stored except [activate]
claim never uses pruning.remove except [prune]
claim never uses pruning.free_leftovers except [prune]
claim never uses pruning.mark_as_used except [prune]

claim before activate(standby_path, options) {
  any cli.read<Command>(_) returned command {
    command is :activate(site, given) and site.path() == standby_path and given == options
  }
}

claim before prune(standby_path, options) {
  any cli.read<Command>(_) returned command {
    command is :prune(site, given) and site.path() == standby_path and given == options
  }
}

// There's no way around the steps that make a removal safe.
claim never uses pruning.remove except [pruning.remove_sets]

// The limits let any command edit its first operand, but only a standby folder is opened for that.
claim before io.Folder.open_to_edit(edited) {
  any cli.read<Command>(_) returned command {
    match command {
      :stage(_, options) => edited == options.to.path()
      :activate(site, _) | :prune(site, _) => edited == site.path()
      :preview(_) | :list(_) | :verify(_, _) => false
    }
  }
}

// Chooses the newest exports that agree with each other, as a recovery set for a standby site.
type Command =
  | preview(exports: cli.File)                    // show the chosen set, and each step back
  | stage(exports: cli.File, StageOptions)        // show it, copy it, verify it and make it active
  | list(standby: cli.File)                       // check every stored set, and list them
  | verify(standby: cli.File, VerifyOptions)      // show a stored set, and check all its files
  | activate(standby: cli.File, ActivateOptions)  // verify a stored set, and make it active
  | prune(standby: cli.File, PruneOptions)        // remove old or damaged sets

data StageOptions {
  to: cli.File,       // the standby folder, which has to exist
  allow_older: Bool,  // stage the set even if the active one has newer exports or more systems
}

data VerifyOptions {
  set: SetName?,  // the set to check, in place of the active one
}

data ActivateOptions {
  set: SetName,       // the set to make active
  allow_older: Bool,  // activate it even if the active one has newer exports or more systems
}

data PruneOptions {
  keep: pruning.Keep,  // how many intact sets to keep, counting down from the active one
  with_damaged: Bool,  // remove every damaged set too, but not one that just can't be read
  dry_run: Bool,       // say which sets would be removed, and change nothing
}

Command is cli.Cli
StageOptions is cli.Cli { to as "--to STANDBY" }
VerifyOptions is cli.Cli { set as "--set NAME" }
ActivateOptions is cli.Cli { set as "--set NAME" }
PruneOptions is cli.Cli { keep as "--keep N", with_damaged as "--damaged" }

table Refusal       | message: LogLine {
  no_consistent_set | "the exports have no consistent set"
  nested_folders    | "the exports folder and the standby folder can't be inside one another"
  held_back         | "a missing system holds back a newer export"
  unchecked_sets    | "not every set could be checked"
}

Refusal is Shown {
  fn text(self) -> LogLine { @message }
}

type NoIntactActiveSet { reason: LogLine }

NoIntactActiveSet is Shown {
  fn text(self) -> LogLine { @reason }
}

// Times are printed with their offset, so UTC is still right if the zone is unknown.
fn local_zone() -> Zone {
  zone.local(system.time_zone()) catch zone.UnknownZone(_) { Zone.new_utc() }
}

data Choice { set: ExportSet, is_held_back: Bool }

fn choose_and_preview(exports: io.Folder) -> Choice {
  received = inbox.scan(exports, Clock.now())
  picked = picker.pick(received.histories)
  io.write_stdout(wording.preview(picked, received.arriving, local_zone()))
  :chosen(set) = picked.outcome else fail Refusal.no_consistent_set
  for omission in inbox.find_omissions(exports, set) {
    Log.line("standby: {omission.path} is left out, because {omission.kind.reason}")
  }

  missing = picker.missing_systems(set, received.histories)
  for partner, export in missing {
    Log.line("standby: {export} relies on {partner}, which has no folder")
  }

  Choice { set, is_held_back: not missing.is_empty() }
}

fn preview_choice(exports_path: Path) {
  choice = choose_and_preview(io.Folder.open_to_read(exports_path))
  if choice.is_held_back { fail Refusal.held_back }
}

fn stage(exports_path: Path, options: StageOptions) {
  // Writing to the standby folder can't touch the exports.
  claim before io.Folder.open_to_edit(edited) {
    edited == options.to.path()
      and io.is_within(edited, exports_path) returned false
      and io.is_within(exports_path, edited) returned false
  }

  claim before io.Folder.open_to_read(opened) { opened == exports_path }
  claim before inbox.scan(_, _) { io.Folder.lock returned _ }
  claim before Clock.now() { io.Folder.lock returned _ }
  claim before staging.stage(target, source, _, _) {
    (any io.Folder.open_to_edit(_) returned opened { opened.name == target.name })
      and (any io.Folder.open_to_read(_) returned opened { opened.name == source.name })
      and any io.Folder.lock(locked, _, shared) returned _ {
        locked.name == target.name and not shared
      }
  }

  // It only succeeds if the set was staged.
  claim if succeeds { staging.stage returned _ }

  standby_path = options.to.path()
  if io.is_within(standby_path, exports_path) or io.is_within(exports_path, standby_path) {
    fail Refusal.nested_folders
  }

  // It isn't created, since a missing folder may mean that the standby site isn't mounted.
  site = io.Folder.open_to_edit(standby_path)

  // This comes first, so that a run that has waited doesn't stage a stale choice.
  _lock = site.lock()

  exports = io.Folder.open_to_read(exports_path)
  choice = choose_and_preview(exports)
  staged = staging.stage(site, exports, choice.set, options.allow_older)
  how = if staged.was_copied {
    "was copied and verified"
  } else {
    "already holds this set, was verified"
  }

  io.write_stdout("\n{staged.name} {how}, and is active.\n")
  if choice.is_held_back { fail Refusal.held_back }
}

fn list(standby_path: Path) {
  claim never uses Clock
  claim never uses files except [files.read]

  found = listing.survey(io.Folder.open_to_read(standby_path))
  io.write_stdout(wording.list(found, local_zone()))
  for name, condition in found.sets {
    if condition is :not_intact(reason) { Log.line("standby: {name} is damaged: {reason}") }
  }

  if found.problem() is some(reason) { fail NoIntactActiveSet { reason } }
}

// This takes no lock, so it starts again if its set is replaced and then pruned.
fn verify_active(standby_path: Path) {
  // It only succeeds if the active set was verified, against its own manifests.
  claim if succeeds {
    last active_file.read(site) returned active
      and active is some(name)
      and standby.was_found_intact(site, name)
  }

  // The clock may be wrong after a power cut.
  claim never uses Clock
  claim never uses files except [files.read]

  site = io.Folder.open_to_read(standby_path)
  loop {
    name = active_file.read(site) else fail active_file.NoActiveSet {}
    standby.verify(site, name, show("Active set:", site, name).set) catch e {
      if not standby.is_gone(site, name) or active_file.read(site) == name { fail e }
      Log.line("standby: {name} is gone, so checking the set that's active now")
      continue
    }

    io.write_stdout("\n{name} is intact.\n")
    return
  }
}

fn verify_stored(standby_path: Path, name: SetName) {
  claim if succeeds {
    any io.Folder.open_to_read(path) returned site {
      path == standby_path and standby.was_found_intact(site, name)
    }
  }

  claim never uses Clock
  claim never uses files except [files.read]

  site = io.Folder.open_to_read(standby_path)
  standby.verify(site, name, show("Stored set:", site, name).set) catch e {
    // This comes last, since the set may be removed while it's being read.
    if standby.is_gone(site, name) { fail standby.NoSuchSet { name } }
    fail e
  }

  io.write_stdout("\n{name} is intact.\n")
}

fn show(heading: Str, site: io.Folder, name: SetName) -> Stored {
  stored = standby.load(site, name)
  io.write_stdout("{heading}\n{wording.tabulate(stored.set, local_zone())}")
  stored
}

fn activate(standby_path: Path, options: ActivateOptions) {
  // The set that was asked for is judged by its own manifests, which are read under the lock.
  claim before standby.load(site, _) { was_locked(site, standby_path) }
  claim before staging.activate_stored(site, stored, allow_older) {
    was_locked(site, standby_path)
      and stored.name == options.set
      and standby.was_loaded(site, stored)
      and allow_older == options.allow_older
  }

  claim if succeeds { staging.activate_stored returned _ }
  claim never uses Clock.now

  site = io.Folder.open_to_edit(standby_path)
  _lock = site.lock()

  if standby.is_gone(site, options.set) { fail standby.NoSuchSet { name: options.set } }
  staging.activate_stored(site, show("Stored set:", site, options.set), options.allow_older)
  io.write_stdout("\n{options.set} was verified, and is active.\n")
}

fn prune(standby_path: Path, options: PruneOptions) {
  claim before pruning.plan(site, _, _) { was_locked(site, standby_path) }
  claim before pruning.remove(site, number) {
    not options.dry_run
      and was_locked(site, standby_path)
      and pruning.can_go(site, number, options.keep, options.with_damaged)
  }

  // However sets are counted, the site is never left without an intact active set.
  claim before pruning.remove(site, number) {
    any active: Size {
      pruning.was_active_and_intact(site, active) and active != number
    }
  }

  // --damaged never costs a set that verified, and that would have been kept without it.
  claim before pruning.remove(site, number) {
    pruning.is_below_kept(site, number, options.keep) or pruning.never_verified(number)
  }

  claim before pruning.mark_as_used(site, number) {
    not options.dry_run
      and was_locked(site, standby_path)
      and pruning.can_go(site, number, options.keep, options.with_damaged)
  }

  claim before pruning.free_leftovers(site) {
    not options.dry_run
      and was_locked(site, standby_path)
      and any active: Size { pruning.was_active_and_intact(site, active) }
  }

  claim never uses Clock.now

  site = io.Folder.open_to_edit(standby_path)
  _lock = site.lock()

  pruning.Plan { unneeded, flaws } = pruning.plan(site, options.keep, options.with_damaged)
  report_flaws(flaws)
  if options.dry_run {
    for number in unneeded { io.write_stdout("{set_name(number)} would be removed.\n") }
  } else {
    pruning.remove_sets(site, unneeded, name => io.write_stdout("{name} was removed.\n"))
  }

  if unneeded.is_empty() { io.write_stdout("Nothing to remove.\n") }
  if flaws.any((_, flaw) => flaw is :unreadable(_)) { fail Refusal.unchecked_sets }
}

fn report_flaws(flaws: Map<Size, pruning.Flaw>) {
  for number in flaws.keys().sorted() {
    name = set_name(number)
    match flaws[number] {
      :damaged(reason) => Log.line("standby: {name} is damaged: {reason}")
      :unreadable(cause) =>
        Log.line("standby: {name} stays, because it couldn't be checked: {cause}")
    }
  }
}

spec fn was_locked(site: io.Folder, standby_path: Path) -> Bool {
  (any io.Folder.open_to_edit(path) returned opened {
    path == standby_path and opened.name == site.name
  })
    and any io.Folder.lock(locked, _, shared) returned _ { locked.name == site.name and not shared }
}

fn run(command: Command) {
  match command {
    :preview(exports) => preview_choice(exports.path())
    :stage(exports, options) => stage(exports.path(), options)
    :list(site) => list(site.path())
    :verify(site, options) => match options.set {
      some(name) => verify_stored(site.path(), name)
      none => verify_active(site.path())
    }
    :activate(site, options) => activate(site.path(), options)
    :prune(site, options) => prune(site.path(), options)
  }
}

fn main() -> u8 {
  // No command succeeds while a system with no folder holds back a newer export.
  claim if result == 0 {
    every picker.pick(histories) returned picked {
      if picked.outcome is :chosen(set) { picker.none_is_held_back(set, histories) }
    }
  }

  command = cli.read<Command>("standby") catch e { return cli.report(e) }
  run(command) catch e { return io.report(1, "standby: {e}") }
  0
}
