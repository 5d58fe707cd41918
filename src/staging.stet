// Makes a new set or a stored one active. The caller has to hold the standby folder's lock.
import io
import ./active_file
import ./comparison { refuse_setback, was_found_to_keep_up }
import ./copying
import ./naming { draft, set_name }
import ./picker { ExportSet, is_consistent }
import ./recovery_set
import ./standby { Stored, is_subfolder, was_verified }
import ./verification

pub data Staged { name: Text, was_copied: Bool }

// Makes these exports the active set.
pub fn stage(site: io.Folder, inbox: io.Folder, set: ExportSet, allow_older: Bool) -> Staged {
  proved require is_consistent(set)

  // The active set only changes to one that was found or made, and so verified, for these exports.
  // One that was found has a number, so the run that made it had synced it.
  claim before active_file.write(folder, name) {
    folder.name == site.name
      and ((any naming.highest_set_number(_) returned number { name == set_name(number) })
        or any naming.next_unused_number(_) returned number { name == set_name(number) })
      and (was_verified(site, name, set) or any add_set(target, _, added, given) returned _ {
        target.name == site.name and identical(added, set) and given == name
      })
  }

  // A new set never takes a number that's in use, or marked as used.
  claim before add_set(_, _, _, name) {
    any naming.next_unused_number(folder) returned number {
      folder.name == site.name and name == set_name(number)
    }
  }

  // Activating comes last, and the name that's reported is the one that was made active.
  claim before add_set(_, _, _, _) { active_file.write never called }
  claim if succeeds {
    last active_file.write(_, name) returned _ and name == result.name
  }

  // A set that's refused doesn't get a number either, or a later run might compare with it.
  claim before active_file.write(_, _) { allow_older or was_found_to_keep_up(site, set) }
  claim before add_set(_, _, _, _) { allow_older or was_found_to_keep_up(site, set) }

  // Earlier sets are left alone: nothing but the draft is filled, renamed or removed.
  claim before io.Folder.remove_tree(folder, removed, _) {
    folder.name == site.name and removed == draft
  }

  claim never uses files except [files.read, io.Folder.remove_tree, add_set, active_file.write]

  // Stored sets aren't judged by the clock, which may be wrong after a power cut.
  claim Clock.now never called

  if not allow_older { refuse_setback(site, set, :stage) }
  site.remove_tree(draft)  // A run that was killed leaves one.

  // The latest set may be from a run that stopped just short of activating it.
  latest = naming.highest_set_number(site)
  is_there = latest > 0 and is_intact_copy(site, set_name(latest), set)
  name = set_name(if is_there { latest } else { naming.next_unused_number(site) })
  if not is_there { add_set(site, inbox, set, name) }
  active_file.write(site, name)
  Staged { name, was_copied: not is_there }
}

// Makes a set that's already stored the active one.
pub fn activate_stored(site: io.Folder, stored: Stored, allow_older: Bool) {
  claim before active_file.write(folder, name) {
    folder.name == site.name
      and name == stored.name
      and was_verified(site, name, stored.set)
      and (allow_older or was_found_to_keep_up(site, stored.set))
  }

  claim if succeeds { active_file.write returned _ }

  // So a refusal changes nothing.
  claim never uses files except [files.read, active_file.write]

  // This comes first, so that --allow-older isn't suggested for a damaged set.
  standby.verify(site, stored.name, stored.set)
  if not allow_older { refuse_setback(site, stored.set, :activate) }
  active_file.write(site, stored.name)
}

fn is_intact_copy(site: io.Folder, name: Str, set: ExportSet) -> Bool {
  claim if result { was_verified(site, name, set) }

  standby.verify(site, name, set) catch e {
    if e is not verification.OtherExports(_) { Log.line("standby: not reusing {name}: {e}") }

    return false
  }

  true
}

fn add_set(site: io.Folder, inbox: io.Folder, set: ExportSet, name: Str) {
  // The draft gets its number only after it has been copied and synced, and then verified.
  claim before standby.verify(_, _, _) { copying.copy_into(_, _, set) returned _ }
  claim before io.Folder.rename_new(folder, from, to, durable, into) {
    folder.name == site.name
      and from == draft
      and to == name
      and durable
      and into is none
      and was_synced(site, draft)
      and was_verified(site, draft, set)
      and io.Folder.remove_tree never called
  }

  claim if succeeds { io.Folder.rename_new(_, draft, name, _, _) returned _ }

  claim before io.Folder.remove_tree(_, removed, _) { removed == draft }
  claim before io.Folder.make_folders(folder, made, _, _) {
    (folder.name == site.name and made == draft) or is_subfolder(folder, site, draft)
  }

  claim copying.copy_into.calls.size <= 1
  claim before copying.copy_into(target, _, _) { is_subfolder(target, site, draft) }

  claim never uses files except [
    files.read,
    io.Folder.make_folders,
    io.Folder.remove_tree,
    io.Folder.rename_new,
    copying.copy_into,
  ]

  {
    site.make_folders(draft, durable: false)
    copying.copy_into(site.subfolder(draft), inbox, set)
    standby.verify(site, draft, set)
  } catch e {
    discard_draft(site)
    if e is recovery_set.Damage(:wrong_checksum(mismatch)) { fail copying.blame(inbox, mismatch) }

    fail e
  }

  site.rename_new(draft, name)
}

// Frees the space after a failure. That failure is the one to report, so this only logs its own.
fn discard_draft(site: io.Folder) {
  site.remove_tree(draft) catch e { Log.line("standby: the unfinished copy is still there: {e}") }
}

spec fn was_synced(site: io.Folder, name: Str) -> Bool {
  any io.Folder.sync_tree(folder, path) returned _ {
    path == "" and is_subfolder(folder, site, name)
  }
}
