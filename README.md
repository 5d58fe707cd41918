# standby

Chooses the newest mutually consistent exports from several office systems, and stages them as a recovery set at a standby site.

Build it with `stet release -o out/standby`, and try it on the exports in example/:

    out/standby preview example               # shows the set and each step back, and changes nothing
    mkdir -p tmp/site
    out/standby stage example --to tmp/site   # shows it, copies it, verifies it and makes it active
    out/standby verify tmp/site               # shows the active set, and checks that it's intact
    out/standby list tmp/site                 # checks every stored set
    out/standby prune tmp/site --keep 24      # removes old sets

In Japan's time zone, the preview is:

    Steps back:
      staffing/0107-0900 had read branch up to 9, but branch/0107-0200 ends at 7.
      documents/0107-1200 had read staffing up to 45, but staffing/0107-0300 ends at 40.

    Chosen set:
      SYSTEM     EXPORT     SEQUENCE  EXPORTED AT
      branch     0107-0200         7  2027-01-07 02:00 +0900
      documents  0107-0600       110  2027-01-07 06:00 +0900
      staffing   0107-0300        40  2027-01-07 03:00 +0900

The exit code is 0 on success, 2 for a wrong command line, and 1 for any other failure, including exports that have no consistent set.

**`stage` can exit with 1 although it has made a set active.** That happens if an export that's newer than its system's chosen one had read above 0 from a system with no folder, as when a name is misspelled. The best set is still staged, but the site stays on old data until that's mended. `preview` and `stage` both name each such system on standard error, with an export that relies on it, and exit with 1. Other steps back aren't failures.

## The exports folder
Each export is a folder, SYSTEM/EXPORT, that holds its files and a `manifest.json`:

    {
      "exported_at": "2027-01-07T12:00:00+09:00",
      "sequence": 120,
      "read": { "staffing": 45 },
      "files": { "rows.csv": "d0708584744ead5ae4b3527de47f4a8532ac966e2101e14fbbfa907867a0b613" }
    }

This export contains its own system's changes up to number 120, and had read staffing's up to 45. `files` gives the SHA-256 of each file. All four fields are required. Deliver the manifest last: an export without one counts as still arriving, and is passed over. Where systems and exports are looked for, lost+found and names that begin with a dot are ignored.

A bad manifest stops the run, and so does a chosen export whose file is missing or fails its checksum, which is only found when `stage` copies it. The message names the file in the exports folder. Have that export sent again, or move it away. If it says that the file is good and its copy is bad, look at the standby site instead.

A manifest whose `exported_at` is more than 24 hours after this machine's clock is a bad one, even with `--allow-older`. Stored sets are never judged by the clock, which may be wrong after a power cut.

## The standby folder
    ACTIVE                              the name of the active set, such as set-000002
    set-000001/                         the previous set
    set-000002/set.json                 which exports the set has
    set-000002/exports/SYSTEM/EXPORT/   a plain copy of each, to recover from
    .used-set-000003                    an empty file, if prune has removed the highest set

The folder has to exist already. A set is copied under a hidden name, synced and verified before it gets its number, and only then is ACTIVE replaced. After a failure or a crash, just run `stage` again. If the latest set already holds the chosen exports, it's verified and not copied again.

A set isn't intact if a listed file is missing or changed, or if its exports/ holds, at any depth, a file, link or folder that staging wouldn't have put there. `verify` then names one such path. `stage` leaves that set alone and copies a new one. Added names that begin with a dot, whatever is inside them, and files called exactly Thumbs.db or desktop.ini are harmless.

`stage` refuses a set that lacks one of the active set's systems or has an older export, unless you pass `--allow-older`. If ACTIVE is missing, it compares with the latest set.

## Who can read a copy
A copy belongs to the account that stages it, and has the group of any new file in the standby folder. Each copied file and folder has its original's mode, less the umask, and exports/ has the exports folder's. There are two exceptions, which hold from the moment that a copy is made:
- If the original has an access ACL, the copy gives rights to its owner alone.
- Otherwise, if the copy's group isn't the original's, its group and everyone else each get only the rights that both had on the original. So 0640 and 0604 become 0600, and 0644 stays.

Stored sets don't change, and stay intact whatever their modes. So a set that was stored with wider modes keeps them, even when `stage` reuses it, until you narrow them or prune it.

If the standby folder has a default ACL, copies inherit it, and it's yours to get right. So are the mount options of a disk that gives every file the same mode.

## Falling back to an earlier set
None of this needs the exports folder or goes by the clock.

1. **Stop any scheduled `stage` first.** It doesn't know that you've fallen back, so its next run may move forward again.
2. Run `standby list STANDBY`. It checks every set in full, and marks the active one with a star. The time is the set's earliest `exported_at`.

       * set-000005  damaged
         set-000004  intact   oldest export 2025-01-04 02:00 +0000

   Each damaged set's reason goes to standard error. It exits with 0 only if the active set is intact.
3. To see a set's exports and check it, whatever state ACTIVE is in, run `standby verify STANDBY --set set-000004`.
4. Run `standby activate STANDBY --set set-000004 --allow-older`. It verifies the set, and always refuses a damaged one. It needs `--allow-older` wherever `stage` would for the same exports. A refusal changes nothing.

## Removing old and damaged sets
`standby prune STANDBY --keep N` counts intact sets downwards by number, with the active set as the first. It removes every set below the Nth, intact or not, lowest first. Sets above the active one and names that aren't a set's stay, and links are removed but never followed. With fewer than N, it removes no set. With no intact active set, it changes nothing and fails. `--dry-run` makes the same checks, and says what would be removed.

With `--damaged`, it also removes every set whose check shows that something in it is missing, changed, malformed, inconsistent, added or of the wrong kind, such as a link. It does so even among the kept ones or above the active one, and even with fewer than N intact sets. They all go in one order, lowest first. It still needs `--keep` and an intact active set.

For each set that goes only because it's damaged, it gives the reason on standard error, which isn't a failure.

If a check ends in any other error, such as a wrong permission or a disk fault, the set may be good, although `list` calls it damaged. It isn't counted as intact, and it stays unless plain `prune` would remove it. `--damaged` names it and its error on standard error, does the rest of its work, and exits with 1. A dry run reports and exits in the same way.

    standby prune STANDBY --keep 3 --damaged --dry-run
    standby prune STANDBY --keep 3 --damaged

Before the highest set is removed, an empty file such as .used-set-000006 is made, so that its number is never given to another set. Leave those files there.

A set is renamed, as to .removing-set-000001, before anything in it is removed. So after a crash, just run `prune` again, which frees what was left. If a removal fails, `prune` stops and names the set. Mend the cause, such as a write-protected folder, and run it again.

`stage`, `activate` and `prune` wait for one another. `list` and `verify` can run at any time, and never call a set damaged because it was pruned meanwhile.

## Limits
- Exports have to be full ones, in the format above. Incremental exports aren't supported.
- A folder is only copied if a listed file is somewhere inside it. `preview` and `stage` name each empty folder of a chosen export in a warning, as they do an unlisted file, which doesn't change the exit code. If a system needs such a folder, make it after you recover, and not in the set.
- A damaged chosen export is never stepped past. A bad manifest stops every run, even in an old export that wouldn't be chosen.
- Sequence numbers can't start again. If a later export has a lower number, every run stops, even with `--allow-older`.
- A wrong time that's in the past, or at most 24 hours ahead, is believed, and its export can be staged. If it puts a system's times out of order with its numbers, every run stops until that export is moved away. If it was staged, a set with an earlier time then needs `--allow-older`.
- A set doesn't withstand deliberate changes. For example, if a system that no other relies on is removed from both set.json and the set's folders, the rest counts as intact.
- Copies don't keep their originals' owners, groups or ACLs, so it may take the staging account to recover from a private export. Only POSIX and NFSv4 ACLs are noticed, as Linux shows them, and not those of an SMB share.
- Old sets stay until `prune` is run, so do that before the standby disk fills.
- A new set is numbered after the highest set or .used- file. If that's removed by hand, numbers can be used again.

## What's proved, and what's only tested
Proved, for whatever exports were found:
- The chosen set has one export from each system, and none relies on a later sequence number than its partner contains.
- If any set is consistent then one is chosen, and no consistent set has a newer export from any system. Ties go by time, and then by name.
- Every export that's newer than the chosen one has a step back. If there's no consistent set, every export of the system that ran out has one.
- Each step's reason is true, whether or not there's a consistent set. The export really had read that far, and the partner's export really ends sooner, where the step says. That export is the partner's newest one that hasn't been stepped past. A step says that a partner has no exports only if there's no such system.
- Neither `preview` nor `stage` exits with 0 if an export that's newer than the chosen one had read above 0 from a system with no folder.

Finding the exports, reading their manifests and wording the preview are only tested.

Proved about staging:
- The set that's staged is the one that was chosen from the exports folder, and its preview was printed first.
- A new set is copied, synced to disk and verified, in that order, before it gets its number. Verification takes a matching checksum for every listed file.
- Verification lists every folder that leads to a copied file, and passes only if each name there is a copied file, a folder that leads to one, or harmless.
- A new set's number is above that of every set and .used- file that was found.
- Only a numbered set that this run has verified is made active. Its name is what's written to ACTIVE, in one durable step. A set that's reused isn't synced again, since the run that numbered it did that.
- Copying only writes in the unfinished set, nothing else is renamed or removed, and the only other file that's written is ACTIVE. `stage` only writes once it has found that neither folder is inside the other.
- The mode that's worked out for a copy gives nobody but its owner a right that the original didn't, whichever groups they're in, and gives them none if an ACL was found. The original's owner doesn't count, since they could have changed its mode.
- Without `--allow-older`, a set is staged only after it's compared with the one that ACTIVE names, or with the latest set if ACTIVE is missing. It passes exactly when it has all of that set's systems, and no export that's older, has a lower number or was made earlier. If that set can't be read, nothing is staged.
- No export is staged that's dated more than 24 hours after the clock, which is read once the lock has been taken. `stage` doesn't read the clock while it compares, reuses or copies a set.

Proved about stored sets:
- `preview`, `list` and `verify` never write or take the lock. The other commands open nothing for writing but the standby folder that their command line names.
- The `verify` command's check passes only if it has verified the active set, or the set that it was asked for.
- `activate` only writes ACTIVE, and only once it has verified the set that was asked for. Without `--allow-older`, that set has passed the same comparison as in `stage`.
- `prune` removes a set only once it has verified the active set, which it never removes, and ACTIVE has been synced to disk.
- Without `--damaged`, it removes a set only if it has verified N different higher ones, none of which it removes. The highest of those is the active set.
- With `--damaged`, it may also remove a set that failed its check in that run and never passed it, but no other. That check ended in damage, and not in a file error. That a good set passes is only tested.
- The rule for a failed read only calls it damage if its error says that something is missing or of the wrong kind, and looking up its path doesn't show otherwise. It's only tested that no failed read becomes damage in another way, apart from that of an impossible name in set.json, such as "..".
- Before it removes the set that it takes to be the highest, it has made or found that number's .used- file. It also syncs that file's name to disk first, but no proof or test checks that order.
- `prune` only deletes under a .removing- name, which is never a set's, and only once the rename has been synced. It makes, renames and deletes nothing in a dry run, or without a verified active set.
- `list` only finds a set intact if it has verified it.
- `list`, `verify`, `activate` and `prune` never read the date or the time of day.

Checked whenever a stored set is read back, with a proof that the checks aren't skipped: it's consistent, and has every system whose folder is in it.

The proofs trust Stet's file library to sync, rename and save as it says.

Only tested:
- That a good set gets staged, called intact and activated, even with harmless names or a time just 24 hours ahead.
- That `prune` removes all that it should, and in order.
- Reading the numbers in the names of sets and .used- files, and finding which set is the highest, or latest. So it's only tested that a pruned number isn't used again.
- That `verify` checks the folder and the set on its command line.
- Other exit codes, and messages, including what `list` prints, and whether a bad checksum is blamed on the original or its copy.
- Finding an original's mode, group and ACL, making its copy with the mode that was worked out, and that this takes away no more than it should. Each copy's group is checked as it's made.
- Copying and hashing the bytes, writing and parsing set.json, and parsing a stored set's manifests.
- Kills, power cuts and disk faults at each file operation.
- Two commands at once, including what `list` and `verify` do about a set that's pruned meanwhile.
- That the lock is held to the end. It's proved to be taken before `stage` reads the exports, and before `activate` or `prune` reads a set.

Three tests compare the whole program with a plain model. One checks the preview's choice and each of its steps against a search of every combination. Another makes many runs to one standby folder, with ties, older exports and a lost ACTIVE. The third activates, damages, prunes and lists sets.

Enforced at run time: the program can't write outside the folders that `--to` and its first operand name. For `preview` and `stage` that operand is the exports folder, so it's the proofs above that protect it. Verification reads through the operating system, which may answer from its cache, so to check the disk itself, run `verify` later at the standby site.
