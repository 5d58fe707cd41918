# standby

Chooses the newest mutually consistent exports from several office systems, and stages them as a recovery set at a standby site.

Build it with `stet release -o out/standby`, and try it on the exports in example/:

    out/standby preview example               # shows the set and each step back, and changes nothing
    mkdir -p tmp/site
    out/standby stage example --to tmp/site   # shows it, copies it, verifies it and makes it active
    out/standby verify tmp/site               # shows the active set, and checks that it's intact

In Japan's time zone, the preview is:

    Steps back:
      staffing/0107-0900 had read branch up to 9, but branch/0107-0200 ends at 7.
      documents/0107-1200 had read staffing up to 45, but staffing/0107-0300 ends at 40.

    Chosen set:
      SYSTEM     EXPORT     SEQUENCE  EXPORTED AT
      branch     0107-0200         7  2027-01-07 02:00 +0900
      documents  0107-0600       110  2027-01-07 06:00 +0900
      staffing   0107-0300        40  2027-01-07 03:00 +0900

The exit code is 0 on success, 2 for a wrong command line, and 1 for any other failure, including exports that have no consistent set.

## The exports folder
Each export is a folder, SYSTEM/EXPORT, that holds its files and a `manifest.json`:

    {
      "exported_at": "2027-01-07T12:00:00+09:00",
      "sequence": 120,
      "read": { "staffing": 45 },
      "files": { "rows.csv": "d0708584744ead5ae4b3527de47f4a8532ac966e2101e14fbbfa907867a0b613" }
    }

This export contains its own system's changes up to number 120, and had read staffing's up to 45. `files` gives the SHA-256 of each file. All four fields are required. Deliver the manifest last: an export without one counts as still arriving, and is passed over. Where systems and exports are looked for, lost+found and names that begin with a dot are ignored.

A bad manifest stops the run, and so does a chosen export whose file is missing or fails its checksum, which is only found when `stage` copies it. The message names the file in the exports folder. Have that export sent again, or move it away. If it says that the file is good and its copy is bad, look at the standby site instead.

A manifest whose `exported_at` is more than 24 hours after this machine's clock is a bad one, even with `--allow-older`. Stored sets are never judged by the clock, which may be wrong after a power cut.

## The standby folder
    ACTIVE                              the name of the active set, such as set-000002
    set-000001/                         the previous set
    set-000002/set.json                 which exports the set has
    set-000002/exports/SYSTEM/EXPORT/   a plain copy of each, to recover from

The folder has to exist already. A set is copied under a hidden name, synced and verified before it gets its number, and only then is ACTIVE replaced. After a failure or a crash, just run `stage` again. If the latest set already holds the chosen exports, it's verified and not copied again.

A set isn't intact if a listed file is missing or changed, or if its exports/ holds, at any depth, a file, link or folder that staging wouldn't have put there. `verify` then names one such path. `stage` leaves that set alone and copies a new one. Added names that begin with a dot, whatever is inside them, and files called exactly Thumbs.db or desktop.ini are harmless.

`stage` refuses a set that lacks one of the active set's systems or has an older export, unless you pass `--allow-older`. If ACTIVE is missing, it compares with the latest set.

## Limits
- Exports have to be full ones, in the format above. Incremental exports aren't supported.
- A damaged chosen export is never stepped past. A bad manifest stops every run, even in an old export that wouldn't be chosen.
- Sequence numbers can't start again. If a later export has a lower number, every run stops, even with `--allow-older`.
- A wrong time that's in the past, or at most 24 hours ahead, is believed, and its export can be staged. If it puts a system's times out of order with its numbers, every run stops until that export is moved away. If it was staged, a set with an earlier time then needs `--allow-older`.
- A set doesn't withstand deliberate changes. For example, if a system that no other relies on is removed from both set.json and the set's folders, the rest counts as intact.
- Copies keep their modes, but belong to the account that stages them, and its group. So only that account can recover from a private export.
- Old sets stay until somebody removes them, so do that before the standby disk fills.

## What's proved, and what's only tested
Proved, for whatever exports were found:
- The chosen set has one export from each system, and none relies on a later sequence number than its partner contains.
- If any set is consistent then one is chosen, and no consistent set has a newer export from any system. Ties go by time, and then by name.
- Every export that's newer than the chosen one has a step back. If there's no consistent set, every export of the system that ran out has one.
- Both halves of each step are true, whether or not there's a consistent set. The export really had read that far. The partner's export that's named is its newest that earlier steps have left, and ends where the step says, which is too soon. A step says that a partner has no exports only if there's no such system.

These stop at the lists that the picker takes and returns. Finding the exports, reading their manifests and wording the preview are only tested.

Proved about staging:
- The set that's staged is the one that was chosen from the exports folder, and its preview was printed first.
- A new set is copied, synced to disk and verified, in that order, before it gets its number. Verification takes a matching checksum for every listed file.
- Verification lists every folder that leads to a copied file, and passes only if each name there is a copied file, a folder that leads to one, or harmless.
- Only a numbered set that this run has verified is made active. Its name is what's written to ACTIVE, in one durable step. A set that's reused isn't synced again, since the run that numbered it did that.
- Copying only writes in the unfinished set, nothing else is renamed or removed, and the only other file that's written is ACTIVE. Only the `stage` command writes, and only once it has found that neither folder is inside the other.
- Without `--allow-older` on the command line, a set gets a number or is made active only if it has every system of the active set that was read, and no export that's older, has a lower number or was made earlier. If ACTIVE is missing, the same goes for the latest set. That comparison refuses a set only for one of those reasons.
- The active set is read from the folder that ACTIVE names, and the `verify` command succeeds only if it has verified that set.
- No export is staged that's dated more than 24 hours after the clock, which is read once the lock has been taken. The `verify` command never reads the clock, and nor does `stage` while it compares, reuses or copies a set.

Checked whenever a stored set is read back, with a proof that the checks aren't skipped: it's consistent, and has every system whose folder is in it.

These stop at the calls of Stet's file library, which has to sync, rename and save as it says. Only tested: copying and hashing the bytes, the copies' modes, writing and parsing set.json, parsing a stored set's manifests, which path a message names, whether a bad checksum is blamed on the original or its copy, and that a good set does get staged and called intact, even with harmless names or a time just 24 hours ahead. So are kills, power cuts and disk faults at each file operation, and two commands at once. The lock is proved to be taken before the exports are read, but holding it to the end is only tested.

Two tests compare the whole program with a plain model. One checks the preview's choice and each of its steps against a search of every combination. The other makes many runs to one standby folder, with ties, older exports and a lost ACTIVE.

Enforced at run time: the program can't write outside the folder that `--to` names. Verification reads through the operating system, which may answer from its cache, so to check the disk itself, run `verify` later at the standby site.
