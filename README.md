# standby

`standby` keeps a recovery set at a bank's standby site, ready for an earthquake. The set has one export from each office system, such as documents, staffing and branches.

The systems export at different hours, and each reads from the others, so the newest exports may not agree. A noon export of documents can refer to a new employee who isn't in the morning's staffing export. `standby` steps back through the exports until they agree, and explains each step. It then copies them beside the previous set, which stays active until the new one has been verified.

## Staging a set
These commands build the program, and preview the exports in example/ in Japan's time zone:

    stet release -o out/standby
    TZ=JST-9 out/standby preview example

The preview changes nothing, and prints this:

    Steps back:
      staffing/0107-0900 had read branch up to 9, but branch/0107-0200 ends at 7.
      documents/0107-1200 had read staffing up to 45, but staffing/0107-0300 ends at 40.

    Chosen set:
      SYSTEM     EXPORT     SEQUENCE  EXPORTED AT
      branch     0107-0200         7  2027-01-07 02:00 +0900
      documents  0107-0600       110  2027-01-07 06:00 +0900
      staffing   0107-0300        40  2027-01-07 03:00 +0900

`stage` copies that set to a standby folder, which has to exist, and makes it active. `verify` checks the active set again at any time.

    mkdir -p tmp/site
    out/standby stage example --to tmp/site
    out/standby verify tmp/site

The file tmp/site/ACTIVE now names set-000001. To recover, take the plain copies from set-000001/exports/SYSTEM/EXPORT/. After a crash, just run `stage` again. It refuses a set that lacks one of the active set's systems or has an older export, unless you pass `--allow-older`.

The exit code is 0 on success, 2 for a wrong command line, and 1 for any other failure. **`stage` can exit with 1 although it has made a set active.** That happens if a newer export is held back by a system with no folder, as when a name is misspelled. `preview` and `stage` both name that system and fail until it's mended.

## Delivering exports
Each export is a folder, SYSTEM/EXPORT, that holds its files and a `manifest.json`:

    {
      "exported_at": "2027-01-07T12:00:00+09:00",
      "sequence": 120,
      "read": { "staffing": 45 },
      "files": { "rows.csv": "d0708584744ead5ae4b3527de47f4a8532ac966e2101e14fbbfa907867a0b613" }
    }

This export contains its own system's changes up to number 120, and had read staffing's up to 45. `files` gives the SHA-256 of each file, and all four fields are required. Deliver the manifest last, since an export without one counts as still arriving, and is passed over.

## Falling back to an earlier set
None of this needs the exports folder or goes by the clock.

1. **Stop any scheduled `stage` and `prune` first.** The next `stage` may move forward again, and a `prune` on another machine may remove the set that you want.
2. Run `standby list STANDBY`. It checks every set in full, marks the active one with a star, and says on standard error why a set is damaged.

       * set-000005  damaged
         set-000004  intact   oldest export 2025-01-04 02:00 +0000

3. To see a set's exports, run `standby verify STANDBY --set set-000004`.
4. Run `standby activate STANDBY --set set-000004 --allow-older`. It verifies the set, and always refuses a damaged one. A refusal changes nothing.

## Removing old and damaged sets
`standby prune STANDBY --keep N` counts N intact sets downwards, starting with the active one, and removes every set below them. With `--damaged`, it removes the other damaged sets too, but keeps and names one that it just couldn't read. `--dry-run` says what would be removed. Without an intact active set, `prune` changes nothing and fails. After a crash, just run it again.

## Limits
- Exports have to be full ones, in the format above, and not incremental ones.
- Unlisted files and empty folders are left out, with a warning. If a system needs an empty folder, make it after you recover, and not in the set.
- A damaged chosen export stops `stage`, and is never stepped past. A bad manifest stops every run, even in an old export. Have that export sent again, or move it away.
- Sequence numbers can't start again. If a later export has a lower number, every run stops, even with `--allow-older`.
- An export that's dated more than 24 hours ahead stops every run, but any other wrong time is believed. If that puts a system's times out of order with its numbers, every run stops until the export is moved away. If it was staged, a set with an earlier time needs `--allow-older`.
- A set doesn't withstand deliberate changes. If a system that no other relies on is removed from both its set.json and its folders, the rest counts as intact.
- Verification may be answered from the operating system's cache. To check the disk itself, run `verify` later at the standby site.
- Copies don't keep their originals' owners, groups or ACLs, and get narrower modes to make up for that. So it may take the staging account to recover from a private export. An SMB share's ACLs aren't noticed, and the standby folder's default ACL and mount options are yours to get right.
- `stage`, `activate` and `prune` wait for one another, but on a network share they may only do so on the same machine. So stop a scheduled `prune` before you fall back.
- Old sets stay until `prune` is run, so do that before the standby disk fills.
- A number can be used again if you remove the highest set by hand, or the .used- file that `prune` leaves in its place.

## What's proved, and what's only tested
The proofs trust Stet's file library to sync, rename and save as it says.

- **The chosen exports agree, and are the newest that can.** This is proved for the exports that were found. It's also proved that a consistent set is chosen if there is one, and that every step back has a true reason. Finding the exports, reading their manifests and wording the preview are only tested.
- **A missing system is noticed.** It's proved that neither `preview` nor `stage` exits with 0 while a system with no folder holds back a newer export.
- **Only a verified set becomes active.** It's proved that a new set is copied, synced and verified before ACTIVE is changed, and that a stored set is verified again first. Verification is proved to compare every listed file's checksum, and to refuse added names, apart from harmless ones such as Thumbs.db. Copying and hashing the bytes are only tested.
- **The site only goes back on request.** Without `--allow-older`, it's proved that no set is made active that lacks one of the active set's systems or has an older export. It's also proved that no export dated more than 24 hours ahead is staged. Reading a stored set's records is only tested.
- **Pruning keeps what you need.** It's proved that `prune` verifies the active set and never removes it. It's also proved to remove a set only below N that it has just verified and keeps, or with `--damaged` one whose check has just ended in damage. It's only tested that a good set never looks damaged, even when it can't be read.
- **A pruned set's number isn't used again.** This is only tested, and nothing checks that its .used- file is made before the folder is synced.
- **A private export stays private.** It's proved that the mode worked out for a copy lets in nobody whom the original shut out, apart from the copy's owner. Finding ACLs and applying that mode are only tested.
- **Looking changes nothing.** It's proved that `preview`, `list` and `verify` never change a file.

Everything else is only tested, including that a good set does get staged, the messages and the other exit codes. The tests in src/end_to_end/ have a file for each subject. They try kills, power cuts, disk faults and two commands at once on a simulated machine, and compare the program with three plain models. The scripts in test/ try large inputs and a real disk.

To check it all, run `stet prove --thorough` and then `stet test --thorough --scripts`.
