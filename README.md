# standby

Chooses the newest mutually consistent exports from several office systems, and stages them as a recovery set at a standby site.

Build it with `stet release -o out/standby`, and try it on the exports in example/:

    out/standby preview example               # shows the set and each step back, and changes nothing
    mkdir -p tmp/site
    out/standby stage example --to tmp/site   # shows it, copies it, verifies it and makes it active
    out/standby verify tmp/site               # shows the active set, and checks each of its files

In Japan's time zone, the preview is:

    Steps back:
      staffing/0107-0900 had read branch up to 9, but branch/0107-0200 ends at 7.
      documents/0107-1200 had read staffing up to 45, but staffing/0107-0300 ends at 40.

    Chosen set:
      SYSTEM     EXPORT     SEQUENCE  EXPORTED AT
      branch     0107-0200         7  2027-01-07 02:00 +0900
      documents  0107-0600       110  2027-01-07 06:00 +0900
      staffing   0107-0300        40  2027-01-07 03:00 +0900

The exit code is 0 on success, 2 for a wrong command line, and 1 for any other failure, including exports that have no consistent set.

## The exports folder
Each export is a folder, SYSTEM/EXPORT, that holds its files and a `manifest.json`:

    {
      "exported_at": "2027-01-07T12:00:00+09:00",
      "sequence": 120,
      "read": { "staffing": 45 },
      "files": { "rows.csv": "d0708584744ead5ae4b3527de47f4a8532ac966e2101e14fbbfa907867a0b613" }
    }

This export contains its own system's changes up to number 120, and had read staffing's up to 45. `files` gives the SHA-256 of each file. All four fields are required. Deliver the manifest last: an export without one counts as still arriving, and is passed over.

A bad manifest stops the run, and so does a chosen export whose file is missing or fails its checksum, which only `stage` checks. Have that export sent again, or move it away.

## The standby folder
    ACTIVE                              the name of the active set, such as set-000002
    set-000001/                         the previous set
    set-000002/set.json                 which exports the set has
    set-000002/exports/SYSTEM/EXPORT/   a plain copy of each, to recover from

The folder has to exist already. A set is copied under a hidden name, synced and verified before it gets its number, and only then is ACTIVE replaced. After a failure or a crash, just run `stage` again. If the latest set already holds the chosen exports, it's verified and not copied again.

`stage` refuses a set that lacks one of the active set's systems or has an older export, unless you pass `--allow-older`.

## What's proved, and what's only tested
Proved, for whatever exports were found:
- The chosen set has one export from each system, and none relies on a later sequence number than its partner contains. Only a consistent set is staged.
- If any set is consistent then one is chosen, and no consistent set has a newer export from any system.
- Every export that's newer than the chosen one has a step back. In each step, the export really had read that far, and no consistent set contains that much of its partner.

Proved about the order of staging:
- A set is made active only after it has passed verification, which takes a matching checksum for every listed file. A new set is verified after it's copied, and before it gets its number.
- Copying is only pointed at the unfinished set, and nothing else is removed. Only staging writes files.
- Without `--allow-older`, a set is made active only if it has every system of the active set that was read, and no older export.

Only tested: finding the exports, reading manifests and the active set, the preview's wording, and copying and hashing the bytes. So are kills, power cuts and disk faults at each file operation, and two commands at once.

Enforced at run time: the program can't write outside the folder that `--to` names. Verification reads through the operating system, which may answer from its cache, so to check the disk itself, run `verify` later at the standby site.
