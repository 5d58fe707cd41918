# Reviews

## 2027-01-08, at 76afa47
No bug was found.

Tried on the built program:
- Japanese, Shift-JIS and other odd names, extreme times and sequence numbers, a repeated key, a byte order mark, and a system that reads from itself.
- Files cut short, links and pipes in a set and at ACTIVE, an export replaced while it's copied, staging from a stored set, and one standby folder inside another.
- 400 random sites with seven kinds of damage, against a separate model of `prune`, with and without `--damaged` and `--dry-run`. The lines, the sets that stayed and the next set's number all matched.
- A minute of `stage`, `activate`, `prune --damaged`, `list` and `verify` at once, with about 1,000 kills. No good set was called damaged. Signals and a leased file didn't cost a set either.
- Size: 78,840 exports, nearly all stepped past (1.2 s), 302 systems (1.6 s), an export of 100,000 files (5.6 s), and a file of over 4 GiB (8.4 s).

Not tried: real power cuts, network shares, and an account that permissions hold back.

### For the owner to decide
README.md or NOTES.md allows each of these, but each could hurt. All were seen, and the worst comes first.
1. **One passing read error costs a good set.** With three intact sets, `list` was clean and the dry run said "Nothing to remove." With one I/O error injected into a read of set-000002, `prune --keep 3 --damaged` then removed it, gave no reason and exited with 0. So running `list` first doesn't prevent this. Should `prune` check again, or say why a set goes?
2. **`--damaged` removes more than broken data.** It removed a complete set that had only gained a lock file like Excel's, `~$rows.xlsx`. It also removed a folder of notes called set-20270107, and the next set was then set-20270108.
3. **A misspelled partner keeps the site on old data, with exit code 0.** The newest export had read from "B", and the folder is b. `stage` printed the step back, kept the old set and succeeded, so a scheduler wouldn't notice.
4. **A copy can be read by a different group.** A file with mode 0640 and group 1234 was copied with mode 0640 and the staging account's group.
5. **One bad export stops all staging until someone moves it.** That goes for a cut-off manifest in an old export, a newest export that fails its checksum although a good one is waiting, and numbering that starts again. An export dated 23 hours ahead was staged, and then blocked the next one, which needed `--allow-older` even once the first was gone.
6. **A set can lose a whole system and be called intact,** if the system is taken out of both set.json and exports/, and no other relies on it.
7. **A number is used again if the highest set is removed by hand.** With set-000003 deleted, `stage --allow-older` made another set-000003.

### What's called proved
The code is right in each case below. But in a scratch copy, these slips left all 112 claims proved, so README.md has to say less:
- `prune` syncs the folder before it makes the .used- file, and not after. **All 116 tests passed too** (the scripts weren't run).
- The highest set's number is worked out one too high, so that no .used- file is made. The tests caught this.
- A good set fails its check, so that `--damaged` removes it. The tests caught this.
- `verify --set` checks another set than the one named, or `verify` exits with 0 after a failed check. The tests caught both.

## 2027-01-08, at 7492b75
No bug was found. This review looked where the one above didn't, and left what's called proved alone.

Tried on the built program:
- 14,665 runs of `stage`, `activate`, `prune`, `list` and `verify`, each with one of four errors or a kill injected into one real file call, and then run again. No stored set or export changed, and ACTIVE always named the old set or the new one. The only good set that was wrongly removed went as in point 1 above.
- A process that's held to file modes (root with no capabilities): read-only exports and sites, unreadable folders, and five umasks. Also a limit of 16 open files, a limit on file size, and output that's closed or full.
- Options in other orders and repeated, folders reached through links and `..`, odd names for the standby folder, and 17 values of TZ.
- Newlines and direction marks in names, listed files called ACTIVE or set.json, a path 300 folders deep, an export of 30,000 folders (2.3 s), and odd spellings of numbers and times.

Not tried: real power cuts, a second account, and real network shares. Some of a share's refusals were injected instead. Without folder locks or syncs, `stage` and `prune` stop with an error.

### For the owner to decide
These add to the seven above. Each could hurt, and the worst comes first.
1. **A file that's kept private by an ACL is copied so that a group can read it.** The original had mode 0600, and an ACL that let one more account read it, as one might for the staging account. Its group had no access, but such a file's mode shows as 0640. The copy had mode 0640 and no ACL, so the staging account's group can read it. That keeps the mode, as NOTES.md says, but README.md says that only the staging account can recover from a private export.
2. **An export's empty folders are left out, with no warning.** With an empty pg_tblspc/ in an export, `stage` succeeded and the copy lacked it. A manifest can't list a folder, and making it in the set by hand made `verify` fail. Some systems, such as PostgreSQL, won't start without their empty folders.
3. **Two machines that share a standby folder may not wait for one another.** Stet's page on `io.lock` says that a folder's lock on NFS or SMB may only keep out programs on the same machine, and README.md gives no such limit. This was only imitated, by making one command's lock do nothing. `activate` then fell back to set-000001 while `prune --keep 1` removed it. Both exited with 0, and ACTIVE named a set that was gone.
4. **A set that I fell back from is later counted as one to keep.** I fell back from set-000003 to set-000002, and moved the unwanted export away. `stage` copied set-000002's exports again as set-000004, and `prune --keep 2` then kept the unwanted set as the only spare.
5. **An export that's delivered in the wrong shape keeps the site on old data, with exit code 0.** A loose 2.zip wasn't mentioned at all. An export with MANIFEST.JSON, and one that was a folder too deep, were called still arriving, which has no time limit.
6. **Anyone who can read the standby folder can hold up a fall back.** While another process held a shared `flock` on it, `activate` waited until that was released. It logs that it's waiting, but never gives up.
7. **Memory grows with every export that's kept, chosen or not.** With 100,000 files in each manifest, `preview` took 1 GiB for 30 exports and 3 GiB for 90 (6.4 s). At that rate, a month of hourly ones would need about 24 GiB.
