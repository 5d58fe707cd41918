# Reviews

## 2027-01-08, at 76afa47
No bug was found.

Tried on the built program:
- Japanese, Shift-JIS and other odd names, extreme times and sequence numbers, a repeated key, a byte order mark, and a system that reads from itself.
- Files cut short, links and pipes in a set and at ACTIVE, an export replaced while it's copied, staging from a stored set, and one standby folder inside another.
- 400 random sites with seven kinds of damage, against a separate model of `prune`, with and without `--damaged` and `--dry-run`. The lines, the sets that stayed and the next set's number all matched.
- A minute of `stage`, `activate`, `prune --damaged`, `list` and `verify` at once, with about 1,000 kills. No good set was called damaged. Signals and a leased file didn't cost a set either.
- Size: 78,840 exports, nearly all stepped past (1.2 s), 302 systems (1.6 s), an export of 100,000 files (5.6 s), and a file of over 4 GiB (8.4 s).

Not tried: real power cuts, network shares, and an account that permissions hold back.

### For the owner to decide
README.md or NOTES.md allows each of these, but each could hurt. All were seen, and the worst comes first.
1. **One passing read error costs a good set.** With three intact sets, `list` was clean and the dry run said "Nothing to remove." With one I/O error injected into a read of set-000002, `prune --keep 3 --damaged` then removed it, gave no reason and exited with 0. So running `list` first doesn't prevent this. Should `prune` check again, or say why a set goes?
2. **`--damaged` removes more than broken data.** It removed a complete set that had only gained a lock file like Excel's, `~$rows.xlsx`. It also removed a folder of notes called set-20270107, and the next set was then set-20270108.
3. **A misspelled partner keeps the site on old data, with exit code 0.** The newest export had read from "B", and the folder is b. `stage` printed the step back, kept the old set and succeeded, so a scheduler wouldn't notice.
4. **A copy can be read by a different group.** A file with mode 0640 and group 1234 was copied with mode 0640 and the staging account's group.
5. **One bad export stops all staging until someone moves it.** That goes for a cut-off manifest in an old export, a newest export that fails its checksum although a good one is waiting, and numbering that starts again. An export dated 23 hours ahead was staged, and then blocked the next one, which needed `--allow-older` even once the first was gone.
6. **A set can lose a whole system and be called intact,** if the system is taken out of both set.json and exports/, and no other relies on it.
7. **A number is used again if the highest set is removed by hand.** With set-000003 deleted, `stage --allow-older` made another set-000003.

### What's called proved
The code is right in each case below. But in a scratch copy, these slips left all 112 claims proved, so README.md has to say less:
- `prune` syncs the folder before it makes the .used- file, and not after. **All 116 tests passed too** (the scripts weren't run).
- The highest set's number is worked out one too high, so that no .used- file is made. The tests caught this.
- A good set fails its check, so that `--damaged` removes it. The tests caught this.
- `verify --set` checks another set than the one named, or `verify` exits with 0 after a failed check. The tests caught both.
