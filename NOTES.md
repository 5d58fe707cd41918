# Notes

## Rules that must always hold
1. No chosen export relies on a later sequence number than its partner contains.
2. Each chosen export is the newest that can belong to a consistent set, and if there is a consistent set, it's found.
3. Every step back is explained, and the reason given is true.
4. `stage` never succeeds while a system with no folder holds back a newer export.
5. The previous set stays active until the next one is completely copied and has just been verified, even if the power fails.
6. The standby site never loses a system or goes back to older data, unless the user asks for that.
7. A set that's called intact, or is made active, holds its exports' manifests and listed files, and nothing else under exports/, apart from the harmless names.
8. No export dated more than 24 hours ahead is ever staged, and the answers of `list`, `verify`, `activate` and `prune` never depend on the clock.
9. Only `prune` removes a set, and only when it has just verified the active set, which always stays. It has also just verified N higher sets that stay, one of which is the active set, or else it was given `--damaged` and has just found that set damaged. A set that verifies, or a good one that can't be read, never counts as damaged for this.
10. The exports and the remaining sets never change, and a pruned set's number is never used again. Even after a kill, a power cut or a disk fault, no partly removed set is left under a set's name.
11. A copy's mode never lets in anyone, apart from its owner, whom the original shut out. The original's own owner never counts as shut out, since they can change its mode.

## Other rules
### Finding and choosing exports
- The newer of two exports has the higher sequence number, then the later time, and then the name that sorts last.
- Every folder at the top of the exports folder is a system, unless it's ignored. The set needs an export from each, so an empty one means that there's no set.
- Loose files, names that begin with a dot and the exact name lost+found are ignored where systems and exports are looked for, even if they can't be read. Any other symbolic link there, or one at a listed file, is an error. Inside an export or a stored set, lost+found is a name like any other.
- An export that had read from a system with no folder is stepped past, unless it had read up to 0, which means nothing. A loose file or an ignored folder of that name doesn't count as its folder.
- A missing system only fails the run if an export that's newer than the chosen one relies on it, and no other step back is a failure. Each is named on standard error with one such export, before anything is staged, so even if staging then fails. With no consistent set, only the steps name them.
- A manifest has to list at least one file, and not itself. Its unknown fields are ignored.
- The clock is read once, just before the exports are, and after any wait for another command. A future manifest is refused even with `--allow-older`, and the message gives both times in UTC.
- `preview` and `stage` both warn of what a chosen export's copy would lack, which doesn't change the exit code. A folder is only copied if a listed file is somewhere inside it.
- A folder that can't be searched for unlisted files only gets a warning, and isn't called empty. Nor is one that only holds unlisted files or empty folders, since those are named.

### Staging and activating
- The exports folder and the standby folder can't be inside one another.
- A new set is copied under a hidden name, and is then numbered after every set and .used- file.
- If the latest set, which is the one with the highest number, already holds the chosen exports, it's verified and not copied again. If it isn't intact, `stage` leaves it alone and copies a new one.
- An export that was made before the active set's needs `--allow-older` even if its number is higher, since it may be from before the numbering started again.
- If ACTIVE is missing, the comparison is with the latest set. If ACTIVE is there but can't be read, or the set.json or manifests of the set to compare with can't be, `--allow-older` is needed.
- `activate` needs `--allow-older` wherever `stage` would for the same exports. It verifies before it compares, so it never suggests that flag for a damaged set.
- A chosen export's missing or changed file is only found when `stage` copies it, and is named by its path in the exports folder. When a new copy fails its checksum, the original is read again to say which is at fault. If it can't be read by then, that's the failure that's reported.
- `stage` and `activate` can fail after their set has become active, as when the last line can't be printed. `verify` says which set is active.

### The modes of copies
- A copy belongs to the account that stages it, and has the group and default ACL of any new file in the standby folder. It doesn't keep its original's times.
- From the moment that it's made, each copied file and folder has its original's mode, less the umask, and exports/ has the exports folder's. A copied folder's owner always has full access.
- But if the copy's group isn't the original's, its group and everyone else each get only the rights that both had on the original. So 0640 and 0604 become 0600, and 0644 stays.
- If the original has an access ACL, the copy is for its owner alone. An NFSv4 ACL counts as one, and a share may show one on every file.
- If looking for an original's ACL is denied, as for a folder that can be searched but not read, it's taken to have one. On a disk with no extended attributes, it has none. Any other failure to look stops `stage`.
- A copy's mode is chosen for the group that its set's folder got. If it gets another group, which calls for a narrower mode, `stage` fails before it puts anything in that copy.
- A stored set is intact whatever its modes are. One with wider modes keeps them, even when `stage` reuses it.

### Checking stored sets
- A set's name is set- and a number that's padded with zeros to six digits, so set-4 and set-0000004 aren't. A file or a link with a set's name is a damaged set.
- A stored set is damaged if it isn't consistent, or if its set.json leaves out a folder of its exports/ whose name doesn't begin with a dot.
- A set isn't intact if a listed file is missing or changed, or if anything was added under its exports/, and `verify` names one such path. The harmless additions are names that begin with a dot, whatever is inside them, and files called exactly Thumbs.db or desktop.ini.
- Every folder that staging made is searched for additions, even one whose name begins with a dot. If one can't be listed, the set isn't intact.
- A name in a set has to be spelled as its manifest spells it. So a standby disk that changes names, as by merging Data/ with data/, can't hold such an export.
- `list` calls a set damaged even if it just can't be read, and exits with 0 only if the active set is intact. It and `verify --set` check sets whatever state ACTIVE is in.
- `list` and `verify` never wait for another command.
- `list` prints once it has checked everything, and shows the sets and the star as they are by then. It leaves out a set that was pruned meanwhile, and checks one that was staged meanwhile.
- `verify --set` has one message for a set that was pruned, earlier or meanwhile, and for one that never existed. If plain `verify` loses its set that way, it says so on standard error and starts again with the set that's active now, so it may print a second table.

### Pruning
- `--keep` is needed even with `--damaged`. An N below 1, or of 2^63 or more, is a wrong command line.
- Plain `prune` leaves the sets above the active one, and removes none if fewer than N are intact. `--damaged` removes damaged sets in both cases, and among the kept ones too.
- All the sets go in one order, lowest first. Names that aren't a set's stay, and links are removed but never followed.
- A dry run waits, checks, reports and exits as a real one does.
- `prune` checks sets from the active one down to the Nth intact one, and with `--damaged` those above the active one too. It checks each at most once, before it removes any.
- For `--damaged`, damage is something that's missing, changed, malformed, inconsistent, added or of the wrong kind. A set whose check ends in any other error isn't counted as intact, and stays unless plain `prune` would remove it. `--damaged` then does the rest of its work, and exits with 1.
- A check ends at its first failure, so a damaged set stays if a read fails before the damage is found. An error that says something is missing or of the wrong kind only counts as damage if looking up that path shows the same.
- Plain `prune` doesn't mention a set that fails its check. `--damaged` names each on standard error with its reason, lowest first, before it removes any. Damage isn't a failure of the run. If a removal fails, `prune` may have named sets that it never reached.
- Before the highest set is removed, an empty file such as .used-set-000006 is made. If it can't be, that's a failed removal, and the set stays. These files are never removed.
- A set is renamed, as to .removing-set-000001, before anything in it is removed, and the next `prune` frees what a crash left. A removal that fails stops `prune`, and the set may already have lost its name. Until what's left of it can be freed, each `prune` that isn't a dry run names that set and removes no other.
