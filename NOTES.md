# Notes

## Open questions
- **What does an export look like?** The spec gives no format. Here it's a folder with a manifest, as README.md describes, and it's a full export: one with sequence number 120 contains everything up to 120. Incremental exports would need another design.
- **Should a damaged export be stepped past?** Here it stops the run, so that somebody has it sent again, and the previous set stays active. Stepping past it would hide a broken feed.
- **Can a system's sequence numbers start again?** Here they can't. If a later export has a lower number, the run stops, since other systems' references to those numbers would be ambiguous.
- **How long are old sets kept?** Here forever. Somebody has to remove them before the standby disk fills.

## Rules that must always hold
1. No chosen export relies on a later sequence number than its partner contains.
2. Each chosen export is the newest that can belong to a consistent set, and if there is a consistent set, it's found.
3. Every step back is explained, and the reason given is true.
4. The previous recovery set stays active until the new one is completely copied and verified, even if the power fails.
5. The exports and the earlier recovery sets are never changed or removed.
6. The standby site never loses a system or goes back to older data, unless I ask for that.
