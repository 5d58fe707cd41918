#!/usr/bin/env python3
"""Checks the modes of copies on a real disk, since the simulated one has no ACLs."""
import hashlib
import json
import os
import struct
import subprocess
from pathlib import Path


def add_acl(path):
    """Gives the group's rights to user 4321 instead. The mode looks the same afterwards."""
    mode = path.stat().st_mode
    # The tags are for the owner, a named user, the group, the mask and everyone else.
    entries = [(1, mode >> 6), (2, mode >> 3), (4, 0), (16, mode >> 3), (32, mode)]
    acl = struct.pack("<I", 2) + b"".join(
        struct.pack("<HHi", tag, rights & 7, 4321 if tag == 2 else -1) for tag, rights in entries
    )
    os.setxattr(path, "system.posix_acl_access", acl)


def write_export(export, names):
    for name in names:
        (export / name).parent.mkdir(parents=True, exist_ok=True)
        (export / name).write_bytes(b"private")
    manifest = {
        "exported_at": "2025-01-04T02:00:00Z",
        "sequence": 1,
        "read": {},
        "files": {name: hashlib.sha256(b"private").hexdigest() for name in names},
    }
    (export / "manifest.json").write_text(json.dumps(manifest))


def stage(site, umask):
    """Returns the folder that has the copies."""
    subprocess.check_output([os.environ["PROGRAM"], "stage", "in", "--to", site], umask=umask)
    return site / "set-000001/exports"


def mode_of(path):
    return path.stat().st_mode & 0o777


export = Path("in/branch/1")
write_export(export, ["rows.csv"])
(export / "rows.csv").chmod(0o640)
add_acl(export / "rows.csv")
Path("site").mkdir()
copied = mode_of(stage(Path("site"), 0o022) / "branch/1/rows.csv")
assert copied == 0o600, oct(copied)
