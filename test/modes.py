#!/usr/bin/env python3
"""Checks the modes of copies on a real disk, since the simulated one has no ACLs."""
import hashlib
import itertools
import json
import os
import struct
import subprocess
import sys
from pathlib import Path


def add_acl(path, kind="access"):
    """Gives the group's rights to user 4321 instead. The mode looks the same afterwards."""
    mode = path.stat().st_mode
    # The tags are for the owner, a named user, the group, the mask and everyone else.
    entries = [(1, mode >> 6), (2, mode >> 3), (4, 0), (16, mode >> 3), (32, mode)]
    acl = struct.pack("<I", 2) + b"".join(
        struct.pack("<HHi", tag, rights & 7, 4321 if tag == 2 else -1) for tag, rights in entries
    )
    os.setxattr(path, f"system.posix_acl_{kind}", acl)


def write_export(export, names):
    for name in names:
        (export / name).parent.mkdir(parents=True, exist_ok=True)
        (export / name).write_bytes(b"private")
    manifest = {
        "exported_at": "2025-01-04T02:00:00Z",
        "sequence": 1,
        "read": {},
        "files": {name: hashlib.sha256(b"private").hexdigest() for name in names},
    }
    (export / "manifest.json").write_text(json.dumps(manifest))


def stage(site, umask):
    """Returns the folder that has the copies."""
    subprocess.check_output([os.environ["PROGRAM"], "stage", "in", "--to", site], umask=umask)
    return site / "set-000001/exports"


def mode_of(path):
    return path.stat().st_mode & 0o777


def expected_mode(original, copy):
    owner, group, others = (mode_of(original) >> shift & 7 for shift in (6, 3, 0))
    if "system.posix_acl_access" in os.listxattr(original):
        group = others = 0
    elif copy.stat().st_gid != original.stat().st_gid:
        group = others = group & others
    return (7 if original.is_dir() else owner) << 6 | group << 3 | others


export = Path("in/branch/1")
write_export(export, ["rows.csv"])
(export / "rows.csv").chmod(0o640)
add_acl(export / "rows.csv")
Path("site").mkdir()
copied = mode_of(stage(Path("site"), 0o022) / "branch/1/rows.csv")
assert copied == 0o600, oct(copied)

if os.geteuid() != 0:
    print("Skipping the rest, since only root can give a file any group.")
    sys.exit()

# Each combination has a folder, with a file in it. A default ACL isn't an access ACL.
cases = list(itertools.product(range(0o100), (os.getegid(), 1234), ("", "access", "default")))
export = Path("in/staffing/1")
write_export(export, [f"{at}/rows.csv" for at in range(len(cases))])
for at, (access, group, acl) in enumerate(cases):
    for path in (export / f"{at}/rows.csv", export / f"{at}"):
        os.chown(path, -1, group)
        path.chmod(0o500 | access)
        if acl == "access" or (acl and path.is_dir()):
            add_acl(path, acl)

inbox = Path("in")
os.chown(inbox, -1, 1234)
inbox.chmod(0o751)

# With the set-group-ID bit, copies get the standby folder's group.
sites = [(0o755, 1234, 0), (0o2755, 1234, 0o022), (0o2755, 99, 0o003), (0o2755, 1234, 0)]
for at, (mode, group, umask) in enumerate(sites):
    site = Path(f"site{at}")
    site.mkdir()
    os.chown(site, -1, group)
    site.chmod(mode)
    if at == len(sites) - 1:
        add_acl(inbox)

    copies = stage(site, umask)
    for original in [inbox, *inbox.rglob("*")]:
        copy = copies / original.relative_to(inbox)
        assert copy.stat().st_gid == (group if mode & 0o2000 else os.getegid()), copy
        assert mode_of(copy) == expected_mode(original, copy) & ~umask, (copy, oct(mode_of(copy)))
