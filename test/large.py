#!/usr/bin/env python3
"""Stages from a year of hourly exports in which only the first hour's agree, one of them large."""
import hashlib
import json
import os
import subprocess
from datetime import datetime, timedelta
from pathlib import Path

HOURS = 365 * 24
START = datetime.fromisoformat("2026-01-01T00:00:00+09:00")
PARTNERS = {"branch": "documents", "documents": "staffing", "staffing": "branch"}


def write_export(system, sequence, read, files):
    folder = Path("in", system, str(sequence))
    folder.mkdir(parents=True)
    for name, contents in files.items():
        (folder / name).write_bytes(contents)
    manifest = {
        "exported_at": (START + timedelta(hours=sequence)).isoformat(),
        "sequence": sequence,
        "read": {PARTNERS[system]: read},
        "files": {name: hashlib.sha256(contents).hexdigest() for name, contents in files.items()},
    }
    (folder / "manifest.json").write_text(json.dumps(manifest))


def run(*arguments):
    return subprocess.check_output([os.environ["PROGRAM"], *arguments], text=True)


dump = os.urandom(200_000_001)
write_export("branch", 1, 1, {"dump": dump})
write_export("documents", 1, 1, {f"{number}.txt": b"%d" % number for number in range(5000)})
write_export("staffing", 1, 1, {"empty": b""})
for system in PARTNERS:
    for sequence in range(2, HOURS + 1):
        write_export(system, sequence, sequence + 1, {"rows.csv": b""})

Path("site").mkdir()
staged = run("stage", "in", "--to", "site")
assert staged.count(" had read ") == 3 * (HOURS - 1)
assert Path("site/set-000001/exports/branch/1/dump").read_bytes() == dump
assert len(os.listdir("site/set-000001/exports/documents/1")) == 5001
assert run("verify", "site").endswith("set-000001 is intact.\n")
