#!/usr/bin/env python3
"""Lists a month of hourly sets, falls back to one, and prunes them while they're being read."""
import hashlib
import json
import os
import shutil
import subprocess
from pathlib import Path

SETS = 31 * 24


def start(*arguments):
    return subprocess.Popen(
        [os.environ["PROGRAM"], *arguments],
        env={**os.environ, "TZ": "JST-9"},
        stdout=subprocess.PIPE,
        stderr=subprocess.PIPE,
        text=True,
    )


def finish(process, exit_code=0):
    try:
        stdout, stderr = process.communicate(timeout=120)
    finally:
        process.kill()
    assert process.returncode == exit_code, stderr
    return stdout.splitlines()


def run(*arguments, exit_code=0):
    return finish(start(*arguments), exit_code)


def name(number):
    return f"set-{number:06}"


export = Path("in/branch/1")
export.mkdir(parents=True)
rows = os.urandom(100_000)
(export / "rows.csv").write_bytes(rows)
manifest = {
    "exported_at": "2025-01-04T02:00:00Z",
    "sequence": 1,
    "read": {},
    "files": {"rows.csv": hashlib.sha256(rows).hexdigest()},
}
(export / "manifest.json").write_text(json.dumps(manifest))

site = Path("site")
site.mkdir()
run("stage", "in", "--to", "site")
for number in range(5, SETS + 1):
    shutil.copytree(site / name(1), site / name(number))

# Opening a pipe would wait forever, and following the last link would lose the exports.
os.mkfifo("pipe")
os.mkfifo(site / name(2))
(site / name(3)).symlink_to("../pipe")
(site / name(4)).symlink_to("../in")

run("activate", "site", "--set", name(SETS))
(site / name(SETS) / "exports/branch/1/rows.csv").write_text("garbled")
listed = run("list", "site", exit_code=1)
assert len(listed) == SETS and listed[0] == f"* {name(SETS)}  damaged"
assert listed[1] == f"  {name(SETS - 1)}  intact   oldest export 2025-01-04 11:00 +0900"
assert run("prune", "site", "--keep", "2", exit_code=1) == []

run("activate", "site", "--set", name(SETS - 1))
damaged = {f"  {name(number)}  damaged" for number in (2, 3, 4, SETS)}
readers = [start("list", "site") for _ in range(3)]
pruned = run("prune", "--keep", "2", "site")
assert pruned == [f"{name(number)} was removed." for number in range(1, SETS - 2)]
for reader in readers:
    assert {line for line in finish(reader) if "damaged" in line} <= damaged

assert sorted(os.listdir(site)) == ["ACTIVE", name(SETS - 2), name(SETS - 1), name(SETS)]

# The garbled set is still above the active one, and now it's not the only damaged one there.
for number in range(SETS + 1, 2 * SETS):
    shutil.copytree(site / name(SETS - number % 2), site / name(number))
os.mkfifo(site / name(2 * SETS))
(site / name(2 * SETS + 1)).symlink_to("../in")

pruned = run("prune", "site", "--keep", "2", "--damaged")
gone = [*range(SETS, 2 * SETS + 1, 2), 2 * SETS + 1]
assert pruned == [f"{name(number)} was removed." for number in gone]
listed = run("list", "site")
assert len(listed) == SETS // 2 + 2 and all("intact" in line for line in listed)

(site / name(2 * SETS - 1) / "set.json").unlink()
assert run("stage", "in", "--to", "site")[-1].startswith(f"{name(2 * SETS + 2)} was copied")
assert (export / "rows.csv").read_bytes() == rows
