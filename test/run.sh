#!/bin/sh
# Tests the output and exit codes of the built program, $PROGRAM. It runs in an empty folder.
set -eu

# Runs a command, saves what it prints in the files out and err, and checks its exit code.
expect_exit() {
  expected_code=$1
  shift
  code=0
  "$@" > out 2> err || code=$?
  if [ "$code" != "$expected_code" ]; then
    echo "$*: expected exit code $expected_code, but got $code: $(cat err)"
    exit 1
  fi
}

expect_text() {
  grep -qF -- "$2" "$1" || { echo "expected '$2' in $1, but got: $(cat "$1")"; exit 1; }
}

# make_export SYSTEM SEQUENCE READ
make_export() {
  mkdir -p "in/$1/$2"
  echo "$1 up to $2" > "in/$1/$2/rows.csv"
  checksum=$(sha256sum < "in/$1/$2/rows.csv" | cut -d ' ' -f 1)
  cat > "in/$1/$2/manifest.json" <<END
{"exported_at": "2027-01-07T00:00:00Z", "sequence": $2, "read": {$3}, "files": {"rows.csv": "$checksum"}}
END
}

make_export 人事 40 ''
make_export documents 110 '"人事": 40'
make_export documents 120 '"人事": 45'

expect_exit 0 env TZ=JST-9 "$PROGRAM" preview in
expect_text out 'documents/120 had read 人事 up to 45, but 人事/40 ends at 40.'
expect_text out '  人事       40            40  2027-01-07 09:00 +0900'

mkdir site
expect_exit 0 "$PROGRAM" stage in --to site
diff -r in/documents/110 "site/$(cat site/ACTIVE)/exports/documents/110"
expect_exit 0 "$PROGRAM" verify site
expect_text out 'set-000001 is intact.'

# Opening this pipe would wait forever.
mkfifo site/set-000001/exports/人事/Thumbs.db
expect_exit 1 "$PROGRAM" verify site
expect_text err '"site/set-000001/exports/人事/Thumbs.db" was added to the set'

expect_exit 0 "$PROGRAM" --help
expect_text out usage
