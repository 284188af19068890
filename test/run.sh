#!/bin/sh
# Tests the output and exit codes of the built program, $PROGRAM. It runs in an empty folder.
set -eu

# Runs a command, saves what it prints in the files out and err, and checks its exit code.
expect_exit() {
  expected_code=$1
  shift
  code=0
  "$@" > out 2> err || code=$?
  if [ "$code" != "$expected_code" ]; then
    echo "$*: expected exit code $expected_code, but got $code: $(cat err)"
    exit 1
  fi
}

expect_text() {
  grep -qF -- "$2" "$1" || { echo "expected '$2' in $1, but got: $(cat "$1")"; exit 1; }
}

cat > terms.json <<'END'
{"products": [{"name": "Café"}],
 "licenses": [{"id": "PO-1", "product": "Café", "quantity": 1, "version": "3"}]}
END

# One installation is described by a binary property list and by a tag in UTF-16.
mkdir -p in/mac
python3 - <<'END'
import pathlib, plistlib
info = {"CFBundleName": "Café", "CFBundleShortVersionString": "3.1", "CFBundlePackageType": "APPL"}
pathlib.Path("in/mac/Info.plist").write_bytes(plistlib.dumps(info, fmt=plistlib.FMT_BINARY))
pathlib.Path("in/mac/a.swidtag").write_text("<SoftwareIdentity name='Café' version='3.0'/>", "utf-16")
END
expect_exit 0 "$PROGRAM" terms.json in
expect_text out '1 needed, 1 licensed, 0 short, 0 unrecognized'
expect_text out 'mac/Info.plist: Café, version 3.1'
expect_text out 'mac/a.swidtag: Café, version 3.0'

# A report that can't be written mustn't look like one with no shortage.
if [ -w /dev/full ]; then
  expect_exit 2 sh -c '"$PROGRAM" terms.json in > /dev/full'
  expect_text err 'the report is incomplete'
fi

mkdir in/pc
cp in/mac/a.swidtag in/pc
expect_exit 1 "$PROGRAM" terms.json in
expect_text out '2 needed, 1 licensed, 1 short'

# Hostile files are reported, and neither hang the run nor lead it outside the inventory.
mkfifo in/pc/pipe.plist
ln -s ../../terms.json in/pc/outside.xml
python3 - <<'END'
import pathlib
entities = "".join(f"<!ENTITY e{n + 1} '{f'&e{n};' * 10}'>" for n in range(12))
pathlib.Path("in/pc/bomb.swidtag").write_text(
    f"<!DOCTYPE a [<!ENTITY e0 'ha'>{entities}]><SoftwareIdentity name='&e12;'/>")
END
expect_exit 3 "$PROGRAM" terms.json in
expect_text out '2 needed, 1 licensed, 1 short'
expect_text out 'pc/pipe.plist: not a regular file'
expect_text out 'pc/outside.xml: a link to nothing'
expect_text out 'pc/bomb.swidtag: limit on input amplification'

expect_exit 2 "$PROGRAM" terms.json missing
expect_text err 'no such file or folder'

expect_exit 0 "$PROGRAM" --help
expect_text out usage
