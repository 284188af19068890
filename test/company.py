"""What the scripts here share: writing a company's files, and counting it with the built program."""
import json
import os
import pathlib
import plistlib
import re
import subprocess
import sys
import time
from typing import NamedTuple


def number_of_computers():
    """A script that uses this takes the number as its argument."""
    return int(sys.argv[1]) if len(sys.argv) > 1 else 1000


def write(path, contents):
    file = pathlib.Path("in", path)
    file.parent.mkdir(parents=True, exist_ok=True)
    file.write_bytes(contents)


def write_tag(path, name, version, attributes="", children=""):
    tag = f"<SoftwareIdentity name='{name}' version='{version}' {attributes}>{children}</SoftwareIdentity>"
    write(f"{path}.swidtag", tag.encode())


def write_plist(path, name, version):
    write(f"{path}.plist", plistlib.dumps({"CFBundleName": name, "CFBundleShortVersionString": version}))


def links(relation, tag_ids):
    return "".join(f"<Link rel='{relation}' href='swid:{tag_id}'/>" for tag_id in tag_ids)


def suite_products(suites):
    """Takes the names of each suite's components."""
    return [{"name": name, "components": [{"product": part} for part in parts]} for name, parts in suites.items()]


def bought(product, quantity, version="1", **terms):
    return {"product": product, "quantity": quantity, "version": version, **terms}


class Counted(NamedTuple):
    needed: int
    short: int
    report: str
    seconds: float


def count(title, products, licenses):
    """Runs the program. Its totals and exit code have to agree, with nothing unrecognized or unsettled."""
    numbered = [{"id": f"L{number}", **terms} for number, terms in enumerate(licenses)]
    pathlib.Path("terms.json").write_text(json.dumps({"products": products, "licenses": numbered}))
    start = time.monotonic()
    ran = subprocess.run([os.environ["PROGRAM"], "terms.json", "in"], capture_output=True, text=True)
    seconds = time.monotonic() - start

    assert ran.returncode in (0, 1), ran.stderr
    summary = ran.stdout.splitlines()[1]
    print(f"{title}: {summary}, in {seconds:.1f} s")
    totals = re.fullmatch(r"(\d+) needed, (\d+) licensed, (\d+) short, 0 unrecognized", summary)
    assert totals, summary
    needed, licensed, short = map(int, totals.groups())
    assert needed == licensed + short and ran.returncode == int(short > 0), summary
    assert "not settled" not in ran.stdout
    return Counted(needed, short, ran.stdout, seconds)
