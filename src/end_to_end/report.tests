// Licenses are used by their terms, and the report says how.
import server/scenarios { CommandResult }
import ../main { count_company }
import ../purchases { Deal, Deals, Install, Installs, least_shortage }
import ./company {
  File, bought, just_draw, lines_under, linked, plist_at, sample_files, sample_terms, tag_at,
  terms_text,
}

test "a whole report" with scenarios {
  files = sample_files() + [
    tag_at("pc/write", "Write", "16.0"),
    tag_at("pc/fix", "Fix", children: linked("patches", "o16")),
    tag_at("pc/setup", "Office", "17", more: "corpus='true'"),
    tag_at("pc/viewer", "Viewer", "1"),
    plist_at("mac/write", [("Name", "Write"), ("Version", "9.2")]),
    plist_at("mac/zap", [("Identifier", "org.zap"), ("Version", "4.0")]),
    File { path: "mac/settings.xml", text: "<settings/>" },
  ]
  expected = """
    License count for 2 computers on 2027-01-07
    3 needed, 2 licensed, 1 short, 1 unrecognized

    Needed
      Product                 Needed  Licensed  Short
      Draw (version unknown)       1         1      0
      Office 9                     1         0      1
      Office 16                    1         1      0

    Licenses
      License  Bought  Used  Spare  Terms
      PO-1          1     1      0  Office 16 back to 9
      PO-2          3     1      2  Draw, any version, through 2027-06-30

    Shortages
      Office 9: 1
        mac: nothing left of PO-1
          mac/write.plist: Write, version 9.2

    Unrecognized
      org.zap 4: 1
        mac
          mac/zap.plist: org.zap, version 4.0, id org.zap

    Licensed
      Draw (version unknown): 1
        pc: PO-2
          pc/draw.swidtag: Draw
      Office 16: 1
        pc: PO-1
          pc/office.swidtag: Office, version 16.0, id o16
          pc/write.swidtag: Write, version 16.0
          pc/fix.swidtag: Fix (patch)

    Free
      Viewer 1: 1
        pc
          pc/viewer.swidtag: Viewer, version 1

    Not installations
      pc/setup.swidtag: Office, version 17 (installer)

    Files that describe no software: 1

    """
  expect count_company(sample_terms(), files) == CommandResult { exit_code: 1, stdout: expected }
}

test "a license that has run out covers nothing, and isn't spare" with scenarios {
  (terms, files) = (sample_terms(), sample_files())
  expect count_company(terms, files, "terms.json in --on 2027-06-30").exit_code == 0
  later = count_company(terms, files, "terms.json in --on 2027-07-01")
  expect later.exit_code == 1 and later.stdout.contains("pc: no eligible license")
  expect later.stdout.contains(
    "PO-2          3     0      0  Draw, any version, expired 2027-06-30"
  )
}

test "expiry is judged today, unless another day is given" with scenarios {
  (last_day, exit_code) = each(("2027-03-01", 0), ("2027-02-28", 1))
  terms = sample_terms().replace("2027-06-30", last_day)
  ran = count_company(terms, sample_files(), "terms.json in")
  expect ran.stdout.starts_with("License count for 1 computer on 2027-03-01\n")
  expect ran.exit_code == exit_code
}

test "a license that expires is left spare, and an unknown version is short" with scenarios {
  terms = terms_text(just_draw, [
    bought("Y", "Draw", 2, "4", "'expires': '2027-06-30'"),
    bought("P", "Draw", 1, "5", "'downgrade_to': 'any'"),
  ])
  files = [
    tag_at("pc-1/draw", "Draw", "4.0", "draw-4"),
    tag_at("pc-1/zap", "Zap", "2.1", "zap"),
    tag_at("pc-2/draw", "Draw", id: "draw"),
  ]
  expected = """
    License count for 2 computers on 2027-01-07
    2 needed, 1 licensed, 1 short, 1 unrecognized

    Needed
      Product                 Needed  Licensed  Short
      Draw (version unknown)       1         0      1
      Draw 4                       1         1      0

    Licenses
      License  Bought  Used  Spare  Terms
      Y             2     0      2  Draw 4, through 2027-06-30
      P             1     1      0  Draw 5 or older

    Shortages
      Draw (version unknown): 1
        pc-2: no eligible license
          pc-2/draw.swidtag: Draw, id draw

    Unrecognized
      Zap 2: 1
        pc-1
          pc-1/zap.swidtag: Zap, version 2.1, id zap

    Licensed
      Draw 4: 1
        pc-1: P
          pc-1/draw.swidtag: Draw, version 4.0, id draw-4

    """
  expect count_company(terms, files) == CommandResult { exit_code: 1, stdout: expected }
}

test "a shortage names the first three of the keys that ran out" with scenarios {
  terms = terms_text(just_draw, ["K1", "K2", "K3", "K4"].map(id => bought(id, "Draw", 1, "4")))
  files = List.filled_by(5, at => tag_at("pc-{at + 1}/draw", "Draw", "4.0", "draw-4"))
  expected = """
    License count for 5 computers on 2027-01-07
    5 needed, 4 licensed, 1 short, 0 unrecognized

    Needed
      Product  Needed  Licensed  Short
      Draw 4        5         4      1

    Licenses
      License  Bought  Used  Spare  Terms
      K1            1     1      0  Draw 4
      K2            1     1      0  Draw 4
      K3            1     1      0  Draw 4
      K4            1     1      0  Draw 4

    Shortages
      Draw 4: 1
        pc-5: nothing left of K1, K2, K3 or 1 more
          pc-5/draw.swidtag: Draw, version 4.0, id draw-4

    Licensed
      Draw 4: 4
        pc-1: K1
          pc-1/draw.swidtag: Draw, version 4.0, id draw-4
        pc-2: K2
          pc-2/draw.swidtag: Draw, version 4.0, id draw-4
        pc-3: K3
          pc-3/draw.swidtag: Draw, version 4.0, id draw-4
        pc-4: K4
          pc-4/draw.swidtag: Draw, version 4.0, id draw-4

    """
  expect count_company(terms, files) == CommandResult { exit_code: 1, stdout: expected }
}

test "a file can't forge a line of the report" with scenarios {
  files = sample_files() + [tag_at("pc/a\nShortages", "x&#10;Shortages")]
  ran = count_company(sample_terms(), files)
  expect ran.stdout.contains("1 unrecognized") and not ran.stdout.contains("\nShortages")
}

// Versions in the files are 2 above the model's, and its day 1 is January 2.
fn license_for(id: Int, deal: Deal) -> Text {
  var more = "'downgrade_to': '{deal.newest + 2 - deal.back}'"
  if deal.only_on is some(computer) { more.add(", 'computers': ['pc{computer}']") }
  if deal.last_day is some(day) { more.add(", 'expires': '2027-01-0{day + 1}'") }
  bought("L{id}", "Draw", deal.quantity, "{deal.newest + 2}", more)
}

// Each installation has a tag, a property list and a patch.
fn files_for(installs: [Install]) -> List<File> {
  var files: List<File> = [tag_at("pc0/Viewer", "Viewer"), tag_at("pc0/Zap", "Zap")]
  for at, install in installs {
    (path, major) = ("pc{install.computer}/{at}", install.major + 2)
    files.push(tag_at(path, "Draw", "{major}"))
    files.push(plist_at(path, [("Name", "draw"), ("Version", "{major}.1")]))
    files.push(File { ..tag_at(path, "Draw", "9", more: "patch='true'"), path: "{path}.xml" })
  }

  files
}

// Returns a table's rows, each as its first few words.
fn rows_under(title: Str, printed: Str, width: Size) -> List<Text> {
  lines = lines_under(title, printed)
  lines[min(1, lines.size)..].map(line => line.words().list().first_items(width).join(" "))
}

// Returns each installation that a section lists, with the remark after its computer's name.
fn listed_under(title: Str, printed: Str) -> List<(Install, Text)> {
  var listed = List<(Install, Text)>(), major = 0
  for line in lines_under(title, printed) {
    (label, remark) = line.cut_text(": ")
    if label.strip_prefix("Draw ")?.to_int() is some(number) { major = number - 2 }
    if label.strip_prefix("pc")?.to_int() is some(computer) {
      listed.push((Install { computer, major }, remark else ""))
    }
  }

  listed
}

test "every printed number and the exit code agree with a plain model" (
  drawn: Installs,
  deals: Deals,
) with scenarios {
  set_time_limit(120s)
  licenses = List.filled_by(deals.size, id => license_for(id, deals[id]))
  terms = terms_text(`{'name': 'Draw'}, {'name': 'Viewer', 'free': true}`, licenses)
  ran = count_company(terms, files_for(drawn), "terms.json in --on 2027-01-02")
  installs = Set.of(drawn).keys()
  short = least_shortage(installs, deals)
  expect ran.exit_code == Int(short > 0)
  expect ran.stdout.lines()[1]
    == "{installs.size} needed, {installs.size - short} licensed, {short} short, 1 unrecognized"

  licensed = listed_under("Licensed", ran.stdout)
  without = listed_under("Shortages", ran.stdout).map(entry => entry.0)
  expect without.size == short and licensed.size == installs.size - short
  expect Set.of(without + licensed.map(entry => entry.0)) == Set.of(installs)

  var license_rows = List<Text>(), total_used = 0
  for id, deal in deals {
    users = licensed.filter(entry => entry.1 == "L{id}")
    expect users.size <= deal.quantity and users.all(entry => deal.allows(entry.0))
    spare = if deal.last_day == 0 { 0 } else { deal.quantity - users.size }
    license_rows.push("L{id} {deal.quantity} {users.size} {spare}")
    total_used += users.size
  }

  expect rows_under("Licenses", ran.stdout, 4) == license_rows and total_used == licensed.size

  var need_rows = List<Text>()
  for major in 0..=2 {
    needed = installs.count(install => install.major == major)
    missing = without.count(install => install.major == major)
    if needed > 0 {
      need_rows.push("Draw {major + 2} {needed} {needed - missing} {missing}")
    }
  }

  expect rows_under("Needed", ran.stdout, 5) == need_rows
  for at, install in drawn {
    for ending in ["swidtag", "plist", "xml"] {
      expect ran.stdout.count("pc{install.computer}/{at}.{ending}: ") == 1
    }
  }
}
