// These tests run the real main on a simulated machine.
import server/scenarios { CommandResult, run_command, write_file }
import ./end_to_end/company {
  File, application_at, bought, just_draw, lines_under, linked, loose_draw, plist_at, refused,
  tag_at, tag_of_2009_at, terms_text,
}
import ./file_texts { software_id }
import ./purchases { Deal, Deals, Install, Installs, least_shortage }

pub fn count_company(
  terms: Str,
  files: [File],
  arguments: Str = "terms.json in --on 2027-01-07",
) -> CommandResult {
  var ran = CommandResult {}
  scenarios.run(main, autostart: false, () => {
    write_file("terms.json", terms)
    for file in files { write_file("in/{file.path}", file.text) }
    ran = run_command(arguments)
  })

  ran
}

fn sample_terms() -> Text {
  products = `
    {'name': 'Office', 'components': [{'product': 'Write'}]},
    {'name': 'Write'}, {'name': 'Draw'}, {'name': 'Viewer', 'free': true}
    `
  terms_text(products, [
    bought("PO-1", "Office", 1, "16", "'downgrade_to': '9'"),
    bought("PO-2", "Draw", 3, "any", "'expires': '2027-06-30'"),
  ])
}

fn sample_files() -> List<File> {
  [tag_at("pc/office", "Office", "16.0", "o16"), tag_at("pc/draw", "Draw")]
}

test "a whole report" with scenarios {
  files = sample_files() + [
    tag_at("pc/write", "Write", "16.0"),
    tag_at("pc/fix", "Fix", children: linked("patches", "o16")),
    tag_at("pc/setup", "Office", "17", more: "corpus='true'"),
    tag_at("pc/viewer", "Viewer", "1"),
    plist_at("mac/write", [("Name", "Write"), ("Version", "9.2")]),
    plist_at("mac/zap", [("Identifier", "org.zap"), ("Version", "4.0")]),
    File { path: "mac/settings.xml", text: "<settings/>" },
  ]
  expected = """
    License count for 2 computers on 2027-01-07
    3 needed, 2 licensed, 1 short, 1 unrecognized

    Needed
      Product                 Needed  Licensed  Short
      Draw (version unknown)       1         1      0
      Office 9                     1         0      1
      Office 16                    1         1      0

    Licenses
      License  Bought  Used  Spare  Terms
      PO-1          1     1      0  Office 16 back to 9
      PO-2          3     1      2  Draw, any version, through 2027-06-30

    Shortages
      Office 9: 1
        mac: nothing left of PO-1
          mac/write.plist: Write, version 9.2

    Unrecognized
      org.zap 4: 1
        mac
          mac/zap.plist: org.zap, version 4.0, id org.zap

    Licensed
      Draw (version unknown): 1
        pc: PO-2
          pc/draw.swidtag: Draw
      Office 16: 1
        pc: PO-1
          pc/office.swidtag: Office, version 16.0, id o16
          pc/write.swidtag: Write, version 16.0
          pc/fix.swidtag: Fix (patch)

    Free
      Viewer 1: 1
        pc
          pc/viewer.swidtag: Viewer, version 1

    Not installations
      pc/setup.swidtag: Office, version 17 (installer)

    Files that describe no software: 1

    """
  expect count_company(sample_terms(), files) == CommandResult { exit_code: 1, stdout: expected }
}

test "a license that has run out covers nothing, and isn't spare" with scenarios {
  (terms, files) = (sample_terms(), sample_files())
  expect count_company(terms, files, "terms.json in --on 2027-06-30").exit_code == 0
  later = count_company(terms, files, "terms.json in --on 2027-07-01")
  expect later.exit_code == 1 and later.stdout.contains("pc: no eligible license")
  expect later.stdout.contains(
    "PO-2          3     0      0  Draw, any version, expired 2027-06-30"
  )
}

test "expiry is judged today, unless another day is given" with scenarios {
  (last_day, exit_code) = each(("2027-03-01", 0), ("2027-02-28", 1))
  terms = sample_terms().replace("2027-06-30", last_day)
  ran = count_company(terms, sample_files(), "terms.json in")
  expect ran.stdout.starts_with("License count for 1 computer on 2027-03-01\n")
  expect ran.exit_code == exit_code
}

test "a damaged file is reported, and the rest are still counted" with scenarios {
  files = sample_files() + [File { path: "pc/bad.swidtag", text: "" }]
  day = each("2027-01-07", "2028-01-07")
  ran = count_company(sample_terms(), files, "terms.json in --on {day}")
  expect ran.exit_code == 3 and ran.stdout.contains("2 needed")
  expect ran.stdout.contains("may be wrong\n  pc/bad.swidtag: no element found")
}

test "a file can't forge a line of the report" with scenarios {
  files = sample_files() + [tag_at("pc/a\nShortages", "x&#10;Shortages")]
  ran = count_company(sample_terms(), files)
  expect ran.stdout.contains("1 unrecognized") and not ran.stdout.contains("\nShortages")
}

test "there's no report without sound terms and an inventory" with scenarios {
  (terms, files) = (sample_terms(), sample_files())
  expect count_company(terms, files, "nothing in") == refused("nothing: no such file or folder")
  expect count_company(terms, files, "terms.json nowhere")
    == refused("nowhere: no such file or folder")
  expect count_company(terms, files, "terms.json in --on 2027-02-30").exit_code == 2
  expect count_company(terms.replace("PO-2", "PO-1"), files)
    == refused("terms.json: license PO-1 is listed twice")
  expect count_company(terms.replace(": 3", ": -3"), files)
    == refused(`terms.json: "licenses[1].quantity": can't be negative`)
}

// Versions in the files are 2 above the model's, and its day 1 is January 2.
fn license_for(id: Int, deal: Deal) -> Text {
  var more = "'downgrade_to': '{deal.newest + 2 - deal.back}'"
  if deal.only_on is some(computer) { more.add(", 'computers': ['pc{computer}']") }
  if deal.last_day is some(day) { more.add(", 'expires': '2027-01-0{day + 1}'") }
  bought("L{id}", "Draw", deal.quantity, "{deal.newest + 2}", more)
}

// Each installation has a tag, a property list and a patch.
fn files_for(installs: [Install]) -> List<File> {
  var files: List<File> = [tag_at("pc0/Viewer", "Viewer"), tag_at("pc0/Zap", "Zap")]
  for at, install in installs {
    (path, major) = ("pc{install.computer}/{at}", install.major + 2)
    files.push(tag_at(path, "Draw", "{major}"))
    files.push(plist_at(path, [("Name", "draw"), ("Version", "{major}.1")]))
    files.push(File { ..tag_at(path, "Draw", "9", more: "patch='true'"), path: "{path}.xml" })
  }

  files
}

// Returns a table's rows, each as its first few words.
fn rows_under(title: Str, printed: Str, width: Size) -> List<Text> {
  lines = lines_under(title, printed)
  lines[min(1, lines.size)..].map(line => line.words().list().first_items(width).join(" "))
}

// Returns each installation that a section lists, with the remark after its computer's name.
fn listed_under(title: Str, printed: Str) -> List<(Install, Text)> {
  var listed = List<(Install, Text)>(), major = 0
  for line in lines_under(title, printed) {
    (label, remark) = line.cut_text(": ")
    if label.strip_prefix("Draw ")?.to_int() is some(number) { major = number - 2 }
    if label.strip_prefix("pc")?.to_int() is some(computer) {
      listed.push((Install { computer, major }, remark else ""))
    }
  }

  listed
}

test "every printed number and the exit code agree with a plain model" (
  drawn: Installs,
  deals: Deals,
) with scenarios {
  set_time_limit(120s)
  licenses = List.filled_by(deals.size, id => license_for(id, deals[id]))
  terms = terms_text(`{'name': 'Draw'}, {'name': 'Viewer', 'free': true}`, licenses)
  ran = count_company(terms, files_for(drawn), "terms.json in --on 2027-01-02")
  installs = Set.of(drawn).keys()
  short = least_shortage(installs, deals)
  expect ran.exit_code == Int(short > 0)
  expect ran.stdout.lines()[1]
    == "{installs.size} needed, {installs.size - short} licensed, {short} short, 1 unrecognized"

  licensed = listed_under("Licensed", ran.stdout)
  without = listed_under("Shortages", ran.stdout).map(entry => entry.0)
  expect without.size == short and licensed.size == installs.size - short
  expect Set.of(without + licensed.map(entry => entry.0)) == Set.of(installs)

  var license_rows = List<Text>(), total_used = 0
  for id, deal in deals {
    users = licensed.filter(entry => entry.1 == "L{id}")
    expect users.size <= deal.quantity and users.all(entry => deal.allows(entry.0))
    spare = if deal.last_day == 0 { 0 } else { deal.quantity - users.size }
    license_rows.push("L{id} {deal.quantity} {users.size} {spare}")
    total_used += users.size
  }

  expect rows_under("Licenses", ran.stdout, 4) == license_rows and total_used == licensed.size

  var need_rows = List<Text>()
  for major in 0..=2 {
    needed = installs.count(install => install.major == major)
    missing = without.count(install => install.major == major)
    if needed > 0 {
      need_rows.push("Draw {major + 2} {needed} {needed - missing} {missing}")
    }
  }

  expect rows_under("Needed", ran.stdout, 5) == need_rows
  for at, install in drawn {
    for ending in ["swidtag", "plist", "xml"] {
      expect ran.stdout.count("pc{install.computer}/{at}.{ending}: ") == 1
    }
  }
}

const draw_editions = `
  {'name': 'Draw Pro', 'found_by': [{'name': 'Draw', 'edition': 'Pro'}]}, {'name': 'Draw'}
  `

const pro_edition = "<Meta edition='Pro'/>"

const acme_regid = "regid.2001-01.com.acme"

test "an application whose tag gives an edition counts once" with scenarios {
  terms = terms_text(draw_editions, [bought("P", "Draw Pro", 3, "4", "'also_covers': ['Draw']")])
  files = [
    tag_at("mac-1/Draw.app/Contents/tag", "Draw", "4.0", "draw-4", pro_edition),
    tag_at("mac-2/Library/tag", "Draw", "4.0", "draw-4", pro_edition),
    tag_at("pc/new", "Draw", "4.0", "draw-4", pro_edition),
    tag_of_2009_at("pc/old", "Draw", 4, software_id("draw", acme_regid)),
    application_at("mac-1/Draw", "Draw", "4.0"),
    application_at("mac-2/Draw", "Draw", "4.2"),
  ]
  expected = """
    License count for 3 computers on 2027-01-07
    3 needed, 3 licensed, 0 short, 0 unrecognized

    Needed
      Product     Needed  Licensed  Short
      Draw Pro 4       3         3      0

    Licenses
      License  Bought  Used  Spare  Terms
      P             3     3      0  Draw Pro 4, also Draw

    Licensed
      Draw Pro 4: 3
        mac-1: P
          mac-1/Draw.app/Contents/Info.plist: Draw, version 4.0
          mac-1/Draw.app/Contents/tag.swidtag: Draw, version 4.0, edition Pro, id draw-4
        mac-2: P
          mac-2/Draw.app/Contents/Info.plist: Draw, version 4.2
          mac-2/Library/tag.swidtag: Draw, version 4.0, edition Pro, id draw-4
        pc: P
          pc/new.swidtag: Draw, version 4.0, edition Pro, id draw-4
          pc/old.swidtag: Draw, version 4.0.0.0, id draw

    """
  expect count_company(terms, files) == CommandResult { stdout: expected }
}

test "no edition comes from another release, from tags that differ or from an installer"
    with scenarios {
  terms = terms_text(draw_editions, [bought("P", "Draw Pro", 2, "4")])
  files = [
    tag_at("mac-1/pro", "Draw", "4.0", "pro-4", pro_edition),
    tag_at("mac-2/plain", "Draw", "4.0", "draw-4"),
    tag_at("mac-2/pro", "Draw", "4.0", "pro-4", pro_edition),
    tag_at("mac-3/setup", "Draw", "4.0", "setup", pro_edition, "corpus='true'"),
    application_at("mac-1/Draw", "Draw", "3.0"),
    application_at("mac-2/Draw", "Draw", "4.0"),
    application_at("mac-3/Draw", "Draw", "4.0"),
  ]
  expected = """
    License count for 3 computers on 2027-01-07
    5 needed, 2 licensed, 3 short, 0 unrecognized

    Needed
      Product     Needed  Licensed  Short
      Draw 3           1         0      1
      Draw 4           2         0      2
      Draw Pro 4       2         2      0

    Licenses
      License  Bought  Used  Spare  Terms
      P             2     2      0  Draw Pro 4

    Shortages
      Draw 3: 1
        mac-1: no eligible license
          mac-1/Draw.app/Contents/Info.plist: Draw, version 3.0
      Draw 4: 2
        mac-2: no eligible license
          mac-2/Draw.app/Contents/Info.plist: Draw, version 4.0
          mac-2/plain.swidtag: Draw, version 4.0, id draw-4
        mac-3: no eligible license
          mac-3/Draw.app/Contents/Info.plist: Draw, version 4.0

    Licensed
      Draw Pro 4: 2
        mac-1: P
          mac-1/pro.swidtag: Draw, version 4.0, edition Pro, id pro-4
        mac-2: P
          mac-2/pro.swidtag: Draw, version 4.0, edition Pro, id pro-4

    Not installations
      mac-3/setup.swidtag: Draw, version 4.0, edition Pro, id setup (installer)

    """
  expect count_company(terms, files) == CommandResult { exit_code: 1, stdout: expected }
}

test "a patch that's tagged in both formats needs no license" with scenarios {
  terms = terms_text(loose_draw, [bought("D", "Draw", 2, "4")])
  files = [
    tag_at("pc-1/draw", "Draw", "4.0", "draw-4"),
    tag_at("pc-1/fix", "Draw Fix", "1", "fix", linked("patches", "draw-4"), "patch='true'"),
    tag_of_2009_at("pc-1/old", "Draw Fix", 1, software_id("fix", acme_regid)),
    tag_of_2009_at("pc-2/draw", "Draw", 4, software_id("draw-4", acme_regid)),
    tag_at("pc-2/fix", "Draw", "4.0.1", "draw-4", more: "patch='true'"),
  ]
  expected = """
    License count for 2 computers on 2027-01-07
    2 needed, 2 licensed, 0 short, 0 unrecognized

    Needed
      Product  Needed  Licensed  Short
      Draw 4        2         2      0

    Licenses
      License  Bought  Used  Spare  Terms
      D             2     2      0  Draw 4

    Licensed
      Draw 4: 2
        pc-1: D
          pc-1/draw.swidtag: Draw, version 4.0, id draw-4
          pc-1/fix.swidtag: Draw Fix, version 1, id fix (patch)
          pc-1/old.swidtag: Draw Fix, version 1.0.0.0, id fix (patch)
        pc-2: D
          pc-2/draw.swidtag: Draw, version 4.0.0.0, id draw-4
          pc-2/fix.swidtag: Draw, version 4.0.1, id draw-4 (patch)

    """
  expect count_company(terms, files) == CommandResult { stdout: expected }
}

test "preferences and plug-ins with no package type need no license" with scenarios {
  terms = terms_text(just_draw, [bought("D", "Draw", 2, "4")])
  versions = [
    ("mac-1/Draw.app/Contents/Info", "4.0"),
    ("mac-1/Library/Preferences/com.acme.draw", "3.0"),
    ("mac-1/Library/QuickLook/Draw.qlgenerator/Contents/Info", "1.0"),
    ("mac-2/draw", "4.0"),
  ]
  files = versions.map(((path, version)) => {
    plist_at(path, [("Name", "Draw"), ("ShortVersionString", version)])
  })

  expected = """
    License count for 2 computers on 2027-01-07
    2 needed, 2 licensed, 0 short, 0 unrecognized

    Needed
      Product  Needed  Licensed  Short
      Draw 4        2         2      0

    Licenses
      License  Bought  Used  Spare  Terms
      D             2     2      0  Draw 4

    Licensed
      Draw 4: 2
        mac-1: D
          mac-1/Draw.app/Contents/Info.plist: Draw, version 4.0
        mac-2: D
          mac-2/draw.plist: Draw, version 4.0

    Files that describe no software: 2

    """
  expect count_company(terms, files) == CommandResult { stdout: expected }
}

test "a version that's too large isn't taken for the release beside it" with scenarios {
  terms = terms_text(just_draw, [bought("D", "Draw", 1, "1")])
  nines = "9".repeat(30)
  files = [tag_at("pc/a", "Draw", "1.0.{nines}", "a"), tag_at("pc/b", "Draw", "{nines}", "b")]
  expected = """
    License count for 1 computer on 2027-01-07
    1 needed, 1 licensed, 0 short, 0 unrecognized

    Not read, so the counts may be wrong
      pc/b.swidtag: the version is too large

    Needed
      Product  Needed  Licensed  Short
      Draw 1        1         1      0

    Licenses
      License  Bought  Used  Spare  Terms
      D             1     1      0  Draw 1

    Licensed
      Draw 1: 1
        pc: D
          pc/a.swidtag: Draw, version 1.0.999999999999999999999999999999, id a

    """
  expect count_company(terms, files) == CommandResult { exit_code: 3, stdout: expected }
}
