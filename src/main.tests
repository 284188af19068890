// These tests run the real main on a simulated machine.
import random
import server/scenarios { CommandResult, run_command, write_file }
import ./file_texts { plist_text, software_id, tag_text, tag_text_of_2009 }
import ./purchases { Deal, Deals, Install, Installs, least_shortage }

const terms_text = `
  {
    "products": [
      {"name": "Office", "components": [{"product": "Write"}]},
      {"name": "Write"}, {"name": "Draw"}, {"name": "Viewer", "free": true}
    ],
    "licenses": [
      {"id": "PO-1", "product": "Office", "quantity": 1, "version": "16", "downgrade_to": "9"},
      {"id": "PO-2", "product": "Draw", "quantity": 3, "version": "any", "expires": "2027-06-30"}
    ]
  }
  `

fn with_tool(scene: fn()) {
  scenarios.run(main, autostart: false, () => {
    write_file("terms.json", terms_text)
    write_file("in/pc/office.swidtag", tag_text("name='Office' version='16.0' tagId='o16'"))
    write_file("in/pc/draw.swidtag", tag_text("name='Draw'"))
    scene()
  })
}

fn count_on(day: Str) -> CommandResult { run_command("terms.json in --on {day}") }

test "a whole report" with scenarios {
  with_tool(() => {
    write_file("in/pc/write.swidtag", tag_text("name='Write' version='16.0'"))
    write_file("in/pc/fix.swidtag", tag_text("name='Fix'", "<Link rel='patches' href='swid:o16'/>"))
    write_file("in/pc/setup.swidtag", tag_text("name='Office' version='17' corpus='true'"))
    write_file("in/pc/viewer.swidtag", tag_text("name='Viewer' version='1'"))
    write_file("in/mac/write.plist", plist_text([("Name", "Write"), ("Version", "9.2")]))
    write_file("in/mac/zap.plist", plist_text([("Identifier", "org.zap"), ("Version", "4.0")]))
    write_file("in/mac/settings.xml", "<settings/>")
    expected = """
      License count for 2 computers on 2027-01-07
      3 needed, 2 licensed, 1 short, 1 unrecognized

      Needed
        Product                 Needed  Licensed  Short
        Draw (version unknown)       1         1      0
        Office 9                     1         0      1
        Office 16                    1         1      0

      Licenses
        License  Bought  Used  Spare  Terms
        PO-1          1     1      0  Office 16 back to 9
        PO-2          3     1      2  Draw, any version, through 2027-06-30

      Shortages
        Office 9: 1
          mac: nothing left of PO-1
            mac/write.plist: Write, version 9.2

      Unrecognized
        org.zap 4: 1
          mac
            mac/zap.plist: org.zap, version 4.0, id org.zap

      Licensed
        Draw (version unknown): 1
          pc: PO-2
            pc/draw.swidtag: Draw
        Office 16: 1
          pc: PO-1
            pc/office.swidtag: Office, version 16.0, id o16
            pc/write.swidtag: Write, version 16.0
            pc/fix.swidtag: Fix (patch)

      Free
        Viewer 1: 1
          pc
            pc/viewer.swidtag: Viewer, version 1

      Not installations
        pc/setup.swidtag: Office, version 17 (installer)

      Files that describe no software: 1

      """
    expect count_on("2027-01-07") == CommandResult { exit_code: 1, stdout: expected }
  })
}

test "a license that has run out covers nothing, and isn't spare" with scenarios {
  with_tool(() => {
    expect count_on("2027-06-30").exit_code == 0
    later = count_on("2027-07-01")
    expect later.exit_code == 1 and later.stdout.contains("pc: no eligible license")
    expect later.stdout.contains(
      "PO-2          3     0      0  Draw, any version, expired 2027-06-30"
    )
  })
}

test "expiry is judged today, unless another day is given" with scenarios {
  with_tool(() => {
    (last_day, exit_code) = each(("2027-03-01", 0), ("2027-02-28", 1))
    write_file("terms.json", terms_text.replace("2027-06-30", last_day))
    ran = run_command("terms.json in")
    expect ran.stdout.starts_with("License count for 1 computer on 2027-03-01\n")
    expect ran.exit_code == exit_code
  })
}

test "a damaged file is reported, and the rest are still counted" with scenarios {
  with_tool(() => {
    write_file("in/pc/bad.swidtag", "")
    ran = count_on(each("2027-01-07", "2028-01-07"))
    expect ran.exit_code == 3 and ran.stdout.contains("2 needed")
    expect ran.stdout.contains("may be wrong\n  pc/bad.swidtag: no element found")
  })
}

test "a file can't forge a line of the report" with scenarios {
  with_tool(() => {
    write_file("in/pc/a\nShortages.swidtag", tag_text("name='x&#10;Shortages'"))
    ran = count_on("2027-01-07")
    expect ran.stdout.contains("1 unrecognized") and not ran.stdout.contains("\nShortages")
  })
}

fn refused(message: Str) -> CommandResult {
  CommandResult { exit_code: 2, stderr: "licensecount: {message}\n" }
}

test "there's no report without sound terms and an inventory" with scenarios {
  with_tool(() => {
    expect run_command("nothing in") == refused("nothing: no such file or folder")
    expect run_command("terms.json nowhere") == refused("nowhere: no such file or folder")
    expect count_on("2027-02-30").exit_code == 2
    write_file("terms.json", terms_text.replace("PO-2", "PO-1"))
    expect run_command("terms.json in") == refused("terms.json: license PO-1 is listed twice")
    write_file("terms.json", terms_text.replace(": 3", ": -3"))
    expect run_command("terms.json in")
      == refused(`terms.json: "licenses[1].quantity": can't be negative`)
  })
}

// Versions in the files are 2 above the model's, and its day 1 is January 2.
fn license_text(id: Int, deal: Deal) -> Text {
  var fields = "'id': 'L{id}', 'product': 'Draw', 'quantity': {deal.quantity}"
  fields.add(", 'version': '{deal.newest + 2}', 'downgrade_to': '{deal.newest + 2 - deal.back}'")
  if deal.only_on is some(computer) { fields.add(", 'computers': ['pc{computer}']") }
  if deal.last_day is some(day) { fields.add(", 'expires': '2027-01-0{day + 1}'") }
  "\{{fields}}"
}

// Each installation has a tag, a property list and a patch.
fn write_company(installs: [Install], deals: [Deal]) {
  licenses = List.filled_by(deals.size, id => license_text(id, deals[id])).join(", ")
  products = "\{'name': 'Draw'}, \{'name': 'Viewer', 'free': true}"
  write_file(
    "terms.json",
    "\{'products': [{products}], 'licenses': [{licenses}]}".replace("'", "\""),
  )
  for name in ["Viewer", "Zap"] {
    write_file("in/pc0/{name}.swidtag", tag_text("name='{name}'"))
  }

  for at, install in installs {
    (computer, major) = (install.computer, install.major + 2)
    write_file("in/pc{computer}/{at}.swidtag", tag_text("name='Draw' version='{major}'"))
    write_file("in/pc{computer}/{at}.plist", plist_text([
      ("Name", "draw"),
      ("Version", "{major}.1"),
    ]))
    write_file("in/pc{computer}/{at}.xml", tag_text("name='Draw' version='9' patch='true'"))
  }
}

fn lines_under(title: Str, printed: Str) -> List<Text> {
  rest = printed.cut_text("\n\n{title}\n").1 else return []
  rest.cut_text("\n\n").0.lines().map(line => copy line.trim())
}

// Returns a table's rows, each as its first few words.
fn rows_under(title: Str, printed: Str, width: Size) -> List<Text> {
  lines = lines_under(title, printed)
  lines[min(1, lines.size)..].map(line => line.words().list().first_items(width).join(" "))
}

// Returns each installation that a section lists, with the remark after its computer's name.
fn listed_under(title: Str, printed: Str) -> List<(Install, Text)> {
  var listed = List<(Install, Text)>(), major = 0
  for line in lines_under(title, printed) {
    (label, remark) = line.cut_text(": ")
    if label.strip_prefix("Draw ")?.to_int() is some(number) { major = number - 2 }
    if label.strip_prefix("pc")?.to_int() is some(computer) {
      listed.push((Install { computer, major }, remark else ""))
    }
  }

  listed
}

test "every printed number and the exit code agree with a plain model" (
  drawn: Installs,
  deals: Deals,
) with scenarios {
  set_time_limit(120s)
  scenarios.run(main, autostart: false, () => {
    write_company(drawn, deals)
    ran = count_on("2027-01-02")
    installs = Set.of(drawn).keys()
    short = least_shortage(installs, deals)
    expect ran.exit_code == Int(short > 0)
    expect ran.stdout.lines()[1]
      == "{installs.size} needed, {installs.size - short} licensed, {short} short, 1 unrecognized"

    licensed = listed_under("Licensed", ran.stdout)
    without = listed_under("Shortages", ran.stdout).map(entry => entry.0)
    expect without.size == short and licensed.size == installs.size - short
    expect Set.of(without + licensed.map(entry => entry.0)) == Set.of(installs)

    var license_rows = List<Text>(), total_used = 0
    for id, deal in deals {
      users = licensed.filter(entry => entry.1 == "L{id}")
      expect users.size <= deal.quantity and users.all(entry => deal.allows(entry.0))
      spare = if deal.last_day == 0 { 0 } else { deal.quantity - users.size }
      license_rows.push("L{id} {deal.quantity} {users.size} {spare}")
      total_used += users.size
    }

    expect rows_under("Licenses", ran.stdout, 4) == license_rows and total_used == licensed.size

    var need_rows = List<Text>()
    for major in 0..=2 {
      needed = installs.count(install => install.major == major)
      missing = without.count(install => install.major == major)
      if needed > 0 {
        need_rows.push("Draw {major + 2} {needed} {needed - missing} {missing}")
      }
    }

    expect rows_under("Needed", ran.stdout, 5) == need_rows
    for at, install in drawn {
      for ending in ["swidtag", "plist", "xml"] {
        expect ran.stdout.count("pc{install.computer}/{at}.{ending}: ") == 1
      }
    }
  })
}

// Counts a company with these terms, in which ' stands for ", these tags and any other files.
fn count_company(terms: Str, files: [(Text, Text)], others: [(Text, Text)] = []) -> CommandResult {
  var ran = CommandResult {}
  scenarios.run(main, autostart: false, () => {
    write_file("terms.json", terms.replace("'", "\""))
    for (name, text) in files { write_file("in/{name}.swidtag", text) }
    for (path, text) in others { write_file("in/{path}", text) }
    ran = count_on("2027-01-07")
  })

  ran
}

fn acme_tag(name: Str, version: Str, parent: Str = "") -> Text {
  var children = "<Entity name='Acme' role='softwareCreator tagCreator'/>"
  if parent != "" { children.add("<Link rel='parent' href='swid:{parent}'/>") }
  tag_text("name='{name}' tagId='{name.lower_ascii()}' version='{version}'", children)
}

test "a suite that names its own component as its parent still needs a license" with scenarios {
  terms = `
    {'products': [
       {'name': 'Office', 'components': [{'product': 'Draw'}]},
       {'name': 'Draw', 'sold_separately': true}],
     'licenses': [{'id': 'D', 'product': 'Draw', 'quantity': 1, 'version': '15'}]}
    `
  files: List<(Text, Text)> = [
    ("pc/a", acme_tag("Office", "16", "draw")),
    ("pc/b", acme_tag("Draw", "15")),
  ]
  expected = """
    License count for 1 computer on 2027-01-07
    2 needed, 1 licensed, 1 short, 0 unrecognized

    Needed
      Product    Needed  Licensed  Short
      Draw 15         1         1      0
      Office 16       1         0      1

    Licenses
      License  Bought  Used  Spare  Terms
      D             1     1      0  Draw 15

    Shortages
      Office 16: 1
        pc: no eligible license
          pc/a.swidtag: Office, version 16, publisher Acme, id office

    Licensed
      Draw 15: 1
        pc: D
          pc/b.swidtag: Draw, version 15, publisher Acme, id draw

    """
  expect count_company(terms, files) == CommandResult { exit_code: 1, stdout: expected }
}

test "a paid program isn't free for being linked to a component of a free suite" with scenarios {
  terms = `
    {'products': [
       {'name': 'Starter', 'components': [{'product': 'Draw'}], 'free': true},
       {'name': 'Draw', 'sold_separately': true}, {'name': 'Plot'}],
     'licenses': []}
    `
  files: List<(Text, Text)> = [
    ("pc/a", acme_tag("Starter", "1")),
    ("pc/b", acme_tag("Draw", "1")),
    ("pc/c", acme_tag("Plot", "2", "draw")),
  ]
  expected = """
    License count for 1 computer on 2027-01-07
    1 needed, 0 licensed, 1 short, 0 unrecognized

    Needed
      Product  Needed  Licensed  Short
      Plot 2        1         0      1

    Shortages
      Plot 2: 1
        pc: no eligible license
          pc/c.swidtag: Plot, version 2, publisher Acme, id plot

    Free
      Starter 1: 1
        pc
          pc/a.swidtag: Starter, version 1, publisher Acme, id starter
          pc/b.swidtag: Draw, version 1, publisher Acme, id draw

    """
  expect count_company(terms, files) == CommandResult { exit_code: 1, stdout: expected }
}

test "a link of 2009 doesn't reach another publisher's tag" with scenarios {
  terms = `
    {'products': [{'name': 'Big'}, {'name': 'Plot'}],
     'licenses': [{'id': 'B', 'product': 'Big', 'quantity': 1, 'version': '1'}]}
    `
  (acme, zenith) = ("regid.1990-01.com.example.acme", "regid.2001-05.org.example.zenith")
  big = "<software_creator><name>Acme</name></software_creator>{software_id("suite", acme)}"
  plot = "<software_creator><name>Zenith</name></software_creator>{software_id("plot", zenith)}"
    + "<component_of>{software_id("suite", zenith)}</component_of>"
  files: List<(Text, Text)> = [
    ("pc/a", tag_text_of_2009("Big", 1, big)),
    ("pc/b", tag_text_of_2009("Plot", 2, plot)),
  ]
  expected = """
    License count for 1 computer on 2027-01-07
    2 needed, 1 licensed, 1 short, 0 unrecognized

    Needed
      Product  Needed  Licensed  Short
      Big 1         1         1      0
      Plot 2        1         0      1

    Licenses
      License  Bought  Used  Spare  Terms
      B             1     1      0  Big 1

    Shortages
      Plot 2: 1
        pc: no eligible license
          pc/b.swidtag: Plot, version 2.0.0.0, publisher Zenith, id plot

    Licensed
      Big 1: 1
        pc: B
          pc/a.swidtag: Big, version 1.0.0.0, publisher Acme, id suite

    """
  expect count_company(terms, files) == CommandResult { exit_code: 1, stdout: expected }
}

// Counts a company whose `computers` each have all the components of `size` suites of three. Many
// other suites of three overlap those, so `size` is the fewest, but it's hard to find.
fn count_tangle(size: Size, computers: [Str]) -> CommandResult {
  var rng = random.new(1), suites = List<List<Int>>()
  for at in 0..size {
    suites.push([3 * at, 3 * at + 1, 3 * at + 2])
    for _ in 0..4 { suites.push(List.filled_by(3, _ => rng.below(3 * size))) }
  }

  rng.shuffle(edit suites)
  var products = List.filled_by(3 * size, at => "\{'name': 'C{at}'}")
  for at, suite in suites {
    components = suite.map(part => "\{'product': 'C{part}'}").join(", ")
    products.push("\{'name': 'S{at}', 'components': [{components}]}")
  }

  var files: List<(Text, Text)> = [("plain/a", acme_tag("Zap", "1"))]
  for computer in computers {
    for at in 0..3 * size { files.push(("{computer}/{at}", acme_tag("C{at}", "1"))) }
  }

  count_company("\{'products': [{products.join(", ")}], 'licenses': []}", files)
}

const not_settled = "Suites not settled, so the counts may be too high"

test "computers whose search for suites stops early are listed, just before Needed" with scenarios {
  set_time_limit(120s)
  ran = count_tangle(30, ["pc-2", "pc-1"])
  expect ran.exit_code == 1
  expect ran.stdout.contains(" unrecognized\n\n{not_settled}\n  pc-1\n  pc-2\n\nNeeded\n")
}

test "a tangle of any size is counted as the fewest suites, or is listed" with scenarios {
  set_time_limit(120s)
  size = each(1, 4, 8, 12, 16, 20, 25)
  ran = count_tangle(size, ["pc"])
  listed = lines_under(not_settled, ran.stdout)
  expect ran.stdout.lines()[1].starts_with("{size} needed") or listed == ["pc"]
  if size <= 8 { expect listed.is_empty() }
}

// Each license is for one unit of release 1, and its id is its product's first letter.
fn terms_with(products: Str, bought: [Str]) -> Text {
  licenses = bought.map(name => {
    "\{'id': '{name.first_bytes(1)}', 'product': '{name}', 'quantity': 1, 'version': '1'}"
  })

  "\{'products': [{products}], 'licenses': [{licenses.join(", ")}]}"
}

const office_products = `
  {'name': 'Home', 'components': [{'product': 'Sheet'}]},
  {'name': 'Business', 'components': [{'product': 'Sheet'}, {'product': 'Mail'}]},
  {'name': 'Sheet'}, {'name': 'Mail', 'sold_separately': true}
  `

// Counts a company with Sheet on some computers, and Mail on some.
fn count_office(bought: [Str], with_sheet: [Str], with_mail: [Str]) -> CommandResult {
  files = with_sheet.map(computer => ("{computer}/a", acme_tag("Sheet", "1")))
    + with_mail.map(computer => ("{computer}/b", acme_tag("Mail", "1")))
  count_company(terms_with(office_products, bought), files)
}

test "a suite that was bought takes in its separately sold component" with scenarios {
  expected = """
    License count for 1 computer on 2027-01-07
    1 needed, 1 licensed, 0 short, 0 unrecognized

    Needed
      Product     Needed  Licensed  Short
      Business 1       1         1      0

    Licenses
      License  Bought  Used  Spare  Terms
      B             1     1      0  Business 1

    Licensed
      Business 1: 1
        pc: B
          pc/a.swidtag: Sheet, version 1, publisher Acme, id sheet
          pc/b.swidtag: Mail, version 1, publisher Acme, id mail

    """
  expect count_office(["Business"], ["pc"], ["pc"]) == CommandResult { stdout: expected }
}

test "a suite's license goes to the computer that can use all of it" with scenarios {
  expected = """
    License count for 3 computers on 2027-01-07
    3 needed, 3 licensed, 0 short, 0 unrecognized

    Needed
      Product               Needed  Licensed  Short
      Business 1                 1         1      0
      Business 1 or Home 1       1         1      0
      Mail 1                     1         1      0

    Licenses
      License  Bought  Used  Spare  Terms
      B             1     1      0  Business 1
      H             1     1      0  Home 1
      M             1     1      0  Mail 1

    Licensed
      Business 1: 1
        pc-2: B
          pc-2/a.swidtag: Sheet, version 1, publisher Acme, id sheet
          pc-2/b.swidtag: Mail, version 1, publisher Acme, id mail
      Business 1 or Home 1: 1
        pc-1: H
          pc-1/a.swidtag: Sheet, version 1, publisher Acme, id sheet
      Mail 1: 1
        pc-3: M
          pc-3/b.swidtag: Mail, version 1, publisher Acme, id mail

    """
  expect count_office(["Business", "Home", "Mail"], ["pc-1", "pc-2"], ["pc-2", "pc-3"])
    == CommandResult { stdout: expected }
}

test "a computer keeps its usual way if another leaves as many short" with scenarios {
  expected = """
    License count for 1 computer on 2027-01-07
    2 needed, 1 licensed, 1 short, 0 unrecognized

    Needed
      Product               Needed  Licensed  Short
      Business 1 or Home 1       1         1      0
      Mail 1                     1         0      1

    Licenses
      License  Bought  Used  Spare  Terms
      H             1     1      0  Home 1

    Shortages
      Mail 1: 1
        pc: no eligible license
          pc/b.swidtag: Mail, version 1, publisher Acme, id mail

    Licensed
      Business 1 or Home 1: 1
        pc: H
          pc/a.swidtag: Sheet, version 1, publisher Acme, id sheet

    """
  expect count_office(["Home"], ["pc"], ["pc"]) == CommandResult { exit_code: 1, stdout: expected }
}

test "one suite that's short is better than two programs" with scenarios {
  expected = """
    License count for 2 computers on 2027-01-07
    2 needed, 1 licensed, 1 short, 0 unrecognized

    Needed
      Product     Needed  Licensed  Short
      Business 1       2         1      1

    Licenses
      License  Bought  Used  Spare  Terms
      B             1     1      0  Business 1

    Shortages
      Business 1: 1
        pc-2: nothing left of B
          pc-2/a.swidtag: Sheet, version 1, publisher Acme, id sheet
          pc-2/b.swidtag: Mail, version 1, publisher Acme, id mail

    Licensed
      Business 1: 1
        pc-1: B
          pc-1/a.swidtag: Sheet, version 1, publisher Acme, id sheet
          pc-1/b.swidtag: Mail, version 1, publisher Acme, id mail

    """
  expect count_office(["Business"], ["pc-1", "pc-2"], ["pc-1", "pc-2"])
    == CommandResult { exit_code: 1, stdout: expected }
}

test "the licenses choose between equally few suites" with scenarios {
  products = `
    {'name': 'Print', 'components': [{'product': 'Page'}, {'product': 'Paint'}]},
    {'name': 'Online', 'components': [{'product': 'Site'}, {'product': 'Video'}]},
    {'name': 'Press', 'components': [{'product': 'Page'}, {'product': 'Site'}]},
    {'name': 'Motion', 'components': [{'product': 'Paint'}, {'product': 'Video'}]},
    {'name': 'Page'}, {'name': 'Paint'}, {'name': 'Site'}, {'name': 'Video'}
    `
  names: List<Text> = ["Page", "Paint", "Site", "Video"]
  files = names.map(name => ("pc/{name.lower_ascii()}", acme_tag(name, "1")))
  expected = """
    License count for 1 computer on 2027-01-07
    2 needed, 2 licensed, 0 short, 0 unrecognized

    Needed
      Product   Needed  Licensed  Short
      Motion 1       1         1      0
      Press 1        1         1      0

    Licenses
      License  Bought  Used  Spare  Terms
      P             1     1      0  Press 1
      M             1     1      0  Motion 1

    Licensed
      Motion 1: 1
        pc: M
          pc/paint.swidtag: Paint, version 1, publisher Acme, id paint
          pc/video.swidtag: Video, version 1, publisher Acme, id video
      Press 1: 1
        pc: P
          pc/page.swidtag: Page, version 1, publisher Acme, id page
          pc/site.swidtag: Site, version 1, publisher Acme, id site

    """
  expect count_company(terms_with(products, ["Press", "Motion"]), files)
    == CommandResult { stdout: expected }
}

// Each two of the four programs are a suite.
test "nothing is short for whoever bought any two suites that have it all" with scenarios {
  names: List<Text> = ["A", "B", "C", "D"]
  apart = each("", "A", "D")
  var products = names.map(name => "\{'name': '{name}', 'sold_separately': {name == apart}}")
  for at, first in names {
    for second in names[at + 1..] {
      components = "\{'product': '{first}'}, \{'product': '{second}'}"
      products.push("\{'name': '{first}{second}', 'components': [{components}]}")
    }
  }

  terms = terms_with(products.join(", "), each(["AB", "CD"], ["AC", "BD"], ["AD", "BC"]))
  ran = count_company(terms, names.map(name => ("pc/{name}", acme_tag(name, "1"))))
  expect ran.exit_code == 0 and ran.stdout.contains("2 needed, 2 licensed")
}

const separate_products = `
  {'name': 'Office', 'components': [
    {'product': 'Word'}, {'product': 'Excel'}, {'product': 'Outlook'}]},
  {'name': 'Word', 'sold_separately': true},
  {'name': 'Excel', 'sold_separately': true},
  {'name': 'Outlook', 'sold_separately': true}
  `

const covering = ", 'covers_components': true"

fn for_16(id: Str, product: Str, quantity: Int, more: Str = "") -> Text {
  "\{'id': '{id}', 'product': '{product}', 'quantity': {quantity}, 'version': '16'{more}}"
}

// Each Mac is given as the names of its applications. They're called mac-1, mac-2 and so on.
fn count_macs(
  licenses: [Text],
  macs: [Str],
  tags: [(Text, Text)] = [],
  products: Str = separate_products,
) -> CommandResult {
  var ran = CommandResult {}
  scenarios.run(main, autostart: false, () => {
    terms = "\{'products': [{products}], 'licenses': [{licenses.join(", ")}]}"
    write_file("terms.json", terms.replace("'", "\""))
    for (name, text) in tags { write_file("in/{name}.swidtag", text) }
    for at, applications in macs {
      for name in applications.words() {
        info = plist_text([("Name", name), ("PackageType", "APPL"), ("ShortVersionString", "16.4")])
        write_file("in/mac-{at + 1}/{name}.app/Contents/Info.plist", info)
      }
    }

    ran = count_on("2027-01-07")
  })

  ran
}

test "a license for a single program can't cover components" with scenarios {
  reason = "covers_components needs a paid suite that includes a program that's sold separately"
  expect count_macs([for_16("PO-9", "Word", 1, covering)], ["Word"])
    == refused("terms.json: license PO-9: {reason}")
}

test "one suite license covers the separate programs on a computer" with scenarios {
  licenses = [for_16("S", "Office", 2, covering), for_16("W", "Word", 1)]
  expected = """
    License count for 3 computers on 2027-01-07
    3 needed, 3 licensed, 0 short, 0 unrecognized

    Needed
      Product    Needed  Licensed  Short
      Office 16       2         2      0
      Word 16         1         1      0

    Licenses
      License  Bought  Used  Spare  Terms
      S             2     2      0  Office 16, covers components
      W             1     1      0  Word 16

    Licensed
      Office 16: 2
        mac-1: S (for Excel 16, Outlook 16, Word 16)
          mac-1/Excel.app/Contents/Info.plist: Excel, version 16.4
          mac-1/Outlook.app/Contents/Info.plist: Outlook, version 16.4
          mac-1/Word.app/Contents/Info.plist: Word, version 16.4
        mac-2: S (for Excel 16, Outlook 16, Word 16)
          mac-2/Excel.app/Contents/Info.plist: Excel, version 16.4
          mac-2/Outlook.app/Contents/Info.plist: Outlook, version 16.4
          mac-2/Word.app/Contents/Info.plist: Word, version 16.4
      Word 16: 1
        mac-3: W
          mac-3/Word.app/Contents/Info.plist: Word, version 16.4

    """
  expect count_macs(licenses, ["Excel Outlook Word", "Excel Outlook Word", "Word"])
    == CommandResult { stdout: expected }
}

test "a suite is on offer only where a license that covers components is eligible" with scenarios {
  licenses = [
    for_16("N", "Office", 2),
    for_16("S", "Office", 2, ", 'computers': ['mac-1']{covering}"),
  ]
  tags: List<(Text, Text)> = [("pc/office", acme_tag("Office", "16"))]
  expected = """
    License count for 3 computers on 2027-01-07
    4 needed, 2 licensed, 2 short, 0 unrecognized

    Needed
      Product    Needed  Licensed  Short
      Excel 16        1         0      1
      Office 16       2         2      0
      Word 16         1         0      1

    Licenses
      License  Bought  Used  Spare  Terms
      N             2     1      1  Office 16
      S             2     1      1  Office 16, covers components, named computers only

    Shortages
      Excel 16: 1
        mac-2: no eligible license
          mac-2/Excel.app/Contents/Info.plist: Excel, version 16.4
      Word 16: 1
        mac-2: no eligible license
          mac-2/Word.app/Contents/Info.plist: Word, version 16.4

    Licensed
      Office 16: 2
        mac-1: S (for Excel 16, Word 16)
          mac-1/Excel.app/Contents/Info.plist: Excel, version 16.4
          mac-1/Word.app/Contents/Info.plist: Word, version 16.4
        pc: N
          pc/office.swidtag: Office, version 16, publisher Acme, id office

    """
  expect count_macs(licenses, ["Excel Word", "Excel Word"], tags)
    == CommandResult { exit_code: 1, stdout: expected }
}

test "a gathered suite is short once its license has expired" with scenarios {
  licenses = [
    for_16("S", "Office", 3, ", 'expires': '2027-01-06'{covering}"),
    for_16("W", "Word", 1),
  ]
  expected = """
    License count for 3 computers on 2027-01-07
    3 needed, 1 licensed, 2 short, 0 unrecognized

    Needed
      Product    Needed  Licensed  Short
      Excel 16        1         0      1
      Office 16       1         0      1
      Word 16         1         1      0

    Licenses
      License  Bought  Used  Spare  Terms
      S             3     0      0  Office 16, covers components, expired 2027-01-06
      W             1     1      0  Word 16

    Shortages
      Excel 16: 1
        mac-3: no eligible license
          mac-3/Excel.app/Contents/Info.plist: Excel, version 16.4
      Office 16: 1
        mac-1: no eligible license (for Excel 16, Outlook 16, Word 16)
          mac-1/Excel.app/Contents/Info.plist: Excel, version 16.4
          mac-1/Outlook.app/Contents/Info.plist: Outlook, version 16.4
          mac-1/Word.app/Contents/Info.plist: Word, version 16.4

    Licensed
      Word 16: 1
        mac-2: W
          mac-2/Word.app/Contents/Info.plist: Word, version 16.4

    """
  expect count_macs(licenses, ["Excel Outlook Word", "Word", "Excel"])
    == CommandResult { exit_code: 1, stdout: expected }
}

test "a computer can gather several releases, with their patches" with scenarios {
  licenses = [for_16("S", "Office", 3, ", 'downgrade_to': '14'{covering}")]
  children =
    "<Entity name='Acme' role='softwareCreator tagCreator'/><Link rel='patches' href='swid:word'/>"
  tags: List<(Text, Text)> = [
    ("pc/a", acme_tag("Excel", "14.1")),
    ("pc/b", acme_tag("Word", "14.2")),
    ("pc/c", tag_text("name='Security Fix' tagId='fix' version='3' patch='true'", children)),
    ("pc/d", acme_tag("Outlook", "16.0")),
    ("pc/e", acme_tag("Word", "12.0").replace("'word'", "'old-word'")),
  ]
  expected = """
    License count for 1 computer on 2027-01-07
    3 needed, 2 licensed, 1 short, 0 unrecognized

    Needed
      Product    Needed  Licensed  Short
      Office 14       1         1      0
      Office 16       1         1      0
      Word 12         1         0      1

    Licenses
      License  Bought  Used  Spare  Terms
      S             3     2      1  Office 16 back to 14, covers components

    Shortages
      Word 12: 1
        pc: no eligible license
          pc/e.swidtag: Word, version 12.0, publisher Acme, id old-word

    Licensed
      Office 14: 1
        pc: S (for Excel 14, Word 14)
          pc/a.swidtag: Excel, version 14.1, publisher Acme, id excel
          pc/b.swidtag: Word, version 14.2, publisher Acme, id word
          pc/c.swidtag: Security Fix, version 3, publisher Acme, id fix (patch)
      Office 16: 1
        pc: S (for Outlook 16)
          pc/d.swidtag: Outlook, version 16.0, publisher Acme, id outlook

    """
  expect count_macs(licenses, [], tags) == CommandResult { exit_code: 1, stdout: expected }
}

test "suites that would take in the same programs are one installation" with scenarios {
  basic = "\{'name': 'Basic', 'components': [\{'product': 'Word'}, \{'product': 'Excel'}]}"
  products = "{basic}, {separate_products.replace("Office", "Pro")}"
  licenses = [for_16("B", "Basic", 1, covering), for_16("P", "Pro", 1, covering)]
  expected = """
    License count for 2 computers on 2027-01-07
    2 needed, 2 licensed, 0 short, 0 unrecognized

    Needed
      Product             Needed  Licensed  Short
      Basic 16 or Pro 16       1         1      0
      Pro 16                   1         1      0

    Licenses
      License  Bought  Used  Spare  Terms
      B             1     1      0  Basic 16, covers components
      P             1     1      0  Pro 16, covers components

    Licensed
      Basic 16 or Pro 16: 1
        mac-1: B (for Excel 16, Word 16)
          mac-1/Excel.app/Contents/Info.plist: Excel, version 16.4
          mac-1/Word.app/Contents/Info.plist: Word, version 16.4
      Pro 16: 1
        mac-2: P (for Excel 16, Outlook 16, Word 16)
          mac-2/Excel.app/Contents/Info.plist: Excel, version 16.4
          mac-2/Outlook.app/Contents/Info.plist: Outlook, version 16.4
          mac-2/Word.app/Contents/Info.plist: Word, version 16.4

    """
  expect count_macs(licenses, ["Excel Word", "Excel Outlook Word"], [], products)
    == CommandResult { stdout: expected }
}

test "an expired license offers its suite only on the computers that it names" with scenarios {
  named = each("mac-1", "mac-2")
  more = ", 'expires': '2027-01-06', 'computers': ['{named}']{covering}"
  ran = count_macs([for_16("S", "Office", 2, more)], ["Excel Word", "Excel Word"])
  expect ran.stdout.lines()[1].starts_with("3 needed, 0 licensed")
  expect ran.stdout.contains("{named}: no eligible license (for Excel 16, Word 16)")
}

test "a suite that's narrowed isn't gathered as well" with scenarios {
  licenses = [for_16("B", "Business", 2, covering), for_16("H", "Home", each(0, 1))]
  ran = count_macs(licenses, ["Sheet Mail"], [], office_products)
  expect ran.stdout.lines()[1].starts_with("1 needed, 1 licensed")
  expect ran.stdout.contains("mac-1: B\n")
}

test "a gathered suite moves to where it leaves fewer short" with scenarios {
  licenses = [for_16("S", "Office", 1, covering), for_16("W", "Word", 1), for_16("X", "Excel", 1)]
  expected = """
    License count for 2 computers on 2027-01-07
    3 needed, 3 licensed, 0 short, 0 unrecognized

    Needed
      Product    Needed  Licensed  Short
      Excel 16        1         1      0
      Office 16       1         1      0
      Word 16         1         1      0

    Licenses
      License  Bought  Used  Spare  Terms
      S             1     1      0  Office 16, covers components
      W             1     1      0  Word 16
      X             1     1      0  Excel 16

    Licensed
      Excel 16: 1
        mac-1: X
          mac-1/Excel.app/Contents/Info.plist: Excel, version 16.4
      Office 16: 1
        mac-2: S (for Excel 16, Outlook 16, Word 16)
          mac-2/Excel.app/Contents/Info.plist: Excel, version 16.4
          mac-2/Outlook.app/Contents/Info.plist: Outlook, version 16.4
          mac-2/Word.app/Contents/Info.plist: Word, version 16.4
      Word 16: 1
        mac-1: W
          mac-1/Word.app/Contents/Info.plist: Word, version 16.4

    """
  expect count_macs(licenses, ["Excel Word", "Excel Outlook Word"])
    == CommandResult { stdout: expected }
}

test "a gathered suite moves to where it frees the most licenses" with scenarios {
  licenses = [
    for_16("S", "Office", 1, covering),
    for_16("W", "Word", 1),
    for_16("X", "Excel", 1),
    for_16("Y", "Outlook", 1),
  ]
  expected = """
    License count for 2 computers on 2027-01-07
    3 needed, 3 licensed, 0 short, 0 unrecognized

    Needed
      Product    Needed  Licensed  Short
      Excel 16        1         1      0
      Office 16       1         1      0
      Word 16         1         1      0

    Licenses
      License  Bought  Used  Spare  Terms
      S             1     1      0  Office 16, covers components
      W             1     1      0  Word 16
      X             1     1      0  Excel 16
      Y             1     0      1  Outlook 16

    Licensed
      Excel 16: 1
        mac-1: X
          mac-1/Excel.app/Contents/Info.plist: Excel, version 16.4
      Office 16: 1
        mac-2: S (for Excel 16, Outlook 16, Word 16)
          mac-2/Excel.app/Contents/Info.plist: Excel, version 16.4
          mac-2/Outlook.app/Contents/Info.plist: Outlook, version 16.4
          mac-2/Word.app/Contents/Info.plist: Word, version 16.4
      Word 16: 1
        mac-1: W
          mac-1/Word.app/Contents/Info.plist: Word, version 16.4

    """
  expect count_macs(licenses, ["Excel Word", "Excel Outlook Word"])
    == CommandResult { stdout: expected }
}

// `older` has the ids that it supersedes, with spaces between them.
fn release_tag(name: Str, major: Int, older: Str = "") -> Text {
  tag_text(
    "name='{name}' version='{major}.0' tagId='{name.lower_ascii()}-{major}'",
    superseding(older),
  )
}

fn superseding(ids: Str) -> Text {
  ids.words().map(id => "<Link rel='supersedes' href='swid:{id}'/>").join("")
}

fn fix_for_draw_3(number: Int, older: Str = "") -> Text {
  links = "<Link rel='patches' href='swid:draw-3'/>{superseding(older)}"
  tag_text("name='Fix' version='{number}.0' tagId='fix-{number}' patch='true'", links)
}

fn draw_terms(license: Str) -> Text {
  "\{'products': [\{'name': 'Draw'}], 'licenses': [\{'id': 'D', 'product': 'Draw', {license}}]}"
}

test "the old tag of an upgrade doesn't count, but the same tag on another computer does"
    with scenarios {
  terms = draw_terms("'quantity': 2, 'version': '4', 'downgrade_to': '3'")
  tags: List<(Text, Text)> = [
    ("pc-1/draw3", release_tag("Draw", 3)),
    ("pc-1/draw4", release_tag("Draw", 4, "draw-3")),
    ("pc-2/draw3", release_tag("Draw", 3)),
  ]
  expected = """
    License count for 2 computers on 2027-01-07
    2 needed, 2 licensed, 0 short, 0 unrecognized

    Needed
      Product  Needed  Licensed  Short
      Draw 3        1         1      0
      Draw 4        1         1      0

    Licenses
      License  Bought  Used  Spare  Terms
      D             2     2      0  Draw 4 back to 3

    Licensed
      Draw 3: 1
        pc-2: D
          pc-2/draw3.swidtag: Draw, version 3.0, id draw-3
      Draw 4: 1
        pc-1: D
          pc-1/draw4.swidtag: Draw, version 4.0, id draw-4
          pc-1/draw3.swidtag: Draw, version 3.0, id draw-3 (superseded)

    """
  expect count_company(terms, tags) == CommandResult { stdout: expected }
}

test "only the last of several upgrades counts, and it cites the old tags among the patches"
    with scenarios {
  terms = draw_terms("'quantity': 1, 'version': '5'")
  tags: List<(Text, Text)> = [
    ("pc/draw3", release_tag("Draw", 3)),
    ("pc/draw3fix", fix_for_draw_3(1)),
    ("pc/draw4", release_tag("Draw", 4, "draw-3")),
    ("pc/draw5", release_tag("Draw", 5, "draw-4")),
    ("pc/old", release_tag("Draw", 3)),
  ]
  expected = """
    License count for 1 computer on 2027-01-07
    1 needed, 1 licensed, 0 short, 0 unrecognized

    Needed
      Product  Needed  Licensed  Short
      Draw 5        1         1      0

    Licenses
      License  Bought  Used  Spare  Terms
      D             1     1      0  Draw 5

    Licensed
      Draw 5: 1
        pc: D
          pc/draw5.swidtag: Draw, version 5.0, id draw-5
          pc/draw3.swidtag: Draw, version 3.0, id draw-3 (superseded)
          pc/draw3fix.swidtag: Fix, version 1.0, id fix-1 (patch)
          pc/draw4.swidtag: Draw, version 4.0, id draw-4 (superseded)
          pc/old.swidtag: Draw, version 3.0, id draw-3 (superseded)

    """
  expect count_company(terms, tags) == CommandResult { stdout: expected }
}

test "the old release's property list still shows an installation" with scenarios {
  terms = draw_terms("'quantity': 1, 'version': '4'")
  tags: List<(Text, Text)> = [
    ("mac/draw3", release_tag("Draw", 3)),
    ("mac/draw4", release_tag("Draw", 4, "draw-3")),
  ]
  expected = """
    License count for 1 computer on 2027-01-07
    2 needed, 1 licensed, 1 short, 0 unrecognized

    Needed
      Product  Needed  Licensed  Short
      Draw 3        1         0      1
      Draw 4        1         1      0

    Licenses
      License  Bought  Used  Spare  Terms
      D             1     1      0  Draw 4

    Shortages
      Draw 3: 1
        mac: no eligible license
          mac/Draw.app/Contents/Info.plist: Draw, version 3.0

    Licensed
      Draw 4: 1
        mac: D
          mac/draw4.swidtag: Draw, version 4.0, id draw-4
          mac/draw3.swidtag: Draw, version 3.0, id draw-3 (superseded)

    """
  info = plist_text([("Name", "Draw"), ("PackageType", "APPL"), ("ShortVersionString", "3.0")])
  expect count_company(terms, tags, [("mac/Draw.app/Contents/Info.plist", info)])
    == CommandResult { exit_code: 1, stdout: expected }
}

test "a link supersedes a program of another name" with scenarios {
  terms = draw_terms("'quantity': 1, 'version': '4'")
  tags: List<(Text, Text)> = [
    ("pc/draw4", release_tag("Draw", 4, "SKETCH-2 draw-3")),
    ("pc/sketch", release_tag("Sketch", 2)),
  ]
  expected = """
    License count for 1 computer on 2027-01-07
    1 needed, 1 licensed, 0 short, 0 unrecognized

    Needed
      Product  Needed  Licensed  Short
      Draw 4        1         1      0

    Licenses
      License  Bought  Used  Spare  Terms
      D             1     1      0  Draw 4

    Licensed
      Draw 4: 1
        pc: D
          pc/draw4.swidtag: Draw, version 4.0, id draw-4
          pc/sketch.swidtag: Sketch, version 2.0, id sketch-2 (superseded)

    """
  expect count_company(terms, tags) == CommandResult { stdout: expected }
}

test "patches, installers and outdated tags supersede nothing" with scenarios {
  terms = draw_terms("'quantity': 3, 'version': '4', 'downgrade_to': '3'")
  tags: List<(Text, Text)> = [
    ("pc-1/draw3", release_tag("Draw", 3)),
    ("pc-1/fix1", fix_for_draw_3(1)),
    ("pc-1/fix2", fix_for_draw_3(2, "fix-1")),
    (
      "pc-1/setup",
      tag_text("name='Draw' version='4.0' tagId='setup-4' corpus='true'", superseding("draw-3")),
    ),
    ("pc-2/draw3", release_tag("Draw", 3)),
    ("pc-2/draw4", release_tag("Draw", 4, "draw-3")),
    ("pc-2/new", tag_text("name='Draw' version='4.0' tagId='draw-4' tagVersion='1'")),
  ]
  expected = """
    License count for 2 computers on 2027-01-07
    3 needed, 3 licensed, 0 short, 0 unrecognized

    Needed
      Product  Needed  Licensed  Short
      Draw 3        2         2      0
      Draw 4        1         1      0

    Licenses
      License  Bought  Used  Spare  Terms
      D             3     3      0  Draw 4 back to 3

    Licensed
      Draw 3: 2
        pc-1: D
          pc-1/draw3.swidtag: Draw, version 3.0, id draw-3
          pc-1/fix1.swidtag: Fix, version 1.0, id fix-1 (patch)
          pc-1/fix2.swidtag: Fix, version 2.0, id fix-2 (patch)
        pc-2: D
          pc-2/draw3.swidtag: Draw, version 3.0, id draw-3
      Draw 4: 1
        pc-2: D
          pc-2/new.swidtag: Draw, version 4.0, id draw-4
          pc-2/draw4.swidtag: Draw, version 4.0, id draw-4 (outdated)

    Not installations
      pc-1/setup.swidtag: Draw, version 4.0, id setup-4 (installer)

    """
  expect count_company(terms, tags) == CommandResult { stdout: expected }
}

test "a link that leads back to its own tag supersedes nothing" with scenarios {
  terms = draw_terms("'quantity': 2, 'version': '4'")
  tags: List<(Text, Text)> = [
    ("pc-1/draw3", release_tag("Draw", 3, "draw-4")),
    ("pc-1/draw4", release_tag("Draw", 4, "draw-3")),
    ("pc-2/draw3", release_tag("Draw", 3)),
    ("pc-2/draw4", release_tag("Draw", 4, "draw-4 draw-3")),
  ]
  expected = """
    License count for 2 computers on 2027-01-07
    3 needed, 2 licensed, 1 short, 0 unrecognized

    Needed
      Product  Needed  Licensed  Short
      Draw 3        1         0      1
      Draw 4        2         2      0

    Licenses
      License  Bought  Used  Spare  Terms
      D             2     2      0  Draw 4

    Shortages
      Draw 3: 1
        pc-1: no eligible license
          pc-1/draw3.swidtag: Draw, version 3.0, id draw-3

    Licensed
      Draw 4: 2
        pc-1: D
          pc-1/draw4.swidtag: Draw, version 4.0, id draw-4
        pc-2: D
          pc-2/draw4.swidtag: Draw, version 4.0, id draw-4
          pc-2/draw3.swidtag: Draw, version 3.0, id draw-3 (superseded)

    """
  expect count_company(terms, tags) == CommandResult { exit_code: 1, stdout: expected }
}

test "a gathered suite cites a superseded tag after its programs" with scenarios {
  terms = `
    {'products': [
      {'name': 'Office', 'components': [{'product': 'Word'}, {'product': 'Excel'}]},
      {'name': 'Word', 'sold_separately': true}, {'name': 'Excel', 'sold_separately': true}],
     'licenses': [
      {'id': 'S', 'product': 'Office', 'quantity': 1, 'version': '16', 'covers_components': true}]}
    `
  tags: List<(Text, Text)> = [
    ("pc/excel15", release_tag("Excel", 15)),
    ("pc/excel16", release_tag("Excel", 16, "excel-15")),
    ("pc/word16", release_tag("Word", 16)),
  ]
  expected = """
    License count for 1 computer on 2027-01-07
    1 needed, 1 licensed, 0 short, 0 unrecognized

    Needed
      Product    Needed  Licensed  Short
      Office 16       1         1      0

    Licenses
      License  Bought  Used  Spare  Terms
      S             1     1      0  Office 16, covers components

    Licensed
      Office 16: 1
        pc: S (for Excel 16, Word 16)
          pc/excel16.swidtag: Excel, version 16.0, id excel-16
          pc/word16.swidtag: Word, version 16.0, id word-16
          pc/excel15.swidtag: Excel, version 15.0, id excel-15 (superseded)

    """
  expect count_company(terms, tags) == CommandResult { stdout: expected }
}

test "a component can be superseded, but one that's left still shows the old suite" with scenarios {
  terms = `
    {'products': [
      {'name': 'Office', 'components': [{'product': 'Write'}, {'product': 'Sheet'}]},
      {'name': 'Write'}, {'name': 'Sheet'}],
     'licenses': [
      {'id': 'S', 'product': 'Office', 'quantity': 2, 'version': '16'}]}
    `
  tags: List<(Text, Text)> = [
    ("pc-1/write15", release_tag("Write", 15)),
    ("pc-1/write16", release_tag("Write", 16, "write-15")),
    ("pc-2/office15", release_tag("Office", 15)),
    ("pc-2/office16", release_tag("Office", 16, "office-15")),
    ("pc-2/sheet15", release_tag("Sheet", 15)),
  ]
  expected = """
    License count for 2 computers on 2027-01-07
    3 needed, 2 licensed, 1 short, 0 unrecognized

    Needed
      Product    Needed  Licensed  Short
      Office 15       1         0      1
      Office 16       2         2      0

    Licenses
      License  Bought  Used  Spare  Terms
      S             2     2      0  Office 16

    Shortages
      Office 15: 1
        pc-2: no eligible license
          pc-2/sheet15.swidtag: Sheet, version 15.0, id sheet-15

    Licensed
      Office 16: 2
        pc-1: S
          pc-1/write16.swidtag: Write, version 16.0, id write-16
          pc-1/write15.swidtag: Write, version 15.0, id write-15 (superseded)
        pc-2: S
          pc-2/office16.swidtag: Office, version 16.0, id office-16
          pc-2/office15.swidtag: Office, version 15.0, id office-15 (superseded)

    """
  expect count_company(terms, tags) == CommandResult { exit_code: 1, stdout: expected }
}

// The product is found by any name that begins with Draw.
fn loose_draw_terms(license: Str) -> Text {
  draw_terms(license).replace("'name': 'Draw'", "'name': 'Draw', 'found_by': [\{'name': 'Draw*'}]")
}

test "a helper that two releases share hides neither" with scenarios {
  listing = "<Link rel='component' href='swid:shared'/>"
  var tags = List<(Text, Text)>()
  for (computer, version) in [("pc-1", "4.0"), ("pc-2", "3.0")] {
    for major in [3, 4] {
      release = tag_text("name='Draw' version='{major}' tagId='draw-{major}'", listing)
      tags.push(("{computer}/draw{major}", release))
    }

    helper = tag_text("name='Draw Shared' version='{version}' tagId='shared'")
    tags.push(("{computer}/shared", helper))
  }

  expected = """
    License count for 2 computers on 2027-01-07
    4 needed, 2 licensed, 2 short, 0 unrecognized

    Needed
      Product  Needed  Licensed  Short
      Draw 3        2         2      0
      Draw 4        2         0      2

    Licenses
      License  Bought  Used  Spare  Terms
      D             2     2      0  Draw 3

    Shortages
      Draw 4: 2
        pc-1: no eligible license
          pc-1/draw4.swidtag: Draw, version 4, id draw-4
          pc-1/shared.swidtag: Draw Shared, version 4.0, id shared
        pc-2: no eligible license
          pc-2/draw4.swidtag: Draw, version 4, id draw-4

    Licensed
      Draw 3: 2
        pc-1: D
          pc-1/draw3.swidtag: Draw, version 3, id draw-3
        pc-2: D
          pc-2/draw3.swidtag: Draw, version 3, id draw-3
          pc-2/shared.swidtag: Draw Shared, version 3.0, id shared

    """
  expect count_company(loose_draw_terms("'quantity': 2, 'version': '3'"), tags)
    == CommandResult { exit_code: 1, stdout: expected }
}

// Returns the path and the text of an application's own property list.
fn application_at(folder: Str, name: Str, version: Str) -> (Text, Text) {
  info = plist_text([("Name", name), ("PackageType", "APPL"), ("ShortVersionString", version)])
  ("{folder}.app/Contents/Info.plist", info)
}

test "a helper that's taken for a suite hides no application outside its folder" with scenarios {
  terms = `
    {'products': [
      {'name': 'Office', 'found_by': [{'name': 'Office*'}], 'components': [{'product': 'Word'}]},
      {'name': 'Word', 'sold_separately': true}, {'name': 'Draw'}],
     'licenses': [
      {'id': 'D', 'product': 'Draw', 'quantity': 1, 'version': '4'},
      {'id': 'O', 'product': 'Office', 'quantity': 1, 'version': '15'}]}
    `
  applications = [
    application_at("mac-1/Draw", "Draw", "4.0"),
    application_at("mac-1/Draw.app/Contents/Importer", "Office Importer", "16.0"),
    application_at("mac-1/Word", "Word", "16.4"),
    application_at("mac-2/Office", "Office", "15.0"),
    application_at("mac-2/Office.app/Contents/Updater", "Office Updater", "16.0"),
    application_at("mac-2/Word", "Word", "16.4"),
  ]
  expected = """
    License count for 2 computers on 2027-01-07
    4 needed, 2 licensed, 2 short, 0 unrecognized

    Needed
      Product    Needed  Licensed  Short
      Draw 4          1         1      0
      Office 15       1         1      0
      Word 16         2         0      2

    Licenses
      License  Bought  Used  Spare  Terms
      D             1     1      0  Draw 4
      O             1     1      0  Office 15

    Shortages
      Word 16: 2
        mac-1: no eligible license
          mac-1/Word.app/Contents/Info.plist: Word, version 16.4
        mac-2: no eligible license
          mac-2/Word.app/Contents/Info.plist: Word, version 16.4

    Licensed
      Draw 4: 1
        mac-1: D
          mac-1/Draw.app/Contents/Info.plist: Draw, version 4.0
          mac-1/Draw.app/Contents/Importer.app/Contents/Info.plist: Office Importer, version 16.0
      Office 15: 1
        mac-2: O
          mac-2/Office.app/Contents/Info.plist: Office, version 15.0
          mac-2/Office.app/Contents/Updater.app/Contents/Info.plist: Office Updater, version 16.0

    """
  expect count_company(terms, [], applications) == CommandResult { exit_code: 1, stdout: expected }
}

test "a bundled copy hides no installation whose tag gives another version" with scenarios {
  terms = `
    {'products': [{'name': 'Draw'}, {'name': 'Plot'}],
     'licenses': [{'id': 'D', 'product': 'Draw', 'quantity': 2, 'version': '4'}]}
    `
  tags: List<(Text, Text)> = [
    ("mac-1/opt/plot", tag_text("name='Plot' version='2.5' tagId='plot'")),
    ("mac-2/opt/plot", tag_text("name='Plot' version='2.0.1' tagId='plot'")),
  ]
  applications = ["mac-1", "mac-2"].flat_map(mac => [
    application_at("{mac}/Draw", "Draw", "4.0"),
    application_at("{mac}/Draw.app/Contents/Plot", "Plot", "2.0"),
  ])
  expected = """
    License count for 2 computers on 2027-01-07
    3 needed, 2 licensed, 1 short, 0 unrecognized

    Needed
      Product  Needed  Licensed  Short
      Draw 4        2         2      0
      Plot 2        1         0      1

    Licenses
      License  Bought  Used  Spare  Terms
      D             2     2      0  Draw 4

    Shortages
      Plot 2: 1
        mac-1: no eligible license
          mac-1/Draw.app/Contents/Plot.app/Contents/Info.plist: Plot, version 2.0
          mac-1/opt/plot.swidtag: Plot, version 2.5, id plot

    Licensed
      Draw 4: 2
        mac-1: D
          mac-1/Draw.app/Contents/Info.plist: Draw, version 4.0
        mac-2: D
          mac-2/Draw.app/Contents/Info.plist: Draw, version 4.0
          mac-2/Draw.app/Contents/Plot.app/Contents/Info.plist: Plot, version 2.0
          mac-2/opt/plot.swidtag: Plot, version 2.0.1, id plot

    """
  expect count_company(terms, tags, applications)
    == CommandResult { exit_code: 1, stdout: expected }
}

// `bought` has the rest of the fields of a license for Draw Pro 4.
fn edition_terms(bought: Str) -> Text {
  products =
    `{'name': 'Draw Pro', 'found_by': [{'name': 'Draw', 'edition': 'Pro'}]}, {'name': 'Draw'}`
  license = "\{'id': 'P', 'product': 'Draw Pro', 'version': '4', {bought}}"
  "\{'products': [{products}], 'licenses': [{license}]}"
}

fn pro_tag(id: Str, more: Str = "") -> Text {
  tag_text("name='Draw' version='4.0' tagId='{id}' {more}", "<Meta edition='Pro'/>")
}

fn acme_tag_of_2009(name: Str, major: Int, id: Str) -> Text {
  tag_text_of_2009(name, major, software_id(id, "regid.2001-01.com.acme"))
}

test "an application whose tag gives an edition counts once" with scenarios {
  tags: List<(Text, Text)> = [
    ("mac-1/Draw.app/Contents/tag", pro_tag("draw-4")),
    ("mac-2/Library/tag", pro_tag("draw-4")),
    ("pc/new", pro_tag("draw-4")),
    ("pc/old", acme_tag_of_2009("Draw", 4, "draw")),
  ]
  applications = [
    application_at("mac-1/Draw", "Draw", "4.0"),
    application_at("mac-2/Draw", "Draw", "4.2"),
  ]
  expected = """
    License count for 3 computers on 2027-01-07
    3 needed, 3 licensed, 0 short, 0 unrecognized

    Needed
      Product     Needed  Licensed  Short
      Draw Pro 4       3         3      0

    Licenses
      License  Bought  Used  Spare  Terms
      P             3     3      0  Draw Pro 4, also Draw

    Licensed
      Draw Pro 4: 3
        mac-1: P
          mac-1/Draw.app/Contents/Info.plist: Draw, version 4.0
          mac-1/Draw.app/Contents/tag.swidtag: Draw, version 4.0, edition Pro, id draw-4
        mac-2: P
          mac-2/Draw.app/Contents/Info.plist: Draw, version 4.2
          mac-2/Library/tag.swidtag: Draw, version 4.0, edition Pro, id draw-4
        pc: P
          pc/new.swidtag: Draw, version 4.0, edition Pro, id draw-4
          pc/old.swidtag: Draw, version 4.0.0.0, id draw

    """
  expect count_company(edition_terms("'quantity': 3, 'also_covers': ['Draw']"), tags, applications)
    == CommandResult { stdout: expected }
}

test "no edition comes from another release, from tags that differ or from an installer"
    with scenarios {
  tags: List<(Text, Text)> = [
    ("mac-1/pro", pro_tag("pro-4")),
    ("mac-2/plain", release_tag("Draw", 4)),
    ("mac-2/pro", pro_tag("pro-4")),
    ("mac-3/setup", pro_tag("setup", "corpus='true'")),
  ]
  applications = [
    application_at("mac-1/Draw", "Draw", "3.0"),
    application_at("mac-2/Draw", "Draw", "4.0"),
    application_at("mac-3/Draw", "Draw", "4.0"),
  ]
  expected = """
    License count for 3 computers on 2027-01-07
    5 needed, 2 licensed, 3 short, 0 unrecognized

    Needed
      Product     Needed  Licensed  Short
      Draw 3           1         0      1
      Draw 4           2         0      2
      Draw Pro 4       2         2      0

    Licenses
      License  Bought  Used  Spare  Terms
      P             2     2      0  Draw Pro 4

    Shortages
      Draw 3: 1
        mac-1: no eligible license
          mac-1/Draw.app/Contents/Info.plist: Draw, version 3.0
      Draw 4: 2
        mac-2: no eligible license
          mac-2/Draw.app/Contents/Info.plist: Draw, version 4.0
          mac-2/plain.swidtag: Draw, version 4.0, id draw-4
        mac-3: no eligible license
          mac-3/Draw.app/Contents/Info.plist: Draw, version 4.0

    Licensed
      Draw Pro 4: 2
        mac-1: P
          mac-1/pro.swidtag: Draw, version 4.0, edition Pro, id pro-4
        mac-2: P
          mac-2/pro.swidtag: Draw, version 4.0, edition Pro, id pro-4

    Not installations
      mac-3/setup.swidtag: Draw, version 4.0, edition Pro, id setup (installer)

    """
  expect count_company(edition_terms("'quantity': 2"), tags, applications)
    == CommandResult { exit_code: 1, stdout: expected }
}

test "a patch that's tagged in both formats needs no license" with scenarios {
  fix = "name='Draw Fix' version='1' tagId='fix' patch='true'"
  tags: List<(Text, Text)> = [
    ("pc-1/draw", release_tag("Draw", 4)),
    ("pc-1/fix", tag_text(fix, "<Link rel='patches' href='swid:draw-4'/>")),
    ("pc-1/old", acme_tag_of_2009("Draw Fix", 1, "fix")),
    ("pc-2/draw", acme_tag_of_2009("Draw", 4, "draw-4")),
    ("pc-2/fix", tag_text("name='Draw' version='4.0.1' tagId='draw-4' patch='true'")),
  ]
  expected = """
    License count for 2 computers on 2027-01-07
    2 needed, 2 licensed, 0 short, 0 unrecognized

    Needed
      Product  Needed  Licensed  Short
      Draw 4        2         2      0

    Licenses
      License  Bought  Used  Spare  Terms
      D             2     2      0  Draw 4

    Licensed
      Draw 4: 2
        pc-1: D
          pc-1/draw.swidtag: Draw, version 4.0, id draw-4
          pc-1/fix.swidtag: Draw Fix, version 1, id fix (patch)
          pc-1/old.swidtag: Draw Fix, version 1.0.0.0, id fix (patch)
        pc-2: D
          pc-2/draw.swidtag: Draw, version 4.0.0.0, id draw-4
          pc-2/fix.swidtag: Draw, version 4.0.1, id draw-4 (patch)

    """
  expect count_company(loose_draw_terms("'quantity': 2, 'version': '4'"), tags)
    == CommandResult { stdout: expected }
}

test "preferences and plug-ins with no package type need no license" with scenarios {
  versions: List<(Text, Text)> = [
    ("mac-1/Draw.app/Contents/Info.plist", "4.0"),
    ("mac-1/Library/Preferences/com.acme.draw.plist", "3.0"),
    ("mac-1/Library/QuickLook/Draw.qlgenerator/Contents/Info.plist", "1.0"),
    ("mac-2/draw.plist", "4.0"),
  ]
  files = versions.map(((path, version)) => {
    (path, plist_text([("Name", "Draw"), ("ShortVersionString", version)]))
  })

  expected = """
    License count for 2 computers on 2027-01-07
    2 needed, 2 licensed, 0 short, 0 unrecognized

    Needed
      Product  Needed  Licensed  Short
      Draw 4        2         2      0

    Licenses
      License  Bought  Used  Spare  Terms
      D             2     2      0  Draw 4

    Licensed
      Draw 4: 2
        mac-1: D
          mac-1/Draw.app/Contents/Info.plist: Draw, version 4.0
        mac-2: D
          mac-2/draw.plist: Draw, version 4.0

    Files that describe no software: 2

    """
  expect count_company(draw_terms("'quantity': 2, 'version': '4'"), [], files)
    == CommandResult { stdout: expected }
}

test "a version that's too large isn't taken for the release beside it" with scenarios {
  nines = "9".repeat(30)
  tags: List<(Text, Text)> = [
    ("pc/a", tag_text("name='Draw' version='1.0.{nines}' tagId='a'")),
    ("pc/b", tag_text("name='Draw' version='{nines}' tagId='b'")),
  ]
  expected = """
    License count for 1 computer on 2027-01-07
    1 needed, 1 licensed, 0 short, 0 unrecognized

    Not read, so the counts may be wrong
      pc/b.swidtag: the version is too large

    Needed
      Product  Needed  Licensed  Short
      Draw 1        1         1      0

    Licenses
      License  Bought  Used  Spare  Terms
      D             1     1      0  Draw 1

    Licensed
      Draw 1: 1
        pc: D
          pc/a.swidtag: Draw, version 1.0.999999999999999999999999999999, id a

    """
  expect count_company(draw_terms("'quantity': 1, 'version': '1'"), tags)
    == CommandResult { exit_code: 3, stdout: expected }
}
