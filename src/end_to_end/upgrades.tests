// A tag that an upgrade left behind is superseded, and doesn't count.
import server/scenarios { CommandResult }
import ../main { count_company }
import ./company { application_at, bought, just_draw, linked, tag_at, terms_text }

test "the old tag of an upgrade doesn't count, but the same tag on another computer does"
    with scenarios {
  terms = terms_text(just_draw, [bought("D", "Draw", 2, "4", "'downgrade_to': '3'")])
  files = [
    tag_at("pc-1/draw3", "Draw", "3.0", "draw-3"),
    tag_at("pc-1/draw4", "Draw", "4.0", "draw-4", linked("supersedes", "draw-3")),
    tag_at("pc-2/draw3", "Draw", "3.0", "draw-3"),
  ]
  expected = """
    License count for 2 computers on 2027-01-07
    2 needed, 2 licensed, 0 short, 0 unrecognized

    Needed
      Product  Needed  Licensed  Short
      Draw 3        1         1      0
      Draw 4        1         1      0

    Licenses
      License  Bought  Used  Spare  Terms
      D             2     2      0  Draw 4 back to 3

    Licensed
      Draw 3: 1
        pc-2: D
          pc-2/draw3.swidtag: Draw, version 3.0, id draw-3
      Draw 4: 1
        pc-1: D
          pc-1/draw4.swidtag: Draw, version 4.0, id draw-4
          pc-1/draw3.swidtag: Draw, version 3.0, id draw-3 (superseded)

    """
  expect count_company(terms, files) == CommandResult { stdout: expected }
}

test "only the last of several upgrades counts, and it cites the old tags among the patches"
    with scenarios {
  terms = terms_text(just_draw, [bought("D", "Draw", 1, "5")])
  files = [
    tag_at("pc/draw3", "Draw", "3.0", "draw-3"),
    tag_at("pc/draw3fix", "Fix", "1.0", "fix-1", linked("patches", "draw-3"), "patch='true'"),
    tag_at("pc/draw4", "Draw", "4.0", "draw-4", linked("supersedes", "draw-3")),
    tag_at("pc/draw5", "Draw", "5.0", "draw-5", linked("supersedes", "draw-4")),
    tag_at("pc/old", "Draw", "3.0", "draw-3"),
  ]
  expected = """
    License count for 1 computer on 2027-01-07
    1 needed, 1 licensed, 0 short, 0 unrecognized

    Needed
      Product  Needed  Licensed  Short
      Draw 5        1         1      0

    Licenses
      License  Bought  Used  Spare  Terms
      D             1     1      0  Draw 5

    Licensed
      Draw 5: 1
        pc: D
          pc/draw5.swidtag: Draw, version 5.0, id draw-5
          pc/draw3.swidtag: Draw, version 3.0, id draw-3 (superseded)
          pc/draw3fix.swidtag: Fix, version 1.0, id fix-1 (patch)
          pc/draw4.swidtag: Draw, version 4.0, id draw-4 (superseded)
          pc/old.swidtag: Draw, version 3.0, id draw-3 (superseded)

    """
  expect count_company(terms, files) == CommandResult { stdout: expected }
}

test "the old release's property list still shows an installation" with scenarios {
  terms = terms_text(just_draw, [bought("D", "Draw", 1, "4")])
  files = [
    application_at("mac/Draw", "Draw", "3.0"),
    tag_at("mac/draw3", "Draw", "3.0", "draw-3"),
    tag_at("mac/draw4", "Draw", "4.0", "draw-4", linked("supersedes", "draw-3")),
  ]
  expected = """
    License count for 1 computer on 2027-01-07
    2 needed, 1 licensed, 1 short, 0 unrecognized

    Needed
      Product  Needed  Licensed  Short
      Draw 3        1         0      1
      Draw 4        1         1      0

    Licenses
      License  Bought  Used  Spare  Terms
      D             1     1      0  Draw 4

    Shortages
      Draw 3: 1
        mac: no eligible license
          mac/Draw.app/Contents/Info.plist: Draw, version 3.0

    Licensed
      Draw 4: 1
        mac: D
          mac/draw4.swidtag: Draw, version 4.0, id draw-4
          mac/draw3.swidtag: Draw, version 3.0, id draw-3 (superseded)

    """
  expect count_company(terms, files) == CommandResult { exit_code: 1, stdout: expected }
}

test "a link supersedes a program of another name" with scenarios {
  terms = terms_text(just_draw, [bought("D", "Draw", 1, "4")])
  files = [
    tag_at("pc/draw4", "Draw", "4.0", "draw-4", linked("supersedes", "SKETCH-2 draw-3")),
    tag_at("pc/sketch", "Sketch", "2.0", "sketch-2"),
  ]
  expected = """
    License count for 1 computer on 2027-01-07
    1 needed, 1 licensed, 0 short, 0 unrecognized

    Needed
      Product  Needed  Licensed  Short
      Draw 4        1         1      0

    Licenses
      License  Bought  Used  Spare  Terms
      D             1     1      0  Draw 4

    Licensed
      Draw 4: 1
        pc: D
          pc/draw4.swidtag: Draw, version 4.0, id draw-4
          pc/sketch.swidtag: Sketch, version 2.0, id sketch-2 (superseded)

    """
  expect count_company(terms, files) == CommandResult { stdout: expected }
}

test "an unrecognized or free program supersedes no paid product" with scenarios {
  products = `{'name': 'Draw'}, {'name': 'Viewer', 'free': true}`
  terms = terms_text(products, [bought("D", "Draw", 1, "3")])
  files = [
    tag_at("pc-1/canvas", "Canvas", "4.0", "canvas-4", linked("supersedes", "draw-3")),
    tag_at("pc-1/draw", "Draw", "3.0", "draw-3"),
    tag_at("pc-2/draw", "Draw", "3.0", "draw-3"),
    tag_at("pc-2/viewer", "Viewer", "4.0", "viewer-4", linked("supersedes", "draw-3")),
  ]
  expected = """
    License count for 2 computers on 2027-01-07
    2 needed, 1 licensed, 1 short, 1 unrecognized

    Needed
      Product  Needed  Licensed  Short
      Draw 3        2         1      1

    Licenses
      License  Bought  Used  Spare  Terms
      D             1     1      0  Draw 3

    Shortages
      Draw 3: 1
        pc-2: nothing left of D
          pc-2/draw.swidtag: Draw, version 3.0, id draw-3

    Unrecognized
      Canvas 4: 1
        pc-1
          pc-1/canvas.swidtag: Canvas, version 4.0, id canvas-4

    Licensed
      Draw 3: 1
        pc-1: D
          pc-1/draw.swidtag: Draw, version 3.0, id draw-3

    Free
      Viewer 4: 1
        pc-2
          pc-2/viewer.swidtag: Viewer, version 4.0, id viewer-4

    """
  expect count_company(terms, files) == CommandResult { exit_code: 1, stdout: expected }
}

test "patches, installers and outdated tags supersede nothing" with scenarios {
  both_links = linked("patches", "draw-3") + linked("supersedes", "fix-1")
  terms = terms_text(just_draw, [bought("D", "Draw", 3, "4", "'downgrade_to': '3'")])
  files = [
    tag_at("pc-1/draw3", "Draw", "3.0", "draw-3"),
    tag_at("pc-1/fix1", "Fix", "1.0", "fix-1", linked("patches", "draw-3"), "patch='true'"),
    tag_at("pc-1/fix2", "Fix", "2.0", "fix-2", both_links, "patch='true'"),
    tag_at("pc-1/setup", "Draw", "4.0", "setup-4", linked("supersedes", "draw-3"), "corpus='true'"),
    tag_at("pc-2/draw3", "Draw", "3.0", "draw-3"),
    tag_at("pc-2/draw4", "Draw", "4.0", "draw-4", linked("supersedes", "draw-3")),
    tag_at("pc-2/new", "Draw", "4.0", "draw-4", more: "tagVersion='1'"),
  ]
  expected = """
    License count for 2 computers on 2027-01-07
    3 needed, 3 licensed, 0 short, 0 unrecognized

    Needed
      Product  Needed  Licensed  Short
      Draw 3        2         2      0
      Draw 4        1         1      0

    Licenses
      License  Bought  Used  Spare  Terms
      D             3     3      0  Draw 4 back to 3

    Licensed
      Draw 3: 2
        pc-1: D
          pc-1/draw3.swidtag: Draw, version 3.0, id draw-3
          pc-1/fix1.swidtag: Fix, version 1.0, id fix-1 (patch)
          pc-1/fix2.swidtag: Fix, version 2.0, id fix-2 (patch)
        pc-2: D
          pc-2/draw3.swidtag: Draw, version 3.0, id draw-3
      Draw 4: 1
        pc-2: D
          pc-2/new.swidtag: Draw, version 4.0, id draw-4
          pc-2/draw4.swidtag: Draw, version 4.0, id draw-4 (outdated)

    Not installations
      pc-1/setup.swidtag: Draw, version 4.0, id setup-4 (installer)

    """
  expect count_company(terms, files) == CommandResult { stdout: expected }
}

test "a link that leads back to its own tag supersedes nothing" with scenarios {
  terms = terms_text(just_draw, [bought("D", "Draw", 2, "4")])
  files = [
    tag_at("pc-1/draw3", "Draw", "3.0", "draw-3", linked("supersedes", "draw-4")),
    tag_at("pc-1/draw4", "Draw", "4.0", "draw-4", linked("supersedes", "draw-3")),
    tag_at("pc-2/draw3", "Draw", "3.0", "draw-3"),
    tag_at("pc-2/draw4", "Draw", "4.0", "draw-4", linked("supersedes", "draw-4 draw-3")),
  ]
  expected = """
    License count for 2 computers on 2027-01-07
    3 needed, 2 licensed, 1 short, 0 unrecognized

    Needed
      Product  Needed  Licensed  Short
      Draw 3        1         0      1
      Draw 4        2         2      0

    Licenses
      License  Bought  Used  Spare  Terms
      D             2     2      0  Draw 4

    Shortages
      Draw 3: 1
        pc-1: no eligible license
          pc-1/draw3.swidtag: Draw, version 3.0, id draw-3

    Licensed
      Draw 4: 2
        pc-1: D
          pc-1/draw4.swidtag: Draw, version 4.0, id draw-4
        pc-2: D
          pc-2/draw4.swidtag: Draw, version 4.0, id draw-4
          pc-2/draw3.swidtag: Draw, version 3.0, id draw-3 (superseded)

    """
  expect count_company(terms, files) == CommandResult { exit_code: 1, stdout: expected }
}

test "a gathered suite cites a superseded tag after its programs" with scenarios {
  products = `
    {'name': 'Office', 'components': [{'product': 'Word'}, {'product': 'Excel'}]},
    {'name': 'Word', 'sold_separately': true}, {'name': 'Excel', 'sold_separately': true}
    `
  terms = terms_text(products, [bought("S", "Office", 1, "16", "'covers_components': true")])
  files = [
    tag_at("pc/excel15", "Excel", "15.0", "excel-15"),
    tag_at("pc/excel16", "Excel", "16.0", "excel-16", linked("supersedes", "excel-15")),
    tag_at("pc/word16", "Word", "16.0", "word-16"),
  ]
  expected = """
    License count for 1 computer on 2027-01-07
    1 needed, 1 licensed, 0 short, 0 unrecognized

    Needed
      Product    Needed  Licensed  Short
      Office 16       1         1      0

    Licenses
      License  Bought  Used  Spare  Terms
      S             1     1      0  Office 16, covers components

    Licensed
      Office 16: 1
        pc: S (for Excel 16, Word 16)
          pc/excel16.swidtag: Excel, version 16.0, id excel-16
          pc/word16.swidtag: Word, version 16.0, id word-16
          pc/excel15.swidtag: Excel, version 15.0, id excel-15 (superseded)

    """
  expect count_company(terms, files) == CommandResult { stdout: expected }
}

test "a component can be superseded, but one that's left still shows the old suite" with scenarios {
  products = `
    {'name': 'Office', 'components': [{'product': 'Write'}, {'product': 'Sheet'}]},
    {'name': 'Write'}, {'name': 'Sheet'}
    `
  terms = terms_text(products, [bought("S", "Office", 2, "16")])
  files = [
    tag_at("pc-1/write15", "Write", "15.0", "write-15"),
    tag_at("pc-1/write16", "Write", "16.0", "write-16", linked("supersedes", "write-15")),
    tag_at("pc-2/office15", "Office", "15.0", "office-15"),
    tag_at("pc-2/office16", "Office", "16.0", "office-16", linked("supersedes", "office-15")),
    tag_at("pc-2/sheet15", "Sheet", "15.0", "sheet-15"),
  ]
  expected = """
    License count for 2 computers on 2027-01-07
    3 needed, 2 licensed, 1 short, 0 unrecognized

    Needed
      Product    Needed  Licensed  Short
      Office 15       1         0      1
      Office 16       2         2      0

    Licenses
      License  Bought  Used  Spare  Terms
      S             2     2      0  Office 16

    Shortages
      Office 15: 1
        pc-2: no eligible license
          pc-2/sheet15.swidtag: Sheet, version 15.0, id sheet-15

    Licensed
      Office 16: 2
        pc-1: S
          pc-1/write16.swidtag: Write, version 16.0, id write-16
          pc-1/write15.swidtag: Write, version 15.0, id write-15 (superseded)
        pc-2: S
          pc-2/office16.swidtag: Office, version 16.0, id office-16
          pc-2/office15.swidtag: Office, version 15.0, id office-15 (superseded)

    """
  expect count_company(terms, files) == CommandResult { exit_code: 1, stdout: expected }
}
