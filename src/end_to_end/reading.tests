// Files that can't be read or that describe no software, and terms that are refused.
import server/scenarios { CommandResult }
import ../file_texts { tag_text }
import ../main { count_company }
import ./company {
  File, bought, just_draw, plist_at, refused, sample_files, sample_terms, tag_at, terms_text,
}

test "a damaged file is reported, and the rest are still counted" with scenarios {
  files = sample_files() + [File { path: "pc/bad.swidtag", text: "" }]
  day = each("2027-01-07", "2028-01-07")
  ran = count_company(sample_terms(), files, "terms.json in --on {day}")
  expect ran.exit_code == 3 and ran.stdout.contains("2 needed")
  expect ran.stdout.contains("may be wrong\n  pc/bad.swidtag: no element found")
}

test "a wrapped tag, an unclear flag and a stray file are listed as not read" with scenarios {
  terms = terms_text(just_draw)
  wrapped = tag_text("name='Draw' version='3.0' tagId='draw-3'")
  files: List<File> = [
    File { path: "pc/all.xml", text: "<tags>{wrapped}</tags>" },
    tag_at("pc/draw", "Draw", "4.0", "draw-4"),
    tag_at("pc/fix", "Draw", "5.0", "fix", more: "patch='maybe'"),
    tag_at("stray", "Draw", "2.0", "draw-2"),
  ]
  expected = """
    License count for 1 computer on 2027-01-07
    1 needed, 0 licensed, 1 short, 0 unrecognized

    Not read, so the counts may be wrong
      pc/all.xml: a tag inside other XML needs a file of its own
      pc/fix.swidtag: patch is neither true nor false
      stray.swidtag: not in a computer's folder

    Needed
      Product  Needed  Licensed  Short
      Draw 4        1         0      1

    Shortages
      Draw 4: 1
        pc: no eligible license
          pc/draw.swidtag: Draw, version 4.0, id draw-4

    """
  expect count_company(terms, files) == CommandResult { exit_code: 3, stdout: expected }
}

test "preferences and plug-ins with no package type need no license" with scenarios {
  terms = terms_text(just_draw, [bought("D", "Draw", 2, "4")])
  versions = [
    ("mac-1/Draw.app/Contents/Info", "4.0"),
    ("mac-1/Library/Preferences/com.acme.draw", "3.0"),
    ("mac-1/Library/QuickLook/Draw.qlgenerator/Contents/Info", "1.0"),
    ("mac-2/draw", "4.0"),
  ]
  files = versions.map(((path, version)) => {
    plist_at(path, [("Name", "Draw"), ("ShortVersionString", version)])
  })

  expected = """
    License count for 2 computers on 2027-01-07
    2 needed, 2 licensed, 0 short, 0 unrecognized

    Needed
      Product  Needed  Licensed  Short
      Draw 4        2         2      0

    Licenses
      License  Bought  Used  Spare  Terms
      D             2     2      0  Draw 4

    Licensed
      Draw 4: 2
        mac-1: D
          mac-1/Draw.app/Contents/Info.plist: Draw, version 4.0
        mac-2: D
          mac-2/draw.plist: Draw, version 4.0

    Files that describe no software: 2

    """
  expect count_company(terms, files) == CommandResult { stdout: expected }
}

test "a version that's too large isn't taken for the release beside it" with scenarios {
  terms = terms_text(just_draw, [bought("D", "Draw", 1, "1")])
  nines = "9".repeat(30)
  files = [tag_at("pc/a", "Draw", "1.0.{nines}", "a"), tag_at("pc/b", "Draw", "{nines}", "b")]
  expected = """
    License count for 1 computer on 2027-01-07
    1 needed, 1 licensed, 0 short, 0 unrecognized

    Not read, so the counts may be wrong
      pc/b.swidtag: the version is too large

    Needed
      Product  Needed  Licensed  Short
      Draw 1        1         1      0

    Licenses
      License  Bought  Used  Spare  Terms
      D             1     1      0  Draw 1

    Licensed
      Draw 1: 1
        pc: D
          pc/a.swidtag: Draw, version 1.0.999999999999999999999999999999, id a

    """
  expect count_company(terms, files) == CommandResult { exit_code: 3, stdout: expected }
}

test "there's no report without sound terms and an inventory" with scenarios {
  (terms, files) = (sample_terms(), sample_files())
  expect count_company(terms, files, "nothing in") == refused("nothing: no such file or folder")
  expect count_company(terms, files, "terms.json nowhere")
    == refused("nowhere: no such file or folder")
  expect count_company(terms, files, "terms.json in --on 2027-02-30").exit_code == 2
  expect count_company(terms.replace("PO-2", "PO-1"), files)
    == refused("terms.json: license PO-1 is listed twice")
  expect count_company(terms.replace(": 3", ": -3"), files)
    == refused(`terms.json: "licenses[1].quantity": can't be negative`)
}

test "a license for a version that's finer than its product's releases is refused" with scenarios {
  terms = terms_text(`{'name': 'Plot'}`, [bought("P", "Plot", 1, "2.5")])
  expect count_company(terms, [tag_at("pc/plot", "Plot", "2.5", "plot")])
    == refused("terms.json: license P: to license version 2.5, set the version_parts of Plot to 2")
}
