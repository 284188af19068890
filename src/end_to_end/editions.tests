// A tag of 2015 gives its edition to the files that can't state one.
import server/scenarios { CommandResult }
import ../file_texts { software_id }
import ../main { count_company }
import ./company { acme_regid, application_at, bought, tag_at, tag_of_2009_at, terms_text }

const draw_editions = `
  {'name': 'Draw Pro', 'found_by': [{'name': 'Draw', 'edition': 'Pro'}]}, {'name': 'Draw'}
  `

const pro_edition = "<Meta edition='Pro'/>"

test "an application whose tag gives an edition counts once" with scenarios {
  terms = terms_text(draw_editions, [bought("P", "Draw Pro", 3, "4", "'also_covers': ['Draw']")])
  files = [
    tag_at("mac-1/Draw.app/Contents/tag", "Draw", "4.0", "draw-4", pro_edition),
    tag_at("mac-2/Library/tag", "Draw", "4.0", "draw-4", pro_edition),
    tag_at("pc/new", "Draw", "4.0", "draw-4", pro_edition),
    tag_of_2009_at("pc/old", "Draw", 4, software_id("draw", acme_regid)),
    application_at("mac-1/Draw", "Draw", "4.0"),
    application_at("mac-2/Draw", "Draw", "4.2"),
  ]
  expected = """
    License count for 3 computers on 2027-01-07
    3 needed, 3 licensed, 0 short, 0 unrecognized

    Needed
      Product     Needed  Licensed  Short
      Draw Pro 4       3         3      0

    Licenses
      License  Bought  Used  Spare  Terms
      P             3     3      0  Draw Pro 4, also Draw

    Licensed
      Draw Pro 4: 3
        mac-1: P
          mac-1/Draw.app/Contents/Info.plist: Draw, version 4.0
          mac-1/Draw.app/Contents/tag.swidtag: Draw, version 4.0, edition Pro, id draw-4
        mac-2: P
          mac-2/Draw.app/Contents/Info.plist: Draw, version 4.2
          mac-2/Library/tag.swidtag: Draw, version 4.0, edition Pro, id draw-4
        pc: P
          pc/new.swidtag: Draw, version 4.0, edition Pro, id draw-4
          pc/old.swidtag: Draw, version 4.0.0.0, id draw

    """
  expect count_company(terms, files) == CommandResult { stdout: expected }
}

test "no edition comes from another release, from tags that differ or from an installer"
    with scenarios {
  terms = terms_text(draw_editions, [bought("P", "Draw Pro", 2, "4")])
  files = [
    tag_at("mac-1/pro", "Draw", "4.0", "pro-4", pro_edition),
    tag_at("mac-2/plain", "Draw", "4.0", "draw-4"),
    tag_at("mac-2/pro", "Draw", "4.0", "pro-4", pro_edition),
    tag_at("mac-3/setup", "Draw", "4.0", "setup", pro_edition, "corpus='true'"),
    application_at("mac-1/Draw", "Draw", "3.0"),
    application_at("mac-2/Draw", "Draw", "4.0"),
    application_at("mac-3/Draw", "Draw", "4.0"),
  ]
  expected = """
    License count for 3 computers on 2027-01-07
    5 needed, 2 licensed, 3 short, 0 unrecognized

    Needed
      Product     Needed  Licensed  Short
      Draw 3           1         0      1
      Draw 4           2         0      2
      Draw Pro 4       2         2      0

    Licenses
      License  Bought  Used  Spare  Terms
      P             2     2      0  Draw Pro 4

    Shortages
      Draw 3: 1
        mac-1: no eligible license
          mac-1/Draw.app/Contents/Info.plist: Draw, version 3.0
      Draw 4: 2
        mac-2: no eligible license
          mac-2/Draw.app/Contents/Info.plist: Draw, version 4.0
          mac-2/plain.swidtag: Draw, version 4.0, id draw-4
        mac-3: no eligible license
          mac-3/Draw.app/Contents/Info.plist: Draw, version 4.0

    Licensed
      Draw Pro 4: 2
        mac-1: P
          mac-1/pro.swidtag: Draw, version 4.0, edition Pro, id pro-4
        mac-2: P
          mac-2/pro.swidtag: Draw, version 4.0, edition Pro, id pro-4

    Not installations
      mac-3/setup.swidtag: Draw, version 4.0, edition Pro, id setup (installer)

    """
  expect count_company(terms, files) == CommandResult { exit_code: 1, stdout: expected }
}
