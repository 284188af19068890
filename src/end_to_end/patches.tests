// Patches and supplements are cited, and need no license.
import server/scenarios { CommandResult }
import ../file_texts { software_id }
import ../main { count_company }
import ./company { acme_regid, bought, linked, loose_draw, tag_at, tag_of_2009_at, terms_text }

test "a patch that's tagged in both formats needs no license" with scenarios {
  terms = terms_text(loose_draw, [bought("D", "Draw", 2, "4")])
  files = [
    tag_at("pc-1/draw", "Draw", "4.0", "draw-4"),
    tag_at("pc-1/fix", "Draw Fix", "1", "fix", linked("patches", "draw-4"), "patch='true'"),
    tag_of_2009_at("pc-1/old", "Draw Fix", 1, software_id("fix", acme_regid)),
    tag_of_2009_at("pc-2/draw", "Draw", 4, software_id("draw-4", acme_regid)),
    tag_at("pc-2/fix", "Draw", "4.0.1", "draw-4", more: "patch='true'"),
  ]
  expected = """
    License count for 2 computers on 2027-01-07
    2 needed, 2 licensed, 0 short, 0 unrecognized

    Needed
      Product  Needed  Licensed  Short
      Draw 4        2         2      0

    Licenses
      License  Bought  Used  Spare  Terms
      D             2     2      0  Draw 4

    Licensed
      Draw 4: 2
        pc-1: D
          pc-1/draw.swidtag: Draw, version 4.0, id draw-4
          pc-1/fix.swidtag: Draw Fix, version 1, id fix (patch)
          pc-1/old.swidtag: Draw Fix, version 1.0.0.0, id fix (patch)
        pc-2: D
          pc-2/draw.swidtag: Draw, version 4.0.0.0, id draw-4
          pc-2/fix.swidtag: Draw, version 4.0.1, id draw-4 (patch)

    """
  expect count_company(terms, files) == CommandResult { stdout: expected }
}

test "a patch with no link is placed only where its product has one installation" with scenarios {
  products = `{'name': 'Plot', 'version_parts': 2, 'patches': [{'name': 'Plot Update*'}]}`
  terms = terms_text(products, [bought("P", "Plot", 3, "2.6", "'downgrade_to': '2.5'")])
  for_plot = linked("supplemental", "plot-26")
  files = [
    tag_at("pc-1/plot", "Plot", "2.5.1", "plot-25"),
    tag_at("pc-1/update", "Plot Update 7", "7", "update"),
    tag_at("pc-2/a", "Plot", "2.4", "plot-24"),
    tag_at("pc-2/b", "Plot", "2.6", "plot-26"),
    tag_at("pc-2/more", "Plot Notes", "", "notes", for_plot, "supplemental='true'"),
    tag_at("pc-2/update", "Plot Update 7", "7", "update"),
  ]
  expected = """
    License count for 2 computers on 2027-01-07
    3 needed, 2 licensed, 1 short, 0 unrecognized

    Needed
      Product   Needed  Licensed  Short
      Plot 2.4       1         0      1
      Plot 2.5       1         1      0
      Plot 2.6       1         1      0

    Licenses
      License  Bought  Used  Spare  Terms
      P             3     2      1  Plot 2.6 back to 2.5

    Shortages
      Plot 2.4: 1
        pc-2: no eligible license
          pc-2/a.swidtag: Plot, version 2.4, id plot-24

    Licensed
      Plot 2.5: 1
        pc-1: P
          pc-1/plot.swidtag: Plot, version 2.5.1, id plot-25
          pc-1/update.swidtag: Plot Update 7, version 7, id update (patch)
      Plot 2.6: 1
        pc-2: P
          pc-2/b.swidtag: Plot, version 2.6, id plot-26
          pc-2/more.swidtag: Plot Notes, id notes (supplement)

    Not installations
      pc-2/update.swidtag: Plot Update 7, version 7, id update (patch)

    """
  expect count_company(terms, files) == CommandResult { exit_code: 1, stdout: expected }
}
