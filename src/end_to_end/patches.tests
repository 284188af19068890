// Patches and supplements are cited, and need no license.
import server/scenarios { CommandResult }
import ../file_texts { software_id }
import ../main { count_company }
import ./company { acme_regid, bought, linked, loose_draw, tag_at, tag_of_2009_at, terms_text }

test "a patch that's tagged in both formats needs no license" with scenarios {
  terms = terms_text(loose_draw, [bought("D", "Draw", 2, "4")])
  files = [
    tag_at("pc-1/draw", "Draw", "4.0", "draw-4"),
    tag_at("pc-1/fix", "Draw Fix", "1", "fix", linked("patches", "draw-4"), "patch='true'"),
    tag_of_2009_at("pc-1/old", "Draw Fix", 1, software_id("fix", acme_regid)),
    tag_of_2009_at("pc-2/draw", "Draw", 4, software_id("draw-4", acme_regid)),
    tag_at("pc-2/fix", "Draw", "4.0.1", "draw-4", more: "patch='true'"),
  ]
  expected = """
    License count for 2 computers on 2027-01-07
    2 needed, 2 licensed, 0 short, 0 unrecognized

    Needed
      Product  Needed  Licensed  Short
      Draw 4        2         2      0

    Licenses
      License  Bought  Used  Spare  Terms
      D             2     2      0  Draw 4

    Licensed
      Draw 4: 2
        pc-1: D
          pc-1/draw.swidtag: Draw, version 4.0, id draw-4
          pc-1/fix.swidtag: Draw Fix, version 1, id fix (patch)
          pc-1/old.swidtag: Draw Fix, version 1.0.0.0, id fix (patch)
        pc-2: D
          pc-2/draw.swidtag: Draw, version 4.0.0.0, id draw-4
          pc-2/fix.swidtag: Draw, version 4.0.1, id draw-4 (patch)

    """
  expect count_company(terms, files) == CommandResult { stdout: expected }
}
