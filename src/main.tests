// These tests run the real main on a simulated machine.
import server/scenarios { CommandResult, run_command, write_file }
import ./samples { plist_text, tag_text }

const terms_text = `
  {
    "products": [
      {"name": "Office", "components": [{"product": "Write"}]},
      {"name": "Write"}, {"name": "Draw"}, {"name": "Viewer", "free": true}
    ],
    "licenses": [
      {"id": "PO-1", "product": "Office", "quantity": 1, "version": "16", "downgrade_to": "9"},
      {"id": "PO-2", "product": "Draw", "quantity": 3, "version": "any", "expires": "2027-06-30"}
    ]
  }
  `

fn with_tool(scene: fn()) {
  scenarios.run(main, autostart: false, () => {
    write_file("terms.json", terms_text)
    write_file("in/pc/office.swidtag", tag_text("name='Office' version='16.0' tagId='o16'"))
    write_file("in/pc/draw.swidtag", tag_text("name='Draw'"))
    scene()
  })
}

fn count_on(day: Str) -> CommandResult { run_command("terms.json in --on {day}") }

test "a whole report" with scenarios {
  with_tool(() => {
    write_file("in/pc/write.swidtag", tag_text("name='Write' version='16.0'"))
    write_file("in/pc/fix.swidtag", tag_text("name='Fix'", "<Link rel='patches' href='swid:o16'/>"))
    write_file("in/pc/setup.swidtag", tag_text("name='Office' version='17' corpus='true'"))
    write_file("in/pc/viewer.swidtag", tag_text("name='Viewer' version='1'"))
    write_file("in/mac/write.plist", plist_text([("Name", "Write"), ("Version", "9.2")]))
    write_file("in/mac/zap.plist", plist_text([("Identifier", "org.zap"), ("Version", "4.0")]))
    write_file("in/mac/settings.xml", "<settings/>")
    expected = """
      License count for 2 computers on 2027-01-07
      3 needed, 2 licensed, 1 short, 1 unrecognized

      Needed
        Product                 Needed  Licensed  Short
        Draw (version unknown)       1         1      0
        Office 9                     1         0      1
        Office 16                    1         1      0

      Licenses
        License  Bought  Used  Spare  Terms
        PO-1          1     1      0  Office 16 back to 9
        PO-2          3     1      2  Draw, any version, through 2027-06-30

      Shortages
        Office 9: 1
          mac: nothing left of PO-1
            mac/write.plist: Write, version 9.2

      Unrecognized
        org.zap 4: 1
          mac
            mac/zap.plist: org.zap, version 4.0, id org.zap

      Licensed
        Draw (version unknown): 1
          pc: PO-2
            pc/draw.swidtag: Draw
        Office 16: 1
          pc: PO-1
            pc/office.swidtag: Office, version 16.0, id o16
            pc/write.swidtag: Write, version 16.0
            pc/fix.swidtag: Fix (patch)

      Free
        Viewer 1: 1
          pc
            pc/viewer.swidtag: Viewer, version 1

      Not installations
        pc/setup.swidtag: Office, version 17 (installer)

      Files that describe no software: 1

      """
    expect count_on("2027-01-07") == CommandResult { exit_code: 1, stdout: expected }
  })
}

test "a license that has run out covers nothing, and isn't spare" with scenarios {
  with_tool(() => {
    expect count_on("2027-06-30").exit_code == 0
    later = count_on("2027-07-01")
    expect later.exit_code == 1 and later.stdout.contains("pc: no eligible license")
    expect later.stdout.contains(
      "PO-2          3     0      0  Draw, any version, expired 2027-06-30"
    )
  })
}

test "a damaged file is reported, and the rest are still counted" with scenarios {
  with_tool(() => {
    write_file("in/pc/bad.swidtag", "")
    ran = count_on(each("2027-01-07", "2028-01-07"))
    expect ran.exit_code == 3 and ran.stdout.contains("2 needed")
    expect ran.stdout.contains("may be wrong\n  pc/bad.swidtag: no element found")
  })
}

test "a file can't forge a line of the report" with scenarios {
  with_tool(() => {
    write_file("in/pc/a\nShortages.swidtag", tag_text("name='x&#10;Shortages'"))
    ran = count_on("2027-01-07")
    expect ran.stdout.contains("1 unrecognized") and not ran.stdout.contains("\nShortages")
  })
}

fn refused(message: Str) -> CommandResult {
  CommandResult { exit_code: 2, stderr: "licensecount: {message}\n" }
}

test "there's no report without sound terms and an inventory" with scenarios {
  with_tool(() => {
    expect run_command("nothing in") == refused("nothing: no such file or folder")
    expect run_command("terms.json nowhere") == refused("nowhere: no such file or folder")
    expect count_on("2027-02-30").exit_code == 2
    write_file("terms.json", terms_text.replace("PO-2", "PO-1"))
    expect run_command("terms.json in") == refused("terms.json: license PO-1 is listed twice")
    write_file("terms.json", terms_text.replace(": 3", ": -3"))
    expect run_command("terms.json in")
      == refused(`terms.json: "licenses[1].quantity": can't be negative`)
  })
}
