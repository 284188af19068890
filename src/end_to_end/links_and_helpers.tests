// A link or a folder folds one program into another, but mustn't hide a shortage.
import server/scenarios { CommandResult }
import ../file_texts { software_id }
import ../main { count_company }
import ./company {
  application_at, bought, by_acme, linked, loose_draw, tag_at, tag_of_2009_at, terms_text,
}

test "a suite that names its own component as its parent still needs a license" with scenarios {
  products = `
    {'name': 'Office', 'components': [{'product': 'Draw'}]},
    {'name': 'Draw', 'sold_separately': true}
    `
  terms = terms_text(products, [bought("D", "Draw", 1, "15")])
  files = [
    tag_at("pc/a", "Office", "16", "office", by_acme + linked("parent", "draw")),
    tag_at("pc/b", "Draw", "15", "draw", by_acme),
  ]
  expected = """
    License count for 1 computer on 2027-01-07
    2 needed, 1 licensed, 1 short, 0 unrecognized

    Needed
      Product    Needed  Licensed  Short
      Draw 15         1         1      0
      Office 16       1         0      1

    Licenses
      License  Bought  Used  Spare  Terms
      D             1     1      0  Draw 15

    Shortages
      Office 16: 1
        pc: no eligible license
          pc/a.swidtag: Office, version 16, publisher Acme, id office

    Licensed
      Draw 15: 1
        pc: D
          pc/b.swidtag: Draw, version 15, publisher Acme, id draw

    """
  expect count_company(terms, files) == CommandResult { exit_code: 1, stdout: expected }
}

test "a paid program isn't free for being linked to a component of a free suite" with scenarios {
  products = `
    {'name': 'Starter', 'components': [{'product': 'Draw'}], 'free': true},
    {'name': 'Draw', 'sold_separately': true}, {'name': 'Plot'}
    `
  terms = terms_text(products)
  files = [
    tag_at("pc/a", "Starter", "1", "starter", by_acme),
    tag_at("pc/b", "Draw", "1", "draw", by_acme),
    tag_at("pc/c", "Plot", "2", "plot", by_acme + linked("parent", "draw")),
  ]
  expected = """
    License count for 1 computer on 2027-01-07
    1 needed, 0 licensed, 1 short, 0 unrecognized

    Needed
      Product  Needed  Licensed  Short
      Plot 2        1         0      1

    Shortages
      Plot 2: 1
        pc: no eligible license
          pc/c.swidtag: Plot, version 2, publisher Acme, id plot

    Free
      Starter 1: 1
        pc
          pc/a.swidtag: Starter, version 1, publisher Acme, id starter
          pc/b.swidtag: Draw, version 1, publisher Acme, id draw

    """
  expect count_company(terms, files) == CommandResult { exit_code: 1, stdout: expected }
}

test "a link of 2009 doesn't reach another publisher's tag" with scenarios {
  products = `{'name': 'Big'}, {'name': 'Plot'}`
  terms = terms_text(products, [bought("B", "Big", 1, "1")])
  (acme, zenith) = ("regid.1990-01.com.example.acme", "regid.2001-05.org.example.zenith")
  big = "<software_creator><name>Acme</name></software_creator>{software_id("suite", acme)}"
  plot = "<software_creator><name>Zenith</name></software_creator>{software_id("plot", zenith)}"
    + "<component_of>{software_id("suite", zenith)}</component_of>"
  files = [tag_of_2009_at("pc/a", "Big", 1, big), tag_of_2009_at("pc/b", "Plot", 2, plot)]
  expected = """
    License count for 1 computer on 2027-01-07
    2 needed, 1 licensed, 1 short, 0 unrecognized

    Needed
      Product  Needed  Licensed  Short
      Big 1         1         1      0
      Plot 2        1         0      1

    Licenses
      License  Bought  Used  Spare  Terms
      B             1     1      0  Big 1

    Shortages
      Plot 2: 1
        pc: no eligible license
          pc/b.swidtag: Plot, version 2.0.0.0, publisher Zenith, id plot

    Licensed
      Big 1: 1
        pc: B
          pc/a.swidtag: Big, version 1.0.0.0, publisher Acme, id suite

    """
  expect count_company(terms, files) == CommandResult { exit_code: 1, stdout: expected }
}

test "a helper that two releases share hides neither" with scenarios {
  terms = terms_text(loose_draw, [bought("D", "Draw", 2, "3")])
  files = [("pc-1", "4.0"), ("pc-2", "3.0")].flat_map(((computer, version)) => [
    tag_at("{computer}/draw3", "Draw", "3", "draw-3", linked("component", "shared")),
    tag_at("{computer}/draw4", "Draw", "4", "draw-4", linked("component", "shared")),
    tag_at("{computer}/shared", "Draw Shared", version, "shared"),
  ])
  expected = """
    License count for 2 computers on 2027-01-07
    4 needed, 2 licensed, 2 short, 0 unrecognized

    Needed
      Product  Needed  Licensed  Short
      Draw 3        2         2      0
      Draw 4        2         0      2

    Licenses
      License  Bought  Used  Spare  Terms
      D             2     2      0  Draw 3

    Shortages
      Draw 4: 2
        pc-1: no eligible license
          pc-1/draw4.swidtag: Draw, version 4, id draw-4
          pc-1/shared.swidtag: Draw Shared, version 4.0, id shared
        pc-2: no eligible license
          pc-2/draw4.swidtag: Draw, version 4, id draw-4

    Licensed
      Draw 3: 2
        pc-1: D
          pc-1/draw3.swidtag: Draw, version 3, id draw-3
        pc-2: D
          pc-2/draw3.swidtag: Draw, version 3, id draw-3
          pc-2/shared.swidtag: Draw Shared, version 3.0, id shared

    """
  expect count_company(terms, files) == CommandResult { exit_code: 1, stdout: expected }
}

test "a helper that's taken for a suite hides no application outside its folder" with scenarios {
  products = `
    {'name': 'Office', 'found_by': [{'name': 'Office*'}], 'components': [{'product': 'Word'}]},
    {'name': 'Word', 'sold_separately': true}, {'name': 'Draw'}
    `
  terms = terms_text(products, [bought("D", "Draw", 1, "4"), bought("O", "Office", 1, "15")])
  files = [
    application_at("mac-1/Draw", "Draw", "4.0"),
    application_at("mac-1/Draw.app/Contents/Importer", "Office Importer", "16.0"),
    application_at("mac-1/Word", "Word", "16.4"),
    application_at("mac-2/Office", "Office", "15.0"),
    application_at("mac-2/Office.app/Contents/Updater", "Office Updater", "16.0"),
    application_at("mac-2/Word", "Word", "16.4"),
  ]
  expected = """
    License count for 2 computers on 2027-01-07
    4 needed, 2 licensed, 2 short, 0 unrecognized

    Needed
      Product    Needed  Licensed  Short
      Draw 4          1         1      0
      Office 15       1         1      0
      Word 16         2         0      2

    Licenses
      License  Bought  Used  Spare  Terms
      D             1     1      0  Draw 4
      O             1     1      0  Office 15

    Shortages
      Word 16: 2
        mac-1: no eligible license
          mac-1/Word.app/Contents/Info.plist: Word, version 16.4
        mac-2: no eligible license
          mac-2/Word.app/Contents/Info.plist: Word, version 16.4

    Licensed
      Draw 4: 1
        mac-1: D
          mac-1/Draw.app/Contents/Info.plist: Draw, version 4.0
          mac-1/Draw.app/Contents/Importer.app/Contents/Info.plist: Office Importer, version 16.0
      Office 15: 1
        mac-2: O
          mac-2/Office.app/Contents/Info.plist: Office, version 15.0
          mac-2/Office.app/Contents/Updater.app/Contents/Info.plist: Office Updater, version 16.0

    """
  expect count_company(terms, files) == CommandResult { exit_code: 1, stdout: expected }
}

test "a helper that nothing folds counts as its suite, even if its programs list it"
    with scenarios {
  products = `
    {'name': 'Office', 'found_by': [{'name': 'Office*'}],
     'components': [{'product': 'Word'}, {'product': 'Excel'}]},
    {'name': 'Word', 'sold_separately': true}, {'name': 'Excel', 'sold_separately': true}
    `
  terms = terms_text(products, [bought("O", "Office", 1, "16")])
  files = [
    tag_at("pc/excel", "Excel", "16.0", "excel", linked("component", "shared")),
    tag_at("pc/shared", "Office Shared", "16.0", "shared"),
    tag_at("pc/word", "Word", "16.0", "word", linked("component", "shared")),
  ]
  expected = """
    License count for 1 computer on 2027-01-07
    1 needed, 1 licensed, 0 short, 0 unrecognized

    Needed
      Product    Needed  Licensed  Short
      Office 16       1         1      0

    Licenses
      License  Bought  Used  Spare  Terms
      O             1     1      0  Office 16

    Licensed
      Office 16: 1
        pc: O
          pc/shared.swidtag: Office Shared, version 16.0, id shared
          pc/excel.swidtag: Excel, version 16.0, id excel
          pc/word.swidtag: Word, version 16.0, id word

    """
  expect count_company(terms, files) == CommandResult { stdout: expected }
}

test "a bundled copy hides no installation whose tag gives another version" with scenarios {
  products = `{'name': 'Draw'}, {'name': 'Plot'}`
  terms = terms_text(products, [bought("D", "Draw", 2, "4")])
  tags = [
    tag_at("mac-1/opt/plot", "Plot", "2.5", "plot"),
    tag_at("mac-2/opt/plot", "Plot", "2.0.1", "plot"),
  ]
  applications = ["mac-1", "mac-2"].flat_map(mac => [
    application_at("{mac}/Draw", "Draw", "4.0"),
    application_at("{mac}/Draw.app/Contents/Plot", "Plot", "2.0"),
  ])
  expected = """
    License count for 2 computers on 2027-01-07
    3 needed, 2 licensed, 1 short, 0 unrecognized

    Needed
      Product  Needed  Licensed  Short
      Draw 4        2         2      0
      Plot 2        1         0      1

    Licenses
      License  Bought  Used  Spare  Terms
      D             2     2      0  Draw 4

    Shortages
      Plot 2: 1
        mac-1: no eligible license
          mac-1/Draw.app/Contents/Plot.app/Contents/Info.plist: Plot, version 2.0
          mac-1/opt/plot.swidtag: Plot, version 2.5, id plot

    Licensed
      Draw 4: 2
        mac-1: D
          mac-1/Draw.app/Contents/Info.plist: Draw, version 4.0
        mac-2: D
          mac-2/Draw.app/Contents/Info.plist: Draw, version 4.0
          mac-2/Draw.app/Contents/Plot.app/Contents/Info.plist: Plot, version 2.0
          mac-2/opt/plot.swidtag: Plot, version 2.0.1, id plot

    """
  expect count_company(terms, applications + tags)
    == CommandResult { exit_code: 1, stdout: expected }
}
