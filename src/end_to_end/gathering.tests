// A suite license that covers components can stand for separately sold programs.
import server/scenarios { CommandResult }
import ../main { count_company }
import ./company {
  File, application_at, bought, by_acme, home_and_business, linked, refused, suite_text, tag_at,
  terms_text,
}

const separate_products = `
  {'name': 'Office', 'components': [
    {'product': 'Word'}, {'product': 'Excel'}, {'product': 'Outlook'}]},
  {'name': 'Word', 'sold_separately': true},
  {'name': 'Excel', 'sold_separately': true},
  {'name': 'Outlook', 'sold_separately': true}
  `

const covering = "'covers_components': true"

// Each Mac is given as the names of its applications. They're called mac-1, mac-2 and so on.
fn macs_with(applications: [Str]) -> List<File> {
  var files = List<File>()
  for at, names in applications {
    for name in names.words() {
      files.push(application_at("mac-{at + 1}/{name}", name, "16.4"))
    }
  }

  files
}

test "a license for a single program can't cover components" with scenarios {
  reason = "covers_components needs a paid suite that includes a program that's sold separately"
  terms = terms_text(separate_products, [bought("PO-9", "Word", 1, "16", covering)])
  expect count_company(terms, macs_with(["Word"])) == refused("terms.json: license PO-9: {reason}")
}

test "one suite license covers the separate programs on a computer" with scenarios {
  terms = terms_text(separate_products, [
    bought("S", "Office", 2, "16", covering),
    bought("W", "Word", 1, "16"),
  ])
  expected = """
    License count for 3 computers on 2027-01-07
    3 needed, 3 licensed, 0 short, 0 unrecognized

    Needed
      Product    Needed  Licensed  Short
      Office 16       2         2      0
      Word 16         1         1      0

    Licenses
      License  Bought  Used  Spare  Terms
      S             2     2      0  Office 16, covers components
      W             1     1      0  Word 16

    Licensed
      Office 16: 2
        mac-1: S (for Excel 16, Outlook 16, Word 16)
          mac-1/Excel.app/Contents/Info.plist: Excel, version 16.4
          mac-1/Outlook.app/Contents/Info.plist: Outlook, version 16.4
          mac-1/Word.app/Contents/Info.plist: Word, version 16.4
        mac-2: S (for Excel 16, Outlook 16, Word 16)
          mac-2/Excel.app/Contents/Info.plist: Excel, version 16.4
          mac-2/Outlook.app/Contents/Info.plist: Outlook, version 16.4
          mac-2/Word.app/Contents/Info.plist: Word, version 16.4
      Word 16: 1
        mac-3: W
          mac-3/Word.app/Contents/Info.plist: Word, version 16.4

    """
  expect count_company(terms, macs_with(["Excel Outlook Word", "Excel Outlook Word", "Word"]))
    == CommandResult { stdout: expected }
}

test "a suite is on offer only where a license that covers components is eligible" with scenarios {
  terms = terms_text(separate_products, [
    bought("N", "Office", 2, "16"),
    bought("S", "Office", 2, "16", "'computers': ['mac-1'], {covering}"),
  ])
  files = macs_with(["Excel Word", "Excel Word"])
    + [tag_at("pc/office", "Office", "16", "office", by_acme)]
  expected = """
    License count for 3 computers on 2027-01-07
    4 needed, 2 licensed, 2 short, 0 unrecognized

    Needed
      Product    Needed  Licensed  Short
      Excel 16        1         0      1
      Office 16       2         2      0
      Word 16         1         0      1

    Licenses
      License  Bought  Used  Spare  Terms
      N             2     1      1  Office 16
      S             2     1      1  Office 16, covers components, named computers only

    Shortages
      Excel 16: 1
        mac-2: no eligible license
          mac-2/Excel.app/Contents/Info.plist: Excel, version 16.4
      Word 16: 1
        mac-2: no eligible license
          mac-2/Word.app/Contents/Info.plist: Word, version 16.4

    Licensed
      Office 16: 2
        mac-1: S (for Excel 16, Word 16)
          mac-1/Excel.app/Contents/Info.plist: Excel, version 16.4
          mac-1/Word.app/Contents/Info.plist: Word, version 16.4
        pc: N
          pc/office.swidtag: Office, version 16, publisher Acme, id office

    """
  expect count_company(terms, files) == CommandResult { exit_code: 1, stdout: expected }
}

test "a gathered suite is short once its license has expired" with scenarios {
  terms = terms_text(separate_products, [
    bought("S", "Office", 3, "16", "'expires': '2027-01-06', {covering}"),
    bought("W", "Word", 1, "16"),
  ])
  expected = """
    License count for 3 computers on 2027-01-07
    3 needed, 1 licensed, 2 short, 0 unrecognized

    Needed
      Product    Needed  Licensed  Short
      Excel 16        1         0      1
      Office 16       1         0      1
      Word 16         1         1      0

    Licenses
      License  Bought  Used  Spare  Terms
      S             3     0      0  Office 16, covers components, expired 2027-01-06
      W             1     1      0  Word 16

    Shortages
      Excel 16: 1
        mac-3: no eligible license
          mac-3/Excel.app/Contents/Info.plist: Excel, version 16.4
      Office 16: 1
        mac-1: no eligible license (for Excel 16, Outlook 16, Word 16)
          mac-1/Excel.app/Contents/Info.plist: Excel, version 16.4
          mac-1/Outlook.app/Contents/Info.plist: Outlook, version 16.4
          mac-1/Word.app/Contents/Info.plist: Word, version 16.4

    Licensed
      Word 16: 1
        mac-2: W
          mac-2/Word.app/Contents/Info.plist: Word, version 16.4

    """
  expect count_company(terms, macs_with(["Excel Outlook Word", "Word", "Excel"]))
    == CommandResult { exit_code: 1, stdout: expected }
}

test "a computer can gather several releases, with their patches" with scenarios {
  terms = terms_text(separate_products, [
    bought("S", "Office", 3, "16", "'downgrade_to': '14', {covering}"),
  ])
  files = [
    tag_at("pc/a", "Excel", "14.1", "excel", by_acme),
    tag_at("pc/b", "Word", "14.2", "word", by_acme),
    tag_at("pc/c", "Security Fix", "3", "fix", by_acme + linked("patches", "word"), "patch='true'"),
    tag_at("pc/d", "Outlook", "16.0", "outlook", by_acme),
    tag_at("pc/e", "Word", "12.0", "old-word", by_acme),
  ]
  expected = """
    License count for 1 computer on 2027-01-07
    3 needed, 2 licensed, 1 short, 0 unrecognized

    Needed
      Product    Needed  Licensed  Short
      Office 14       1         1      0
      Office 16       1         1      0
      Word 12         1         0      1

    Licenses
      License  Bought  Used  Spare  Terms
      S             3     2      1  Office 16 back to 14, covers components

    Shortages
      Word 12: 1
        pc: no eligible license
          pc/e.swidtag: Word, version 12.0, publisher Acme, id old-word

    Licensed
      Office 14: 1
        pc: S (for Excel 14, Word 14)
          pc/a.swidtag: Excel, version 14.1, publisher Acme, id excel
          pc/b.swidtag: Word, version 14.2, publisher Acme, id word
          pc/c.swidtag: Security Fix, version 3, publisher Acme, id fix (patch)
      Office 16: 1
        pc: S (for Outlook 16)
          pc/d.swidtag: Outlook, version 16.0, publisher Acme, id outlook

    """
  expect count_company(terms, files) == CommandResult { exit_code: 1, stdout: expected }
}

test "suites that would take in the same programs are one installation" with scenarios {
  basic = suite_text("Basic", ["Word", "Excel"])
  products = "{basic}, {separate_products.replace("Office", "Pro")}"
  terms = terms_text(products, [
    bought("B", "Basic", 1, "16", covering),
    bought("P", "Pro", 1, "16", covering),
  ])
  expected = """
    License count for 2 computers on 2027-01-07
    2 needed, 2 licensed, 0 short, 0 unrecognized

    Needed
      Product             Needed  Licensed  Short
      Basic 16 or Pro 16       1         1      0
      Pro 16                   1         1      0

    Licenses
      License  Bought  Used  Spare  Terms
      B             1     1      0  Basic 16, covers components
      P             1     1      0  Pro 16, covers components

    Licensed
      Basic 16 or Pro 16: 1
        mac-1: B (for Excel 16, Word 16)
          mac-1/Excel.app/Contents/Info.plist: Excel, version 16.4
          mac-1/Word.app/Contents/Info.plist: Word, version 16.4
      Pro 16: 1
        mac-2: P (for Excel 16, Outlook 16, Word 16)
          mac-2/Excel.app/Contents/Info.plist: Excel, version 16.4
          mac-2/Outlook.app/Contents/Info.plist: Outlook, version 16.4
          mac-2/Word.app/Contents/Info.plist: Word, version 16.4

    """
  expect count_company(terms, macs_with(["Excel Word", "Excel Outlook Word"]))
    == CommandResult { stdout: expected }
}

test "an expired license offers its suite only on the computers that it names" with scenarios {
  named = each("mac-1", "mac-2")
  more = "'expires': '2027-01-06', 'computers': ['{named}'], {covering}"
  terms = terms_text(separate_products, [bought("S", "Office", 2, "16", more)])
  ran = count_company(terms, macs_with(["Excel Word", "Excel Word"]))
  expect ran.stdout.lines()[1].starts_with("3 needed, 0 licensed")
  expect ran.stdout.contains("{named}: no eligible license (for Excel 16, Word 16)")
}

test "a suite that's narrowed isn't gathered as well" with scenarios {
  terms = terms_text(home_and_business, [
    bought("B", "Business", 2, "16", covering),
    bought("H", "Home", each(0, 1), "16"),
  ])
  ran = count_company(terms, macs_with(["Sheet Mail"]))
  expect ran.stdout.lines()[1].starts_with("1 needed, 1 licensed")
  expect ran.stdout.contains("mac-1: B\n")
}

test "a gathered suite moves to where it leaves fewer short" with scenarios {
  terms = terms_text(separate_products, [
    bought("S", "Office", 1, "16", covering),
    bought("W", "Word", 1, "16"),
    bought("X", "Excel", 1, "16"),
  ])
  expected = """
    License count for 2 computers on 2027-01-07
    3 needed, 3 licensed, 0 short, 0 unrecognized

    Needed
      Product    Needed  Licensed  Short
      Excel 16        1         1      0
      Office 16       1         1      0
      Word 16         1         1      0

    Licenses
      License  Bought  Used  Spare  Terms
      S             1     1      0  Office 16, covers components
      W             1     1      0  Word 16
      X             1     1      0  Excel 16

    Licensed
      Excel 16: 1
        mac-1: X
          mac-1/Excel.app/Contents/Info.plist: Excel, version 16.4
      Office 16: 1
        mac-2: S (for Excel 16, Outlook 16, Word 16)
          mac-2/Excel.app/Contents/Info.plist: Excel, version 16.4
          mac-2/Outlook.app/Contents/Info.plist: Outlook, version 16.4
          mac-2/Word.app/Contents/Info.plist: Word, version 16.4
      Word 16: 1
        mac-1: W
          mac-1/Word.app/Contents/Info.plist: Word, version 16.4

    """
  expect count_company(terms, macs_with(["Excel Word", "Excel Outlook Word"]))
    == CommandResult { stdout: expected }
}

test "a gathered suite moves to where it frees the most licenses" with scenarios {
  terms = terms_text(separate_products, [
    bought("S", "Office", 1, "16", covering),
    bought("W", "Word", 1, "16"),
    bought("X", "Excel", 1, "16"),
    bought("Y", "Outlook", 1, "16"),
  ])
  expected = """
    License count for 2 computers on 2027-01-07
    3 needed, 3 licensed, 0 short, 0 unrecognized

    Needed
      Product    Needed  Licensed  Short
      Excel 16        1         1      0
      Office 16       1         1      0
      Word 16         1         1      0

    Licenses
      License  Bought  Used  Spare  Terms
      S             1     1      0  Office 16, covers components
      W             1     1      0  Word 16
      X             1     1      0  Excel 16
      Y             1     0      1  Outlook 16

    Licensed
      Excel 16: 1
        mac-1: X
          mac-1/Excel.app/Contents/Info.plist: Excel, version 16.4
      Office 16: 1
        mac-2: S (for Excel 16, Outlook 16, Word 16)
          mac-2/Excel.app/Contents/Info.plist: Excel, version 16.4
          mac-2/Outlook.app/Contents/Info.plist: Outlook, version 16.4
          mac-2/Word.app/Contents/Info.plist: Word, version 16.4
      Word 16: 1
        mac-1: W
          mac-1/Word.app/Contents/Info.plist: Word, version 16.4

    """
  expect count_company(terms, macs_with(["Excel Word", "Excel Outlook Word"]))
    == CommandResult { stdout: expected }
}
