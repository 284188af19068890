// Components show their suites, and the licenses choose among the ways to count those.
import random
import server/scenarios { CommandResult }
import ../main { count_company }
import ./company {
  File, bought, by_acme, home_and_business, lines_under, suite_text, tag_at, terms_text,
}

test "a component counts as its suite only at the versions that the suite lists" with scenarios {
  products = `
    {'name': 'Studio', 'components': [{'product': 'Paint', 'version': '13', 'suite_version': '6'}]},
    {'name': 'Paint'}
    `
  terms = terms_text(products, [bought("S", "Studio", 2, "6"), bought("P", "Paint", 1, "14")])
  files = [
    tag_at("pc-1/paint", "Paint", "13.1", "paint-13"),
    tag_at("pc-2/paint", "Paint", "14.0", "paint-14"),
  ]
  expected = """
    License count for 2 computers on 2027-01-07
    2 needed, 2 licensed, 0 short, 0 unrecognized

    Needed
      Product   Needed  Licensed  Short
      Paint 14       1         1      0
      Studio 6       1         1      0

    Licenses
      License  Bought  Used  Spare  Terms
      S             2     1      1  Studio 6
      P             1     1      0  Paint 14

    Licensed
      Paint 14: 1
        pc-2: P
          pc-2/paint.swidtag: Paint, version 14.0, id paint-14
      Studio 6: 1
        pc-1: S
          pc-1/paint.swidtag: Paint, version 13.1, id paint-13

    """
  expect count_company(terms, files) == CommandResult { stdout: expected }
}

// Each license is for one unit of release 1, and its id is its product's first letter.
fn one_of_each(products: [Str]) -> List<Text> {
  products.map(name => bought(name.first_bytes(1), name, 1, "1"))
}

// Puts Sheet on some computers, and Mail on some.
fn office_files(with_sheet: [Str], with_mail: [Str]) -> List<File> {
  with_sheet.map(computer => tag_at("{computer}/a", "Sheet", "1", "sheet", by_acme))
    + with_mail.map(computer => tag_at("{computer}/b", "Mail", "1", "mail", by_acme))
}

test "a suite that was bought takes in its separately sold component" with scenarios {
  terms = terms_text(home_and_business, one_of_each(["Business"]))
  files = office_files(["pc"], ["pc"])
  expected = """
    License count for 1 computer on 2027-01-07
    1 needed, 1 licensed, 0 short, 0 unrecognized

    Needed
      Product     Needed  Licensed  Short
      Business 1       1         1      0

    Licenses
      License  Bought  Used  Spare  Terms
      B             1     1      0  Business 1

    Licensed
      Business 1: 1
        pc: B
          pc/a.swidtag: Sheet, version 1, publisher Acme, id sheet
          pc/b.swidtag: Mail, version 1, publisher Acme, id mail

    """
  expect count_company(terms, files) == CommandResult { stdout: expected }
}

test "a suite's license goes to the computer that can use all of it" with scenarios {
  terms = terms_text(home_and_business, one_of_each(["Business", "Home", "Mail"]))
  files = office_files(["pc-1", "pc-2"], ["pc-2", "pc-3"])
  expected = """
    License count for 3 computers on 2027-01-07
    3 needed, 3 licensed, 0 short, 0 unrecognized

    Needed
      Product               Needed  Licensed  Short
      Business 1                 1         1      0
      Business 1 or Home 1       1         1      0
      Mail 1                     1         1      0

    Licenses
      License  Bought  Used  Spare  Terms
      B             1     1      0  Business 1
      H             1     1      0  Home 1
      M             1     1      0  Mail 1

    Licensed
      Business 1: 1
        pc-2: B
          pc-2/a.swidtag: Sheet, version 1, publisher Acme, id sheet
          pc-2/b.swidtag: Mail, version 1, publisher Acme, id mail
      Business 1 or Home 1: 1
        pc-1: H
          pc-1/a.swidtag: Sheet, version 1, publisher Acme, id sheet
      Mail 1: 1
        pc-3: M
          pc-3/b.swidtag: Mail, version 1, publisher Acme, id mail

    """
  expect count_company(terms, files) == CommandResult { stdout: expected }
}

test "a computer keeps its usual way if another leaves as many short" with scenarios {
  terms = terms_text(home_and_business, one_of_each(["Home"]))
  files = office_files(["pc"], ["pc"])
  expected = """
    License count for 1 computer on 2027-01-07
    2 needed, 1 licensed, 1 short, 0 unrecognized

    Needed
      Product               Needed  Licensed  Short
      Business 1 or Home 1       1         1      0
      Mail 1                     1         0      1

    Licenses
      License  Bought  Used  Spare  Terms
      H             1     1      0  Home 1

    Shortages
      Mail 1: 1
        pc: no eligible license
          pc/b.swidtag: Mail, version 1, publisher Acme, id mail

    Licensed
      Business 1 or Home 1: 1
        pc: H
          pc/a.swidtag: Sheet, version 1, publisher Acme, id sheet

    """
  expect count_company(terms, files) == CommandResult { exit_code: 1, stdout: expected }
}

test "one suite that's short is better than two programs" with scenarios {
  terms = terms_text(home_and_business, one_of_each(["Business"]))
  files = office_files(["pc-1", "pc-2"], ["pc-1", "pc-2"])
  expected = """
    License count for 2 computers on 2027-01-07
    2 needed, 1 licensed, 1 short, 0 unrecognized

    Needed
      Product     Needed  Licensed  Short
      Business 1       2         1      1

    Licenses
      License  Bought  Used  Spare  Terms
      B             1     1      0  Business 1

    Shortages
      Business 1: 1
        pc-2: nothing left of B
          pc-2/a.swidtag: Sheet, version 1, publisher Acme, id sheet
          pc-2/b.swidtag: Mail, version 1, publisher Acme, id mail

    Licensed
      Business 1: 1
        pc-1: B
          pc-1/a.swidtag: Sheet, version 1, publisher Acme, id sheet
          pc-1/b.swidtag: Mail, version 1, publisher Acme, id mail

    """
  expect count_company(terms, files) == CommandResult { exit_code: 1, stdout: expected }
}

test "the licenses choose between equally few suites" with scenarios {
  products = `
    {'name': 'Print', 'components': [{'product': 'Page'}, {'product': 'Paint'}]},
    {'name': 'Online', 'components': [{'product': 'Site'}, {'product': 'Video'}]},
    {'name': 'Press', 'components': [{'product': 'Page'}, {'product': 'Site'}]},
    {'name': 'Motion', 'components': [{'product': 'Paint'}, {'product': 'Video'}]},
    {'name': 'Page'}, {'name': 'Paint'}, {'name': 'Site'}, {'name': 'Video'}
    `
  names: List<Text> = ["Page", "Paint", "Site", "Video"]
  files = names.map(name => {
    id = name.lower_ascii()
    tag_at("pc/{id}", name, "1", id, by_acme)
  })

  expected = """
    License count for 1 computer on 2027-01-07
    2 needed, 2 licensed, 0 short, 0 unrecognized

    Needed
      Product   Needed  Licensed  Short
      Motion 1       1         1      0
      Press 1        1         1      0

    Licenses
      License  Bought  Used  Spare  Terms
      P             1     1      0  Press 1
      M             1     1      0  Motion 1

    Licensed
      Motion 1: 1
        pc: M
          pc/paint.swidtag: Paint, version 1, publisher Acme, id paint
          pc/video.swidtag: Video, version 1, publisher Acme, id video
      Press 1: 1
        pc: P
          pc/page.swidtag: Page, version 1, publisher Acme, id page
          pc/site.swidtag: Site, version 1, publisher Acme, id site

    """
  expect count_company(terms_text(products, one_of_each(["Press", "Motion"])), files)
    == CommandResult { stdout: expected }
}

// Each two of the four programs are a suite.
test "nothing is short for whoever bought any two suites that have it all" with scenarios {
  names: List<Text> = ["A", "B", "C", "D"]
  apart = each("", "A", "D")
  var products = names.map(name => "\{'name': '{name}', 'sold_separately': {name == apart}}")
  for at, first in names {
    for second in names[at + 1..] {
      products.push(suite_text("{first}{second}", [first, second]))
    }
  }

  licenses = one_of_each(each(["AB", "CD"], ["AC", "BD"], ["AD", "BC"]))
  terms = terms_text(products.join(", "), licenses)
  ran = count_company(terms, names.map(name => tag_at("pc/{name}", name, "1", name, by_acme)))
  expect ran.exit_code == 0 and ran.stdout.contains("2 needed, 2 licensed")
}

// Returns terms and files in which the `computers` each have all the components of `size` suites of
// three. Many other suites of three overlap those, so `size` is the fewest, but it's hard to find.
fn tangle(size: Size, computers: [Str]) -> (Text, List<File>) {
  var rng = random.new(1), suites = List<List<Int>>()
  for at in 0..size {
    suites.push([3 * at, 3 * at + 1, 3 * at + 2])
    for _ in 0..4 { suites.push(List.filled_by(3, _ => rng.below(3 * size))) }
  }

  rng.shuffle(edit suites)
  var products = List.filled_by(3 * size, at => "\{'name': 'C{at}'}")
  for at, suite in suites {
    products.push(suite_text("S{at}", suite.map(part => "C{part}")))
  }

  var files: List<File> = [tag_at("plain/a", "Zap", "1", "zap", by_acme)]
  for computer in computers {
    for at in 0..3 * size {
      files.push(tag_at("{computer}/{at}", "C{at}", "1", "c{at}", by_acme))
    }
  }

  (terms_text(products.join(", ")), files)
}

const not_settled = "Suites not settled, so the counts may be too high"

test "computers whose search for suites stops early are listed, just before Needed" with scenarios {
  set_time_limit(120s)
  (terms, files) = tangle(30, ["pc-2", "pc-1"])
  ran = count_company(terms, files)
  expect ran.exit_code == 1
  expect ran.stdout.contains(" unrecognized\n\n{not_settled}\n  pc-1\n  pc-2\n\nNeeded\n")
}

test "a tangle of any size is counted as the fewest suites, or is listed" with scenarios {
  set_time_limit(120s)
  size = each(1, 4, 8, 12, 16, 20, 25)
  (terms, files) = tangle(size, ["pc"])
  ran = count_company(terms, files)
  listed = lines_under(not_settled, ran.stdout)
  expect ran.stdout.lines()[1].starts_with("{size} needed") or listed == ["pc"]
  if size <= 8 { expect listed.is_empty() }
}
