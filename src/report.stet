// Counts the licenses that an inventory needs, and writes the report.
import printf
import time
import unicode
import ./allocation { Need, allocate, is_eligible }
import ./evidence { Evidence }
import ./inventory { Inventory }
import ./license { License }
import ./matching { count_uses, covered, uses_of }
import ./pattern { Name }
import ./programs { Standing }
import ./suites { Installation }
import ./version { Release }

pub data Report { text: Text, shortage: Int }

// An installation, with the position of the license that it was given.
type Entry { computer: Text, installation: Installation, license: Size? = none }

// Returns what each paid installation needs, computer by computer.
pub fn needs_of(found: Inventory) -> List<Need> {
  claim result.size == installation_count(found, :paid)

  entries(found, :paid).map(entry => entry.need())
}

pub fn Report.new(found: Inventory, licenses: [License], day: time.Date) -> Report {
  claim if allocate(needs_of(found), licenses, day) returns assignment {
    result.shortage == assignment.size - covered(assignment)
      and result.text.contains(totals(assignment))
      and result.text.contains(licenses_section(licenses, assignment, day))
  }

  assignment = allocate(needs_of(found), licenses, day)
  var paid = entries(found, :paid)
  for at, given in assignment { paid[at].license = given }
  unrecognized = entries(found, :unrecognized)
  unread = found.unread.map(missed => "{missed.path}: {missed.reason}")
  unsettled: List<Text> = found.computers.filter_map(computer => {
    if computer.found.is_settled { none } else { computer.name }
  })

  text = in_order([
    "License count for {found.computers.size.with_noun("computer", "computers")} on {day}\n",
    totals(assignment),
    ", {unrecognized.size} unrecognized\n",
    section("Not read, so the counts may be wrong", unread),
    section("Suites not settled, so the counts may be too high", unsettled),
    section("Needed", needs_table(paid)),
    licenses_section(licenses, assignment, day),
    section(
      "Shortages",
      listing(
        paid.filter(entry => entry.license is none),
        entry => ": {why_short(entry.need(), licenses, day)}",
      ),
    ),
    section("Unrecognized", listing(unrecognized, _ => "")),
    section(
      "Licensed",
      listing(
        paid.filter(entry => entry.license is not none),
        entry => ": {licenses[entry.license else panic("it's licensed")].id}",
      ),
    ),
    section("Free", listing(entries(found, :free), _ => "")),
    section("Not installations", uncounted_lines(found)),
    if found.passed_over > 0 {
      "\nFiles that describe no software: {found.passed_over}\n"
    } else {
      ""
    },
  ])
  Report { text, shortage: shortage_of(assignment) }
}

fn in_order(pieces: [Text]) -> Text {
  claim every piece in pieces { result.contains(piece) }

  var text = ""
  for piece in pieces { text.add(piece) }

  text
}

fn shortage_of(assignment: [Size?]) -> Int {
  claim result == assignment.size - covered(assignment)

  assignment.count(given => given is none)
}

fn totals(assignment: [Size?]) -> Text {
  claim result
    == "{assignment.size} needed, {covered(assignment)} licensed, {assignment.size - covered(assignment)} short"

  short = shortage_of(assignment)
  "{assignment.size} needed, {assignment.size - short} licensed, {short} short"
}

fn section(title: Str, lines: [Text]) -> Text {
  if lines.is_empty() { return "" }
  var text = "\n{title}\n"

  // Names come from other people's files, and mustn't be able to forge a line.
  for line in lines { text.add("  {printf.replace_control_chars(line)}\n") }
  text
}

spec fn installation_count(found: Inventory, standing: Standing) -> Int {
  found.computers.sum(
    computer => computer.found.installations.count(
      installation => installation.standing == standing
    )
  )
}

fn entries(found: Inventory, standing: Standing) -> List<Entry> {
  claim result.size == installation_count(found, standing)

  found.computers.flat_map(computer => {
    computer.found.installations
      .filter(installation => installation.standing == standing)
      .map(installation => Entry { computer: computer.name, installation })
  })
}

fn Entry.need(self) -> Need {
  Need {
    computer: Name(@computer),
    releases: @installation.releases,
    is_gathered: @installation.gathered.size > 0,
  }
}

// Returns a title and the entries for each release, in order of name and then version.
fn by_release(listed: [Entry]) -> List<(Text, List<Entry>)> {
  groups = listed.group_by(entry => entry.installation.sort_key())
  groups.entry_list().sorted_by(group => group.key[..]).map(group => {
    releases = group.value[0].installation.releases.sorted_by(Release.sort_key)
    (releases.map(release_title).join(" or "), group.value)
  })
}

fn release_title(release: Release) -> Text {
  if release.version.is_any() { return "{release.product} (version unknown)" }
  "{release.product} {release.version}"
}

fn table_lines(heading: [Text], rows: [List<Text>], alignments: [unicode.Align]) -> List<Text> {
  if rows.is_empty() { return [] }
  var all_rows: List<List<Text>> = [heading]
  all_rows.extend(rows)
  formatted = unicode.format_table(all_rows, alignments)
  formatted.lines().map(line => copy line.trim_end())
}

fn needs_table(paid: [Entry]) -> List<Text> {
  var rows = List<List<Text>>()
  for (title, group) in by_release(paid) {
    short = group.count(entry => entry.license is none)
    rows.push([title, "{group.size}", "{group.size - short}", "{short}"])
  }

  table_lines(["Product", "Needed", "Licensed", "Short"], rows, [:left, :right, :right, :right])
}

fn licenses_section(licenses: [License], assignment: [Size?], day: time.Date) -> Text {
  heading: List<Text> = ["License", "Bought", "Used", "Spare", "Terms"]
  rows = license_rows(licenses, assignment, day)
  section("Licenses", table_lines(heading, rows, [:left, :right, :right, :right]))
}

// Whether a row has a license's id, and how many of it are bought, used and spare.
spec fn is_row_for(row: [Text], purchase: License, used: Int, day: time.Date) -> Bool {
  spare = if purchase.expires is some(last) and last < day { 0 } else { purchase.quantity - used }
  row.size == 5
    and row[0] == purchase.id
    and row[1] == "{purchase.quantity}"
    and row[2] == "{used}"
    and row[3] == "{spare}"
}

fn license_rows(licenses: [License], assignment: [Size?], day: time.Date) -> List<List<Text>> {
  claim result.size == licenses.size
  claim every at, row in result { is_row_for(row, licenses[at], uses_of(assignment, at), day) }

  used = count_uses(assignment, licenses.size)
  var rows = List<List<Text>>()
  for at, purchase in licenses {
    spare = if purchase.has_expired(day) { 0 } else { purchase.quantity - used[at] }
    rows.push([
      purchase.id,
      "{purchase.quantity}",
      "{used[at]}",
      "{spare}",
      terms_of(purchase, day),
    ])
  }

  rows
}

fn terms_of(purchase: License, day: time.Date) -> Text {
  var text = purchase.product
  text.add(if purchase.version.is_any() { ", any version" } else { " {purchase.version}" })
  if purchase.downgrade_to is some(oldest) {
    text.add(if oldest.is_any() { " or older" } else { " back to {oldest}" })
  }

  if purchase.covers_components { text.add(", covers components") }
  for other in purchase.also_covers { text.add(", also {other}") }
  if purchase.computers is not none { text.add(", named computers only") }
  if purchase.expires is some(last) {
    text.add(if purchase.has_expired(day) { ", expired {last}" } else { ", through {last}" })
  }

  text
}

// A purchaser may enter thousands of keys as a license each, which no line has room for.
const named_licenses = 3

fn why_short(need: Need, licenses: [License], day: time.Date) -> Text {
  eligible = licenses.filter(purchase => is_eligible(purchase, need, day))
  if eligible.is_empty() { return "no eligible license" }
  named = eligible.first_items(named_licenses).map(purchase => purchase.id).join(", ")
  unnamed = eligible.size - named_licenses
  if unnamed > 0 { "nothing left of {named} or {unnamed} more" } else { "nothing left of {named}" }
}

// Lists each release with its count, its computers, and their files.
fn listing(listed: [Entry], remark: fn(Entry) -> Text) -> List<Text> {
  var lines = List<Text>()
  for (title, group) in by_release(listed) {
    lines.push("{title}: {group.size}")
    for entry in group {
      lines.push("  {entry.computer}{remark(entry)}{gathered_note(entry.installation)}")
      for file in entry.installation.files { lines.push("    {citation(entry.computer, file)}") }
    }
  }

  lines
}

// An auditor has to see that a gathered suite wasn't itself found.
fn gathered_note(installation: Installation) -> Text {
  if installation.gathered.is_empty() { return "" }
  " (for {installation.gathered.map(release_title).join(", ")})"
}

fn uncounted_lines(found: Inventory) -> List<Text> {
  found.computers.flat_map(
    computer => computer.found.uncounted.map(file => citation(computer.name, file))
  )
}

// This shows all that the file says and that a rule in the catalog can match.
fn citation(computer: Str, file: Evidence) -> Text {
  var text = "{computer}/{file.file}: {file.name}"
  details = [
    ("version", file.version),
    ("edition", file.edition),
    ("publisher", file.publisher),
    ("id", file.id),
  ]
  for (label, value) in details {
    if value.size > 0 { text.add(", {label} {value}") }
  }

  if file.role != :software { text.add(" ({file.role.name})") }
  text
}
