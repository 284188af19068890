// These go from the text of the tags to the installations.
import ./evidence
import ./file_texts { software_id, tag_text, tag_text_of_2009 }
import ./summaries { summary }

fn summary_of_tags(tags: [Text]) -> List<Text> {
  files = List.filled_by(tags.size, at => {
    evidence.read("{at}", :swidtag, tags[at]) else panic("that's a tag")
  })

  summary(files)
}

fn link(element: Str, unique_id: Str, regid: Str) -> Text {
  "<{element}>{software_id(unique_id, regid)}</{element}>"
}

fn agree(one: Str, other: Str) -> Bool {
  one == "" or other == "" or one.lower_ascii() == other.lower_ascii()
}

// Returns the tags of a part and a whole, with the link in one of them.
fn linked_pair(is_upward: Bool, own: Str, in_link: Str, in_target: Str) -> (Text, Text) {
  element = if is_upward { "component_of" } else { "complex_of" }
  linking = software_id("a", own) + link(element, "b", in_link)
  target = software_id("b", in_target)
  if is_upward { (linking, target) } else { (target, linking) }
}

test "a link of 2009, in either direction, leads to a tag just if their regids don't differ" {
  (in_link, in_target) = (each("", "acme", "ACME", "zenith"), each("", "Acme", "zenith"))
  (part, whole) = linked_pair(each(true, false), each("", "acme", "zenith"), in_link, in_target)
  found = summary_of_tags([tag_text_of_2009("Draw", 1, part), tag_text_of_2009("Pro", 1, whole)])
  expect found.size == 2 - Int(agree(in_link, in_target))
}

// Each of Zenith's links may be made from either end, and the tag in the middle may be missing.
test "another publisher's tags with the same ids change nothing about a chain of links" {
  var ids = ["part", "middle", "whole"].map(id => software_id(id, "zenith"))
  for at, (part, whole) in [("part", "middle"), ("middle", "whole")] {
    if each(true, false) {
      ids[at].add(link("component_of", whole, "zenith"))
    } else {
      ids[at + 1].add(link("complex_of", part, "zenith"))
    }
  }

  var zenith = List<Text>()
  for at, name in ["Draw", "Zap", "Pro"] {
    if at == 0 or each(true, false) { zenith.push(tag_text_of_2009(name, 1, ids[at])) }
  }

  shared = each("part", "middle", "whole")
  to_basic = link("component_of", "basic", "acme")
  acme: List<Text> = [
    tag_text_of_2009(each("Plot", "Helper"), 2, software_id(shared, "acme") + to_basic),
    tag_text_of_2009("Basic", 2, software_id("basic", "acme") + link("complex_of", shared, "acme")),
  ]
  expect summary_of_tags(zenith + acme)
    == summary_of_tags(zenith) + ["Basic 2: {zenith.size + 1} {zenith.size}"]
}

test "a tag of 2015 has no tag_creator_regid, so its id decides" {
  entity = "<Entity name='Acme' regid='acme.example' role='tagCreator'/>"
  draw =
    tag_text_of_2009("Draw", 1, software_id("a", "zenith") + link("component_of", "b", "zenith"))
  expect summary_of_tags([draw, tag_text("name='Pro' version='1' tagId='b'", entity)])
    == ["Pro 1: 1 0"]
  pro = tag_text("name='Pro' version='1'", entity + "<Link rel='component' href='swid:a'/>")
  expect summary_of_tags([draw, pro]) == ["Pro 1: 1 0"]
}

test "a file with no version doesn't join a release by another publisher's id" {
  tags = [
    tag_text_of_2009("Draw", 2, software_id("older", "acme")),
    tag_text_of_2009("Draw", 3, software_id("newer", "acme") + link("component_of", "x", "acme")),
    tag_text_of_2009("Draw", 0, link("component_of", each("newer", "x"), "zenith"))
      .replace("0.0", ""),
  ]
  expect summary_of_tags(tags) == ["Draw 2: 0 2", "Draw 3: 1"]
}

test "a tag of 2009 can be superseded, and its patch still finds it" {
  tags = [
    tag_text_of_2009("Draw", 3, software_id("a", each("", "acme"))),
    tag_text("name='Fix'", "<Link rel='patches' href='swid:a'/>"),
    tag_text("name='Draw' version='4'", "<Link rel='supersedes' href='swid:a'/>"),
  ]
  expect summary_of_tags(tags) == ["Draw 4: 2 0 1"]
}
