import file_details
import system { FakeDisk }
import ./file_texts { plist_text, tag_text }
import ./samples { sample_catalog }
import ./summaries { summary_of }

fn two_computers() -> FakeDisk {
  var disk = FakeDisk.new()
  tag = tag_text("name='Draw' version='3'")
  disk.files["in/a/tags/draw.swidtag"] = tag.bytes
  disk.files["in/a/Info.plist"] = plist_text([("Name", "Acme Draw"), ("Version", "3.1")]).bytes
  disk.files["in/b/draw.swidtag"] = tag.bytes
  disk
}

with Fs, Disk, FileInfo, FileControl = two_computers()

fn unread_lines() -> List<Text> {
  Inventory.read("in", sample_catalog()).unread.map(unread => "{unread.path}: {unread.reason}")
}

test "evidence is folded within a computer, and never between two" {
  computers = Inventory.read("in", sample_catalog()).computers
  expect computers.map(computer => computer.name) == ["a", "b"]
  expect computers.flat_map(computer => computer.found.installations.map(summary_of))
    == ["Draw 3: Info.plist tags/draw.swidtag", "Draw 3: draw.swidtag"]
}

test "files of other kinds are no trouble" {
  for name in ["notes.txt", "a/icon.png", "a/._Info.plist"] { Fs.files["in/{name}"] = [0] }
  Fs.files["in/a/settings.xml"] = "<settings/>".bytes
  inventory = Inventory.read("in", sample_catalog())
  expect inventory.unread.is_empty() and inventory.passed_over == 1
}

test "whatever can't be used is listed" {
  Fs.files["in/b/empty.plist"] = []
  Fs.files["in/stray.swidtag"] = []
  file_details.chmod("in/a/tags", 0)
  file_details.chmod("in/b/draw.swidtag", 0)
  expect unread_lines() == [
    "a/tags: access is denied",
    "b/draw.swidtag: access is denied",
    "b/empty.plist: no element found: line 1, column 0",
    "stray.swidtag: not in a computer's folder",
  ]
}

test "a link is listed unless it stays within its computer" {
  file_details.make_symlink("tags", "in/a/current")
  file_details.make_symlink("../b", "in/a/neighbor")
  file_details.make_symlink("b", "in/c")
  expect unread_lines() == [
    "a/neighbor: a link to nothing that can be read in this computer's folder",
    "c: a link can't stand for a computer",
  ]
}

test "a computer whose folder can't be listed doesn't stop the others" {
  Fs.denied = ["in/a/tags"]
  expect unread_lines() == ["a: access is denied"]
  expect Inventory.read("in", sample_catalog()).computers[1].found.installations.size == 1
}
