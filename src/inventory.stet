// Reads a folder that holds a folder of evidence for each computer.
import io
import system
import ./catalog { Catalog }
import ./evidence { Evidence, Format }
import ./folding { fold }
import ./parsers { Malformed }
import ./settling { Folded }

// The files are kept only if they may have to be counted in another way.
pub data Computer { name: Text, found: Folded, kept_files: List<Evidence>? = none }

pub fn Computer.new(
  name: Str,
  take files: List<Evidence>,
  products: Catalog,
  may_gather: Bool = false,
) -> Computer {
  found = fold(files, products)
  if found.may_change(may_gather) {
    Computer { name, found, kept_files: files }
  } else {
    Computer { name, found }
  }
}

// Something that may hold evidence, but couldn't be used. Its path starts at the inventory.
pub data Unread { path: Text, reason: Text }

pub data Inventory {
  computers: List<Computer> = [],
  unread: List<Unread> = [],
  passed_over: Int = 0,  // These files were read, and describe no software.
}

// This fails only if the folder itself can't be listed.
pub fn Inventory.read(root: Path, products: Catalog, may_gather: Bool = false) -> Inventory {
  var inventory = Inventory {}
  for entry in io.list(root) {
    if entry.stat.kind == :folder {
      files = inventory.collect("{root}/{entry.name}", entry.name)
      inventory.computers.push(Computer(entry.name, files, products, may_gather))
    } else if entry.stat.kind == :link {
      inventory.miss(entry.name, "a link can't stand for a computer")
    } else if Format.of_file(entry.name) is not none {
      inventory.miss(entry.name, "not in a computer's folder")
    }
  }

  inventory
}

fn Inventory.miss(edit self, path: Str, reason: Str) { @unread.push(Unread { path, reason }) }

fn Inventory.collect(edit self, folder: Path, computer: Str) -> List<Evidence> {
  entries = io.walk(
    folder,
    _ => true,
    on_failure: (below, e) => @miss("{computer}/{below}", reason_of(e)),
  ) catch e {
    @miss(computer, reason_of(e))
    return []
  }

  var files = List<Evidence>()
  for entry in entries {
    if entry.stat.kind == :folder { continue }
    found = @examine(entry) catch e {
      @miss("{computer}/{entry.name}", match e {
        io.Error(failure) => reason_of(failure)
        Malformed(malformed) => malformed.reason
      })

      continue
    }

    if found is some(file) { files.push(file) }
  }

  files
}

fn Inventory.examine(edit self, entry: io.WalkEntry) -> Evidence? {
  // Whatever a link leads to within the computer's folder is reached by its own name too.
  kind = if entry.stat.kind == :link { kind_behind_link(entry.path) } else { entry.stat.kind }
  if kind == :folder { return none }
  format = try Format.of_file(entry.name)
  if kind != :file { fail Malformed { reason: "not a regular file" } }
  found = evidence.read(entry.name, format, io.read(entry.path))
  if found is none { @passed_over += 1 }
  found
}

fn kind_behind_link(path: Path) -> system.FileKind {
  target = io.stat(path) catch io.Error { reason: :denied, .. } { none }
  target?.kind
    else fail Malformed { reason: "a link to nothing that can be read in this computer's folder" }
}

fn reason_of(failure: io.Error) -> Text { "{failure.reason}" }
