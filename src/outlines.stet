// All that a computer's installations are made from, whichever way its suites are counted.
import ./catalog { Catalog }
import ./evidence { Evidence }
import ./hosts { Hosts, find_hosts }
import ./links { Links }
import ./programs { Program, are_merged, find_programs, software_among }

// A computer's programs, with the hosts of each.
pub data Outline { programs: List<Program>, hosts: List<Hosts> }

// The files come without their patches and superseded tags, and with outdated tags marked.
pub fn Outline.new(files: [Evidence], catalog: Catalog) -> Outline {
  claim are_merged(result.programs, software_among(files, catalog))
  claim every program in result.programs {
    every file in program.files { files.has(file) }
  }

  links = Links(files.filter(file => file.role != :installer))
  programs = find_programs(software_among(files, catalog), links)
  Outline { programs, hosts: find_hosts(programs, links, catalog) }
}

// Leaves out the files and build numbers, so that computers with the same programs have equal
// outlines.
pub fn Outline.without_details(take self, catalog: Catalog) -> Outline {
  for edit program in @programs {
    program.files = []
    program.full_version.parts.truncate(catalog.version_depth)
  }

  self
}

// Keeps the programs at these positions, which have to include their own hosts and components.
pub fn Outline.only(self, members: [Size]) -> Outline {
  Outline {
    programs: members.map(at => @programs[at]),
    hosts: members.map(at => @hosts[at].map(host => {
      host.renumbered(other => members.find(other) else panic("related programs stay together"))
    })),
  }
}
