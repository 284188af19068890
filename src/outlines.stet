// All that a computer's installations are made from, whichever way its suites are counted.
import ./hosts { Hosts }
import ./programs { Program }

// A computer's programs, with the hosts of each.
pub data Outline { programs: List<Program>, hosts: List<Hosts> }

// Keeps the programs at these positions, which have to include their own hosts and components.
pub fn Outline.only(self, members: [Size]) -> Outline {
  Outline {
    programs: members.map(at => @programs[at]),
    hosts: members.map(at => @hosts[at].map(host => {
      host.renumbered(other => members.find(other) else panic("related programs stay together"))
    })),
  }
}
