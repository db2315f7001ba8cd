// Work that's billed as a whole but covers several findings, such as one carpet for three rooms.
import ./records { Name }

pub type PartSize = Int where 1 <= it <= 999_999

// How much of a job is for one finding, which the move-out inspection may not have.
pub data Part { finding: Name, size: PartSize }

pub type Job {
  pub readonly name: Name,
  pub readonly unit: Name,
  pub readonly parts: List<Part> = [],
  keys: Set<Text> = Set(),  // These make it quick to look for a finding in a large job.
}
  claim every key: Text {
    @keys.has(key) == @parts.any(part => part.finding.key == key)
  }
  // No finding is in a job twice.
  claim every j in 0..@parts.size {
    every i in 0..j { @parts[i].finding.key != @parts[j].finding.key }
  }

pub fn Job.new(name: Name, unit: Name) -> Job { Job { name, unit } }

pub fn Job.has(self, finding: Name) -> Bool {
  claim result == @parts.any(part => part.finding.key == finding.key)

  @keys.has(finding.key)
}

pub fn Job.add(edit self, part: Part) {
  require not @has(part.finding)

  @keys.add(part.finding.key)
  @parts.push(part)
}
