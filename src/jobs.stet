// Work that's billed as a whole but covers several findings, such as one carpet for three rooms.
import ./money { Amount }
import ./records { Name }

pub type PartSize = Int where 1 <= it <= 999_999

// How much of a job is for one finding, which the move-out inspection may not have.
pub data Part { finding: Name, size: PartSize }

pub type Job {
  pub readonly name: Name,
  pub readonly unit: Name,
  pub readonly parts: List<Part> = [],
  total_size: Int = 0,
  sizes: Map<Text, PartSize> = Map(),  // These make it quick to find a part of a large job.
}
  claim @total_size == @parts.sum(part => part.size)
  claim every key: Text {
    @sizes.has(key) == @parts.any(part => part.finding.key == key)
  }
  claim every part in @parts { @sizes.get(part.finding.key) == part.size }
  // No finding is in a job twice.
  claim every j in 0..@parts.size {
    every i in 0..j { @parts[i].finding.key != @parts[j].finding.key }
  }

pub fn Job.new(name: Name, unit: Name) -> Job { Job { name, unit } }

pub fn Job.has(self, finding: Name) -> Bool {
  claim result == @parts.any(part => part.finding.key == finding.key)

  @sizes.has(finding.key)
}

pub fn Job.has_part(self, finding: Name, size: PartSize) -> Bool {
  claim result == @parts.any(part => part.finding.key == finding.key and part.size == size)

  @sizes.get(finding.key) == size
}

pub fn Job.add(edit self, part: Part) {
  require not @has(part.finding)

  @sizes[part.finding.key] = part.size
  @total_size += part.size
  @parts.push(part)
}

// One finding's part of a job, beside the size of the whole.
pub data Share { finding: Name, size: PartSize, total_size: Int, unit: Name }
  where size <= total_size

// Every part counts toward the total, whatever becomes of its share.
pub fn Job.shares(self) -> List<Share> {
  claim result.size == @parts.size
  claim every at, share in result { is_share_for(share, self, @parts[at]) }

  @parts.map(part => Share {
    finding: part.finding,
    size: part.size,
    total_size: @total_size,
    unit: @unit,
  })
}

pub spec fn is_share_for(share: Share, job: Job, part: Part) -> Bool {
  share.finding == part.finding
    and share.size == part.size
    and share.total_size == job.parts.sum(each => each.size)
    and share.unit == job.unit
}

// What a share of a line costs, or all of the line if it isn't split. A part of a cent is the
// owner's.
pub fn cost_of(share: Share?, amount: Amount) -> Amount {
  claim result <= amount
  claim if share is some(part) {
    result.units * part.total_size
      <= amount.units * part.size
      < (result.units + 1) * part.total_size
  } else {
    result == amount
  }

  part = share else return amount
  amount.mul_div(part.size, part.total_size, :down) else never
}
