// The size of the holding lanes, and the pace of the line.

pub type Count = Int where 1 <= it <= 1000
pub type Takt = Duration where it > 0s, "has to be more than 0s"
pub type Travel = Duration where it >= 0s, "can't be negative"

pub data Plant {
  lanes: Count,
  depth: Count,
  // The time from one car to the next on the line.
  takt: Takt,
  // The least time that a body needs to get from the paint checkpoint to the line.
  travel: Travel,
}
