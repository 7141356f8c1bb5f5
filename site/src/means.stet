// The ways in which two homes can talk.
import ./architecture { Address }

// A walkway has a door at every this many windows.
pub const walkway_stride = 4

// `duration` is the least time that a conversation takes, in milliseconds.
pub table Means | duration: u16 | phrase: Str {
  balcony       | 1300          | "over the balcony"
  pipe          | 1500          | "by a banging on the pipes"
  walkway       | 2200          | "from someone on the walkway"
  tin_can       | 3500          | "down a tin-can telephone"
}

// No string or pipe reaches farther than this.
pub fn are_in_reach(one: Address, other: Address) -> Bool {
  (Int(one.column) - other.column).abs() < 34 and (Int(one.row) - other.row).abs() < 60
}

// How two homes talk, given that they do.
pub fn Means.between(one: Address, other: Address) -> Means {
  apart = (Int(one.column) - other.column).abs()
  if apart == 0 { return :pipe }
  if one.row != other.row or apart > walkway_stride { return :tin_can }
  if apart == 1 { :balcony } else { :walkway }
}
