// A place where a survey measured the ash.
import ./plane { Point }

// This is in whichever unit the survey uses.
pub type Thickness = F64 where 0.0 <= it <= 1e6

// `line` is where its row begins in the survey's file. Only a row that spans lines has a
// `last_line`.
pub data Site { line: Int, last_line: Int? = none, at: Point, thickness: Thickness }

// Returns the thickness that every site measured, or none if they differ.
pub fn common_thickness(sites: [Site]) -> Thickness? {
  claim (result is not none) == (sites.size > 0 and are_even(sites))
  claim if result is some(thickness) {
    every site in sites { site.thickness == thickness }
  }

  first = try sites.first()
  if sites.all(site => site.thickness == first.thickness) { first.thickness } else { none }
}

// No two sites differ in thickness.
pub spec fn are_even(sites: [Site]) -> Bool {
  every site in sites {
    every other in sites { site.thickness == other.thickness }
  }
}

// No two sites have the same position.
pub spec fn are_apart(sites: [Site]) -> Bool {
  opaque
  every i in 0..sites.size {
    every j in 0..i { sites[i].at != sites[j].at }
  }
}
