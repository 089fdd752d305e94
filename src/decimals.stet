// How many decimal places the outline is written to, and why that can be too few.

// The command line takes any of these.
pub type Decimals = Int where 2 <= it <= 9, "has to be from 2 to 9"

// An outline has nine places unless it's rounded to fewer. So past the command line, the places are
// a `FewerPlaces?`, and none always means that nothing is rounded.
pub type FewerPlaces = Int where 2 <= it <= 8

pub table Harm | clause: LogLine {
  misshapen    | "the outline would bind, fold or lose its lobes"
  skips_a_lobe | "the outline would slip past the pins"
  all_over     | "no outline is within the limits"
}

pub data TooFewPlaces { decimals: FewerPlaces, harm: Harm }

pub TooFewPlaces is Shown {
  fn text(self) -> LogLine {
    "at {@decimals} places {@harm.clause}; try a larger --decimals"
  }
}
