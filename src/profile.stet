// A profile is the ideal disc, less a small change.
import ./design { Design, Millimeters }
import ./track { Track }

// The two reductions that a gear grinder can make.
pub data Change {
  // Draws the profile for a ring that's this much smaller. That frees the tips and roots most.
  shrink: Millimeters,

  // Then takes this much off all round. A negative trim puts some back.
  trim: Millimeters,
}

// A profile that doesn't fold over itself, however it's cut within the profile tolerance.
pub type Profile { pub readonly change: Change, pub readonly track: Track, pub readonly depth: F64 }

// Returns none if the profile would fold.
pub fn Profile.of(design: Design, change: Change) -> Profile? {
  track = try Track.shrunk(design, change.shrink)
  depth = design.pin_radius + change.trim
  error = design.tolerances.profile
  if track.folds_at(F64(depth + error)) or track.folds_at(F64(depth - error)) { return none }
  Profile { change, track, depth: F64(depth) }
}
