// A profile is the ideal disc, less a small change.
import ./design { Design, Millimeters }
import ./track { Track }

// The two reductions that a gear grinder can make.
pub data Change {
  // Draws the profile for a ring that's this much smaller. That frees the tips and roots most.
  shrink: Millimeters,

  // Then takes this much off all round. A negative trim puts some back.
  trim: Millimeters,
}

// A profile that doesn't fold over itself, however it's cut within the profile tolerance.
pub type Profile {
  pub readonly change: Change,
  pub readonly track: Track,
  pub readonly depth: F64,  // This is how far the outline runs inside the track.
}

// Returns none if the profile would fold.
pub fn Profile.of(design: Design, change: Change) -> Profile? {
  claim if result is some(profile) { profile.change == change and profile.never_folds(design) }

  track = try Track.shrunk(design, change.shrink)
  depth = F64(design.pin_radius + change.trim)
  error = F64(design.tolerances.profile)
  if track.folds_at(depth + error) or track.folds_at(depth - error) { return none }
  Profile { change, track, depth }
}

// Returns whether this change folds the profile, and so does any with a deeper trim.
pub fn is_too_deep(design: Design, change: Change) -> Bool {
  track = Track.shrunk(design, change.shrink) else return true
  deepest = F64(design.pin_radius + change.trim) + F64(design.tolerances.profile)
  deepest > 0.0 and track.folds_at(deepest)
}

// The profile doesn't fold when it's cut to either end of its tolerance.
pub spec fn Profile.never_folds(self, design: Design) -> Bool {
  error = F64(design.tolerances.profile)
  not @track.folds_at(@depth + error) and not @track.folds_at(@depth - error)
}
