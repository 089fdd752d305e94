// A profile is the ideal disc, less a small change.
import ./design { Amount, Design, floats_keep_order }
import ./track { Track }

// The two reductions that a gear grinder can make.
pub data Change {
  // Draws the profile for a ring that's this much smaller. That frees the tips and roots most.
  shrink: Amount,

  // Then takes this much off all round. A negative trim puts some back.
  trim: Amount,
}

// A profile that doesn't fold over itself, however it's cut within the profile tolerance.
pub type Profile {
  pub readonly change: Change,
  pub readonly track: Track,
  pub readonly depth: F64,  // This is how far the outline runs inside the track.
}

// Returns none if the profile would fold.
pub fn Profile.of(design: Design, change: Change) -> Profile? {
  claim if result is some(profile) { profile.change == change and profile.is_drawn_for(design) }
  claim if result is some(profile) { profile.never_folds(design) }

  track = try Track.shrunk(design, change.shrink)
  depth = F64(design.pin_radius + change.trim)
  error = F64(design.tolerances.profile)
  if track.folds_at(depth + error) or track.folds_at(depth - error) { return none }
  prove -2e8 <= depth <= 2e8, 0.0 <= error <= 2e4
  prove every part: F64 {
    if 0.0 <= part <= error {
      not track.reaches_a_center(depth + part) and not track.reaches_a_center(depth - part)
    }
  } by {
    safe_between(track, depth - error, depth + part, depth + error)
    safe_between(track, depth - error, depth - part, depth + error)
  }

  Profile { change, track, depth }
}

// The radius that's halfway between the roots and the tips.
pub inline fn Profile.middle_radius(self) -> F64 { @track.radius - @depth }

// Returns whether this change folds the profile, and so does any with a deeper trim.
pub fn is_too_deep(design: Design, change: Change) -> Bool {
  track = Track.shrunk(design, change.shrink) else return true
  deepest = F64(design.pin_radius + change.trim) + F64(design.tolerances.profile)
  deepest > 0.0 and track.folds_at(deepest)
}

// The track is the design's, less the shrink, and the outline runs a pin's radius and the trim
// inside it.
pub spec fn Profile.is_drawn_for(self, design: Design) -> Bool {
  @track.is_of(design, @change.shrink) and identical(@depth, F64(design.pin_radius + @change.trim))
}

// However the outline is cut within its tolerance, it's short of the center of the track's sharpest
// bulge, and of the hollow at its root.
pub spec fn Profile.never_folds(self, design: Design) -> Bool {
  every error: F64 {
    if 0.0 <= error <= F64(design.tolerances.profile) {
      not @track.reaches_a_center(@depth + error) and not @track.reaches_a_center(@depth - error)
    }
  }
}

pub proof fn deeper_folds_too(design: Design, change: Change, deeper: Change) {
  require is_too_deep(design, change), deeper.shrink == change.shrink, deeper.trim >= change.trim

  claim Profile.of(design, deeper) is none

  if Track.shrunk(design, change.shrink) is some(track) {
    (near, far) = (F64(design.pin_radius + change.trim), F64(design.pin_radius + deeper.trim))
    error = F64(design.tolerances.profile)
    floats_keep_order(design.pin_radius + change.trim, design.pin_radius + deeper.trim)
    prove 0.0 < near + error <= far + error
    further_reaches(track.bend_ahead(near + error), near + error, far + error)
  }
}

// A profile is refused only if it folds.
pub proof fn safe_profile_is_made(design: Design, profile: Profile) {
  require profile.is_drawn_for(design), profile.never_folds(design)

  claim Profile.of(design, profile.change) is not none

  error = F64(design.tolerances.profile)
  prove 0.0 <= error <= 2e4
  prove not profile.track.reaches_a_center(profile.depth + error)
  prove Track.shrunk(design, profile.change.shrink) is some(track)
    and identical(track, profile.track)
}

proof fn safe_between(track: Track, least: F64, depth: F64, most: F64) {
  require least <= depth <= most, least.is_finite(), most.is_finite()
  require not track.reaches_a_center(least), not track.reaches_a_center(most)

  claim not track.reaches_a_center(depth)

  prove if depth < 0.0 { not (least * track.bend_ahead(depth) >= 1.0) }
  prove if depth >= 0.0 { not (most * track.bend_ahead(depth) >= 1.0) }

  further_reaches(track.bend_ahead(depth), depth, if depth < 0.0 { least } else { most })
}

proof fn further_reaches(curvature: F64, near: F64, far: F64) {
  require far <= near <= 0.0 or 0.0 <= near <= far

  claim if near * curvature >= 1.0 { far * curvature >= 1.0 }
}
