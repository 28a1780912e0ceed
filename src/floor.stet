// Whether the water is down at the pit's floor, where a pump has nothing to lift.
//
// The two tests differ only at exactly 30 mm. The owner's rules for a dry run and for LEVEL NOT
// MOVING take that as the floor. The checks on a start and on the climb were written before those
// rules, and don't. Nothing in the water calls for the difference, but removing it would change
// some answers.

// The millimeters that a sensor may show above a dry floor.
const margin = 30

pub fn is_at_floor(level: Int) -> Bool { level <= margin }

pub fn is_strictly_at_floor(level: Int) -> Bool { level < margin }
