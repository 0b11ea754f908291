// What the claims of the factory and of a trial mean by a toy that's right side up.
import ../body { Body }

// Ten degrees are between these, in radians. They don't come from the ledger, so as to check it.
pub const under_tolerance = 0.1745
pub const over_tolerance = 0.1746

pub spec fn marches_within(body: Body, radians: F64) -> Bool {
  not body.is_mirrored and -radians <= body.angle <= radians
}
