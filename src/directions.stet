// Says which keys come first. The rounds always ascend, and a descending order is turned round
// afterward, so that both directions sample and fetch the same keys.

pub type Direction = ascending | descending

// Whether key `a` comes strictly before `b`. This is only for claims.
pub spec fn Direction.is_before(self, a: [u8], b: [u8]) -> Bool {
  match self {
    :ascending => a.less(b)
    :descending => b.less(a)
  }
}
