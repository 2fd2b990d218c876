// What the nodes assume about time. If it's wrong, they send more than they need to, but no entry
// is lost.

pub type Tick = Size
