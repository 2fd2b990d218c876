// What nodes say to each other. A message doesn't name its author, because the network tells the
// recipient who that really is.
import ./clusters { Node }
import ./county { Entry }
import ./report { Report }

pub type Message = entry(Entry, Purpose) | report(Report)

// Why an entry is being sent. This is only for the simulator's counts, and no node relies on it.
pub type Purpose = first | resend | share | repair

pub data Outgoing { to: Node, message: Message }
