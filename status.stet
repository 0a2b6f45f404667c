// Whether a device can still be used.

part of leb

// Once a change has been interrupted, only attaching again can tell what reached the chip. Until
// then, every read and change is refused.
type Status = usable | interrupted | interrupted_by_protection

fn Status.check_usable(self) {
  match self {
    :usable => {}
    :interrupted => fail Error.interrupted
    :interrupted_by_protection => fail Error.not_taking_writes
  }
}

// Makes a change, and notes if it's interrupted. One that's refused leaves the device usable.
fn Status.watch(edit self, change: fn() fails Error | NoResponse) {
  change() catch failure {
    match failure {
      Error.not_taking_writes => self = :interrupted_by_protection
      NoResponse(_) | Error.cannot_erase(_) => self = :interrupted
      else => {}
    }

    fail failure
  }
}
