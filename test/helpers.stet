// What the scripts beside this file share. It has no main, so it isn't run as one of them.

pub fn confirm(holds: Bool, what: Str) {
  if not holds { panic("wrong at full size: {what}") }
}
