// What the scripts in this folder share. It has no main, so it isn't run itself.

pub fn check(holds: Bool, problem: Str) {
  if not holds { panic("{problem}") }
}
