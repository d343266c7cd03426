// What the scripts in this folder share.

pub fn check(is_right: Bool, what: Str) {
  if not is_right { panic("wrong answer: {what}") }
}
