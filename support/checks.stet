// What a script in test/ uses in place of `expect`.

pub fn check(holds: Bool, rule: Str) {
  if not holds { panic("it should be that {rule}") }
}
