// How the benchmarks, and the loads in test/loads/, check the package's answers.

pub data Wrong { what: Text }

pub fn check(what: Str, is_right: Bool) {
  if not is_right { fail Wrong { what } }
}

pub fn check_equal(what: Str, found: i128, due: i128) {
  if found != due { fail Wrong { what: "{what}: {found}, and not {due}" } }
}
