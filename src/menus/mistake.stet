// Something wrong in a description or a menu file, worded for the person who wrote it.
pub data Mistake { message: Text }

pub Mistake is Shown {
  fn text(self) -> Text { @message }
}

// Refuses a name that was never declared, since a misspelled one would silently match nothing.
pub fn check_declared(names: [Text], declared: [Text], kind: Str, user: Str) {
  claim succeeds == every name in names { declared.has(name) }

  for name in names {
    if not declared.has(name) {
      fail Mistake { message: "{user} names the {kind} \"{name}\", which isn't declared" }
    }
  }
}
