// What a station or an account may be called.
import unicode

// A name in a request. The spaces at its ends are dropped as it's read.
pub type Name { pub readonly trimmed: Text }
  claim 1 <= @trimmed.char_count() <= 100

pub Name is Shown {
  fn text(self) -> Text { @trimmed }
}

pub Name is FromText {
  misfit = "must have 1 to 100 characters, apart from spaces at its ends"
  fn read(text: Str) -> Name? {
    trimmed = unicode.trim(text)
    if 1 <= trimmed.char_count() <= 100 { Name { trimmed } } else { none }
  }
}
