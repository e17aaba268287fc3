// Says when two names are the same, and which names a student, a test or a problem may have.
import unicode

// Names have the same key if they differ only in case, in spacing, in the kind of apostrophe or in
// invisible characters, which a pasted name often has.
pub fn name_key(name: Str) -> Text {
  var visible = ""
  for c in name.chars {
    if not unicode.is_default_ignorable(c) { visible.push_char(c) }
  }

  // The apostrophes come last, since folding the case of ŉ makes one.
  unicode.name_key(unicode.words(visible).join(" "))
    .replace("\u{2019}", "'")
    .replace("\u{2018}", "'")
    .replace("\u{2bc}", "'")
}

pub fn is_name(name: Str) -> Bool {
  not name_key(name).is_empty() and not name.chars.any(c => c.is_unsafe_to_print())
}

// These name the rows and columns that a spreadsheet works out from the others.
const summary_words: [Str] = ["total", "sum", "average", "mean", "median", "maximum"]

pub fn is_summary(name: Str) -> Bool { summary_words.has(name_key(name)) }
