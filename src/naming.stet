// How names and grades are compared, in both files. Two are the same if they have the same key.
import unicode

// The name of a calendar, a requirement or a limit.
pub type Name = Text where not key(it).is_empty(), "can't be blank"

// A college's name or a course's code.
pub type CatalogName = Text where not catalog_key(it).is_empty(), "can't be blank"

// Other names ignore a soft hyphen, but that could make a C of a C-.
pub type Grade = Text
  where not it.contains("\u{ad}"), "has a soft hyphen (U+00AD), which may or may not be a minus"

// A grade in the policy. Only a transcript's can be blank.
pub type ListedGrade = Grade where not key(it).is_empty(), "can't be blank"

// Identifies a course, however its college and code are capitalized, spaced or marked.
pub data CourseKey { college: Text, course: Text }

pub fn CourseKey.of(college: Str, course: Str) -> CourseKey {
  CourseKey { college: catalog_key(college), course: catalog_key(course) }
}

// "MATH 151" and "math151" have the same key.
pub fn key(name: Str) -> Text {
  var visible = ""
  for letter in name.chars {
    if is_visible(letter) { visible.push_char(letter) }
  }

  unicode.name_key(visible)
}

// Also ignores marks, so "MATH-151" is "MATH 151". But between two digits, any run of them becomes
// one hyphen, so that "6.01" is "6 - 01", and isn't "60.1" or "601".
pub fn catalog_key(name: Str) -> Text {
  var kept = "", ends_in_digit = false, is_after_mark = false
  for letter in name.chars {
    if is_mark(letter) {
      is_after_mark = true
    } else if is_visible(letter) {
      is_digit = unicode.is_digit(letter)
      if ends_in_digit and is_after_mark and is_digit { kept.push('-') }
      kept.push_char(letter)
      ends_in_digit = is_digit
      is_after_mark = false
    }
  }

  unicode.name_key(kept)
}

// Every dash becomes a hyphen, and no mark is ignored, so "B−" is "B-" and never "B".
pub fn grade_key(grade: Str) -> Text {
  var hyphenated = ""
  for letter in grade.chars {
    hyphenated.push_char(if is_dash(letter) { '-' } else { letter })
  }

  key(hyphenated)
}

fn is_mark(letter: Char) -> Bool { is_dash(letter) or letter is '.' | ',' | '\'' | '‘' | '’' }

// Unicode counts the minus sign as a symbol, and not as punctuation.
fn is_dash(letter: Char) -> Bool {
  unicode.category(letter) is :dash_punctuation or letter == '\u{2212}'
}

// The ignorable characters come with pasted text: zero-width spaces, soft hyphens and the like.
fn is_visible(letter: Char) -> Bool {
  not letter.is_space()
    and not unicode.is_default_ignorable(letter)
    and unicode.category(letter) is not :control
}
