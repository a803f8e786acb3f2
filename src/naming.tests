import random
import ./spellings { characters_in, marks, respelled, unseen_kinds }

test "no character that can't be seen makes a name differ, wherever it is" {
  // The last of these is between a letter and its accent.
  (before, after) = each(("", "Cañada"), ("Ca", "ñada"), ("Cañada", ""), ("Can", "\u{303}ada"))
  for unseen in characters_in(each(unseen_kinds)) {
    name = "{before}{unseen}{after}"
    expect key(name) == key("Cañada")
    expect CourseKey.of(name, name) == CourseKey.of("Cañada", "Cañada")
  }
}

test "a letter, a digit or a sign does make a calendar or a requirement differ" {
  for seen in characters_in(each("Cased_Letter", "Number", "Punctuation", "Math_Symbol")) {
    expect key("B{seen}") != key("B")
  }
}

// Every name of up to four of these characters, with and without a period between two digits. No
// two of them are the same name. The last digit is Arabic.
fn short_names() -> List<Text> {
  digits: List<Str> = ["0", "1", "\u{663}"]
  var names = List<Text>(), shorter: List<Text> = [""]
  for _ in 0..4 {
    var longer = List<Text>()
    for name in shorter {
      for next in ["a", "&"] { longer.push("{name}{next}") }
      for digit in digits {
        longer.push("{name}{digit}")
        if digits.any(last => name.ends_with(last)) { longer.push("{name}.{digit}") }
      }
    }

    names += longer
    shorter = longer
  }

  names
}

test "a name is the same as its other spellings, and as no other name" (seed: u64) {
  var rng = random.new(seed), colleges = Set<Text>(), courses = Set<Text>()
  for name in short_names() {
    found = CourseKey.of(respelled(edit rng, name), respelled(edit rng, name))
    expect found == CourseKey.of(name, name)
    expect colleges.add(found.college) and courses.add(found.course)
  }
}

test "in a college or a course, all that isn't a mark counts as it does in other names" {
  all_marks = Set.of(marks())
  kind =
    each("Cased_Letter", "Modifier_Letter", "Combining_Mark", "Number", "Punctuation", "Symbol")
  for seen in characters_in(kind).filter(letter => not all_marks.has(letter)) {
    name = "N{seen}1{seen}1"
    expect CourseKey.of(name, name) == CourseKey { college: key(name), course: key(name) }
  }
}
