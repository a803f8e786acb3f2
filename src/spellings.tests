// The ways that one name can be written, for the tests of several modules. The characters come from
// Unicode's own lists, and not from the code that compares names.
import random
import unicode
import ./worlds { one_of }

// Every character that has this Unicode property.
pub fn characters_in(property: Str) -> List<Char> {
  ranges = unicode.property_ranges(property) else panic("that's a property")
  var characters = List<Char>()
  for range in ranges.chunks(2) {
    for code in range[0]..=range[1] {
      characters.push(Char.of(u32(code)) else panic("that's a character"))
    }
  }

  characters
}

pub const unseen_kinds: List<Text> = ["White_Space", "Default_Ignorable_Code_Point", "Control"]

pub fn dashes() -> List<Char> { characters_in("Dash_Punctuation") + ['\u{2212}'] }

pub fn marks() -> List<Char> { dashes() + ".,'‘’".char_list() }

// Another way to write a college or a course. The only marks in `plain` are periods between digits.
pub fn respelled(edit rng: random.Rng, plain: Str) -> Text {
  unseen = " \u{a0}\u{ad}\u{200b}".char_list()
  all_marks = marks()
  letters = plain.char_list()

  var spelled = ""
  for at in 0..=letters.size {
    is_in_number = 0 < at < letters.size and letters[at - 1..=at].all(unicode.is_digit)
    for _ in 0..rng.below(4) {
      is_unseen = is_in_number or rng.below(2) == 0
      spelled.push_char(one_of(edit rng, if is_unseen { unseen } else { all_marks }))
    }

    if letters.get(at) is some(letter) {
      spelled.push_char(if letter == '.' { one_of(edit rng, all_marks) } else { letter })
    }
  }

  spelled
}
