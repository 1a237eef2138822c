// A name has two keys. Every name of a study or a plan is told apart by `unicode.name_key`, which
// is all that loading asks, so that what earlier versions saved still loads. A new name has to have
// its own `visible_key` as well. Neither check implies the other, since leaving out a character can
// change which letter an accent belongs to.

import unicode

// Leaves out the invisible characters that pasted text carries. The joiners U+200C and U+200D stay,
// since they're part of how some words are spelled.
pub fn visible_key(name: Str) -> Text {
  var visible = ""
  for char in name.chars {
    if Int(char) is not 0xad | 0x61c | 0x200b | 0x200e | 0x200f | 0x2060 | 0xfeff {
      visible.push_char(char)
    }
  }

  unicode.name_key(visible)
}
