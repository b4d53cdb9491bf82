// Two guesses at how many pixels wide some words will be, since the viewer chooses the font.

// A name in capitals or in Chinese is far wider than most.
fn generous_letter_width(letter: Char) -> F64 {
  if letter is 'm' | 'w' | 'M' | 'W' or Int(letter) >= 0x1100 { return 13.0 }
  if letter is 'a'..='z' | '0'..='9' | ' ' | '.' | ',' { 8.0 } else { 10.0 }
}

// This guess sets the room that a label takes, so it's what keeps labels off each other.
pub fn generous_width(words: Str) -> F64 { words.char_list().sum(generous_letter_width) }

const usual_letter_width = 8.0

// This rougher guess takes all letters to be alike, and wants room for one more. It decides only
// whether a span on the gauge has a caption, and where an obstacle's name is tried first.
pub fn roughly_fits(words: Str, pixels: F64) -> Bool {
  usual_letter_width * F64(words.char_count() + 1) < pixels
}
