// A column's heading or a note's label is matched by its letters and digits alone, so "L1 (V)" is
// "l1v".
pub fn letters_and_digits(label: [u8]) -> Text {
  label.lower_ascii().filter(c => c is 'a'..='z' | '0'..='9').utf8_lossy()
}
