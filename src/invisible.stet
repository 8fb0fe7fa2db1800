// The characters that staff can't see, but may paste into a dish. README.md lists them.

// An editor may show one of these as a line end, as a space or not at all.
pub fn is_refused(c: Char) -> Bool {
  match c {
    '\t' | '\n' | '\r' => false
    '\u{0}'..='\u{1f}' | '\u{7f}'..='\u{9f}' | '\u{2028}' | '\u{2029}' => true
    else => false
  }
}
