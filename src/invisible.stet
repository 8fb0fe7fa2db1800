// The characters that staff can't see, but may paste into a dish. README.md lists them.

// An editor may show one of these as a line end, as a space or not at all.
pub fn is_refused(c: Char) -> Bool {
  match c {
    '\t' | '\n' | '\r' => false
    '\u{0}'..='\u{1f}' | '\u{7f}'..='\u{9f}' | '\u{2028}' | '\u{2029}' => true
    else => false
  }
}

// These only guide where lines break, and which way they run.
fn is_dropped(c: Char) -> Bool {
  match c {
    '\u{ad}' | '\u{200b}' | '\u{2060}' | '\u{feff}' => true
    '\u{61c}' | '\u{200e}' | '\u{200f}' | '\u{202a}'..='\u{202e}' | '\u{2066}'..='\u{2069}' => true
    else => false
  }
}

// Emoji and some scripts need these joiners and selectors, so they're drawn, but never compared.
pub fn is_kept(c: Char) -> Bool { c is '\u{200c}' | '\u{200d}' | '\u{fe00}'..='\u{fe0f}' }

pub fn has_kept(text: Str) -> Bool {
  if text.bytes.is_ascii() { return false }  // This is much quicker than decoding it.
  for c in text.chars {
    if is_kept(c) { return true }
  }

  false
}

pub fn without_dropped(text: Str) -> Text { without(text, is_dropped) }

pub fn without_kept(text: Str) -> Text { without(text, is_kept) }

fn without(text: Str, is_unwanted: fn(Char) -> Bool) -> Text {
  var rest = ""
  for c in text.chars {
    if not is_unwanted(c) { rest.push_char(c) }
  }

  rest
}
