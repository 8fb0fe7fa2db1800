// Takes apart a group's heading, such as "Broth: pick 1 to 2".
import ./invisible
import ./names { tidy }

// Returns a line's name and, if it's a group's heading, the words after "pick".
pub fn split_heading(content: Str) -> (Text, Text?) {
  if content.cut_last(':') is (name, some(rest)) {
    lowered = tidy(invisible.without_kept(rest)).lower_ascii()
    (keyword, limits) = lowered.cut(' ')
    if keyword == "pick" { return (tidy(name), copy (limits else "")) }
  }

  (tidy(content), none)
}

pub fn parse_limits(limits: Str) -> (Size, Size?)? {
  match limits.words().list() {
    ["any"] => (0, none)
    ["at", "least", least] => (try parse_count(least), none)
    ["up", "to", most] => parse_range("0", most)
    [least, "to", most] => parse_range(least, most)
    [count] => parse_range(count, count)
    else => none
  }
}

fn parse_range(low: Str, high: Str) -> (Size, Size?)? {
  least = try parse_count(low)
  most = try parse_count(high)
  if least <= most { (least, most) } else { none }
}

fn parse_count(digits: Str) -> Size? { Size.of(try digits.parse_digits(10)) }
