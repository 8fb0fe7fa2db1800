// These tests run the real main with -o: which files it replaces, and what a failure leaves.
import random
import server/scenarios {
  CommandResult, check_all_or_nothing, read_file, read_file_bytes, run_command, write_file,
}
import ./dishes { soup, vegan_bowl }
import ./main { refusal, with_tool }
import ./writer { random_text }

test "any other file is replaced, even one that's as long as the dish" with scenarios {
  file = each("", "soup.dish")
  before = each("", "x".repeat(soup.size), "<svg>\n{soup}</svg>\n", "# Notes\n", "Dish:")
  with_tool(() => {
    write_file("out.svg", before)
    expect run_command("{file} -o out.svg", input: soup) == CommandResult {}
    expect read_file("out.svg") == run_command("soup.dish").stdout
  })
}

test "however the dish is given, its file is never replaced by the diagram" with scenarios {
  file = each("", "-", "soup.dish", "./soup.dish")
  out = each("-o soup.dish", "--out ./soup.dish")
  with_tool(() => {
    expect run_command("{file} {out}", input: soup)
      == refusal(2, "--out would overwrite a dish's file")
    expect read_file("soup.dish") == soup
  })
}

test "another dish's file isn't replaced either" with scenarios {
  with_tool(() => {
    write_file("a.dish", vegan_bowl)
    write_file("b.dish", "\u{feff}# Winter menu\r\n\r\ndish: Soup\r\nBroth: pick 1\r\n  Miso\r\n")
    result = run_command("--check -o b.dish a.dish")
    expect result.exit_code == 2 and result.stdout == "" and result.stderr.contains("overwrite")
    expect run_command("--check b.dish")
      == CommandResult { stdout: "Soup: Miso is in every order\n" }
  })
}

// Returns blank lines and comments, and then a line that gives a dish's name, or doesn't.
fn opening_lines(edit rng: random.Rng, is_dish: Bool) -> List<u8> {
  long_comment = "# " + "麺".repeat(rng.below(5000))
  ignored = ["", " \t", "\u{200d}", "#", " # Dish: Old", "# Cr?me", "# \u{c}", long_comment]
  titles = ["Dish: Soup", "dish:Cr?me", " DISH : a: b", "Di\u{ad}sh\u{fe0f}: 麺", "Dish: a\u{0}"]
  others = ["<svg>", "Dish:", "Dish: \u{200d}", "Dish", "Dishes: Soup", "#1 Dish: Soup", "?\u{0}"]

  line_end = random_text(edit rng, ["\n", "\r\n", "\r"])
  var text = random_text(edit rng, ["", "\u{feff}"])
  for _ in 0..rng.below(5) { text += random_text(edit rng, ignored) + line_end }
  text += random_text(edit rng, if is_dish { titles } else { others }) + line_end

  // Each "?" stands for a byte that isn't UTF-8.
  text.bytes.map(byte => if byte == '?' { 0xe8 } else { byte })
}

test "a file is spared just when it begins with a dish's name, whatever follows" (
  seed: u32,
  is_dish: Bool,
  rest: List<u8>?,
) with scenarios {
  var rng = random.new(seed)
  before = concat([opening_lines(edit rng, is_dish), rest else copy soup.bytes])
  arguments = random_text(edit rng, ["", "soup.dish", "--check", "--check soup.dish"])
  with_tool(() => {
    write_file("out", before)
    result = run_command("{arguments} -o out", input: soup)
    if is_dish {
      expect read_file_bytes("out") == before
      expect result.exit_code == 2 and result.stdout == "" and result.stderr.contains("overwrite")
    } else {
      expect result.exit_code == 0 and read_file("out") == run_command("soup.dish").stdout
    }
  })
}

test "a file that's saved as UTF-16 isn't a dish, so it's replaced" with scenarios {
  with_tool(() => {
    write_file("out.svg", [u8(0xff), 0xfe] + soup.bytes.flat_map(byte => [byte, 0]))
    expect run_command("soup.dish -o out.svg") == CommandResult {}
    expect read_file("out.svg") == run_command("soup.dish").stdout
  })
}

test "a file that can't be read isn't replaced, since it may be a dish" with scenarios {
  with_tool(() => {
    write_file("b.dish", vegan_bowl)
    scenarios.main_host().edit_disk(disk => disk.denied = ["b.dish"])
    expect run_command("soup.dish -o b.dish").exit_code == 3
    scenarios.main_host().edit_disk(disk => disk.denied = [])
    expect read_file("b.dish") == vegan_bowl
  })
}

test "an --out that can't be written is blamed, however the dish is given" with scenarios {
  file = each("", "soup.dish")
  out = each("no/out.svg", "soup.dish/out.svg", "locked/out.svg", ".", "x".repeat(300))
  with_tool(() => {
    write_file("locked/out.svg", "old")
    scenarios.main_host().edit_disk(disk => disk.denied = ["locked", "locked/out.svg"])
    result = run_command("{file} -o {out}", input: soup)
    expect result.exit_code == 3 and result.stderr.contains("couldn't write the diagram")
  })
}

test "whatever fails, a saved diagram is the old one or the new one" with scenarios {
  with_tool(() => {
    write_file("soup.svg", "old")
    check_all_or_nothing("soup.dish -o soup.svg")
  })
}
