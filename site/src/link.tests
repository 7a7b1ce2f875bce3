import random
import ./puzzle { drawn, random_puzzle }

const titles: List<Title> = [
  "A", " ", "Перемотка <b>&#?%", "a.b/c%2E  ", "巻き戻し", "إعادة", "🇺🇦👩‍👩‍👧‍👦",
]

test "a link gives what was shared, and nothing if it's cut short anywhere" (seed: u64) {
  var rng = random.new(seed)
  shared = Shared { title: titles[rng.below(titles.size)], puzzle: random_puzzle(edit rng) }
  fragment = fragment_for(shared)
  expect read_fragment(fragment) == shared
  expect fragment.bytes.all(c => c is 'a'..='z' | 'A'..='Z' | '0'..='9' | '-' | '_' | '.')
  for size in 0..fragment.size { expect read_fragment(fragment.first_bytes(size)) is none }
}

test "a link that has been sent goes on meaning the same track" {
  expect read_fragment("SGk.AwMCBVIuQCRPIyVfPS5F")
    == Shared { title: "Hi", puzzle: drawn("@$O #%_ =.E", "R.", 5) }
}

fn forged(title: [u8], sizes: [u8], symbols: Str) -> Shared? {
  read_fragment("{codec.base64_url(title)}.{codec.base64_url(concat([sizes, symbols]))}")
}

test "a link that's outside the limits gives nothing" {
  expect forged("A", [3, 3, 1, 1], "R@E.......") is not none
  for title in ["", "a".repeat(25), "a\nb"] {
    expect forged(title, [3, 3, 1, 1], "R@E.......") is none
  }

  expect forged([0xFF], [3, 3, 1, 1], "R@E.......") is none
  expect forged("A", [3, 3, 1, 6], "R@E.......") is none
  expect forged("A", [9, 1, 1, 1], "R@E.......") is none
  expect forged("A", [3, 3, 255, 1], "R@E.......") is none
  expect forged("A", [3, 3, 1, 1], "R@E........") is none
  expect forged("A", [3, 3, 1, 1], "R@E$$$$$..") is none
}

test "a title's characters are counted as a reader would count them" {
  character = each("W", "я", "巻", "e\u{301}", "कि", "🇺🇦", "👩‍👩‍👧‍👦")
  expect Title.of(character.repeat(24)) is not none and Title.of(character.repeat(25)) is none
}

// Chromium takes over a minute to draw this, and would do so at every visit.
test "one letter under a heap of accents isn't a title" {
  expect forged("e" + "\u{301}".repeat(100_000), [3, 3, 1, 1], "R@E.......") is none
}
