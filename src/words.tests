test "punctuation and spaces separate words" {
  expect split("Re: Q3 freight-budget,\r\n\tAnn's (draft)")
    == ["re", "q3", "freight", "budget", "ann", "s", "draft"]
  expect split("a\u{a0}b—c\u{200b}d 🙂 e™") == ["a", "b", "c", "d", "e"]
  expect split(each("", " \n", "... ?!", "\u{301}")).is_empty()
}

test "case, accents and other ways to spell a word are ignored" {
  expect split(each("CAFÉ", "cafe\u{301}", "ca\u{ad}fé", "ｃａｆｅ")) == ["cafe"]
  expect split("Straße ﬁnal ΟΔΟΣ") == split("STRASSE final οδος")
}

test "a vowel sign stays in its word" { expect split("किताब घर") == ["किताब", "घर"] }

test "each letter of a script without spaces is a word" {
  expect split("Q3予算はok") == ["q3", "予", "算", "は", "ok"]
}

test "the quick path gives the general one's words" (bytes: List<u8>) {
  text = bytes.map(byte => byte % 128).utf8_lossy()
  var quick = List<Text>(), general = List<Text>()
  add_ascii(edit quick, text)
  add_unicode(edit general, text)
  expect quick == general
}

test "a text has a word exactly if splitting it gives one" (text: Text) {
  for sample in [text[..], "予", "é", "7", "-- \u{a0}\u{301}\u{ad}…"] {
    expect has_any(sample) == not split(sample).is_empty()
  }
}

const odd_chars: List<Text> = [
  "a",
  "予",
  "\u{301}",
  " ",
  "\t",
  "\u{a0}",
  "\u{200b}",
  "\u{ad}",
  "\u{feff}",
  "-",
]

test "a line has the same words as it's seen" (text: Text, picks: List<u8>) {
  for line in [text, picks.map(pick => odd_chars[Int(pick) % odd_chars.size]).join("")] {
    expect split(as_seen(line)) == split(line)
  }
}

test "Japanese's long vowel mark is a letter, and a half-width voicing mark is part of one" {
  expect split("ユーザーID") == split("ユーザー ID")
  expect split("ﾃﾞｰﾀ") == split("データ")
}

test "no letter of Japanese's own blocks joins the Latin letters beside it" {
  (first, end) = each((0x3000, 0x3100), (0x31f0, 0x3200), (0xff66, 0xffa0))
  for code in first..end {
    c = Char.of(u32(code)) else panic("it's no surrogate")
    if has_any("{c}") {
      expect (c, split("a{c}b")) == (c, ["a"] + split("{c}") + ["b"])
    }
  }
}

type HalfWidth = u32 where 0xff66 <= it <= 0xff9f

test "half-width kana have the words of their usual forms" (codes: List<HalfWidth>) {
  text = codes.filter_map(code => Char.of(code)).map(c => "{c}").join("")
  expect split(text) == split(unicode.nfkc(text))
}

// Returns the words of the longest start of these pieces that fits, and ends where a word may.
fn words_that_fit(pieces: [Text], max_bytes: Size) -> List<Text> {
  fitting = List
    .filled_by(pieces.size + 1, count => pieces[..count].join(""))
    .filter(start => start.size <= max_bytes)
  split(fitting[fitting.size - 1])
}

const whole_words: List<Text> = ["a", "filler", "café", "cafe\u{301}", "ca\u{ad}fé", "किताब", "𐐀𐐀"]
const unspaced_words: List<Text> = ["予", "ﾃﾞ", "𠀀"]
const gaps: List<Text> = [" ", "\n", "-", "—", "\u{a0}", "\u{200b}", "🙂"]

test "a cut keeps each word that fits, and no piece of another" (picks: List<(u8, u8)>) {
  breaks = gaps + unspaced_words
  var pieces = List<Text>()
  for (word, gap) in picks {
    pieces.extend([whole_words[Int(word) % whole_words.size], breaks[Int(gap) % breaks.size]])
  }

  text = pieces.join("")
  for max_bytes in 0..=text.size {
    expect split(cut_to(text, max_bytes)) == words_that_fit(pieces, max_bytes)
  }
}

fn as_written(text: Str) -> List<Str> { spans(text).map(span => text[span.start..span.end]) }

test "a word's span is from its first letter to its last letter or accent" {
  expect as_written("\u{301}Ann's \u{ad}CA\u{ad}FE\u{301}\u{ad}, Q3予ﾃﾞok")
    == ["Ann", "s", "CA\u{ad}FE\u{301}", "Q3", "予", "ﾃﾞ", "ok"]
}

fn check_spans(text: Str) {
  expect (text, as_written(text).map(word => split(word).join("|"))) == (text, split(text))
}

test "each word has a span, which reads as that word" (text: Text, picks: List<u8>) {
  check_spans(text)
  check_spans(picks.map(pick => odd_chars[Int(pick) % odd_chars.size]).join(""))
}

// `split` composes a text's characters first, and `spans` can't.
test "no character has other spans than words, whether it's composed or not" {
  set_time_limit(120s)
  (first, end) = each((0, 0x20100), (0x2f800, 0x2fa20), (0xe0000, 0xe0200))
  for code in first..end {
    c = Char.of(u32(code)) else continue
    check_spans("{c} a{c}b 予{c}{c}\u{301} {unicode.nfd("{c}")}b")
  }
}
