// Bad line breaks, and the layouts that are suggested in their place.

import server/scenarios { CommandResult, write_file }
import ../main { check, lasting, refusal, set_lists, subtitles, with_episode, with_example }

// Each text is shown for just as long as its speech, and they start 10 seconds apart.
fn with_texts(texts: [Text], scene: fn()) {
  times = lasting(6000, List.filled_by(texts.size, at => 1000 + 10_000 * at))
  with_episode(subtitles(times, texts), times, () => {
    set_lists(["the", "a", "Mr."], [])
    scene()
  })
}

test "a listed word is found whichever apostrophe the limits and the caption have" with scenarios {
  (listed, typed) = (each("'", "’", "‘", "ʼ"), each("'", "’", "‘", "ʼ"))
  (text, is_awkward) = each(
    ("Ga {typed}yan\nmata", true),
    ("Ga (Jama{typed}a\nnan)", true),
    ("Ga su\n{typed}ya!", true),
    ("Ga yan\nya", false),
  )

  with_example(() => {
    set_lists(["ga", "ya", "{listed}yan", "jama{listed}a"], ["{listed}ya"], language: "ha")
    write_file("a.srt", subtitles([(1000, 3000)], [text]))
    report = check("a.srt", "--language ha --age 4-6 --fps 25").stdout
    expect report.contains("Awkward break") == is_awkward
  })
}

test "a listed word is found beside an unspaced dash or an ellipsis" with scenarios {
  texts: List<Text> = [
    "He ran—the\ndog ran too.",
    "He ran...the\ndog ran too.",
    "Mo rí ilé\nnáà—ó dára.",
    "We play pick-a\nBoo today.",
    "He said 'the\ndog ran too.'",
    "Look at the—\noh, it's gone!",
  ]
  times = lasting(3000, List.filled_by(texts.size, at => 1000 + 5000 * at))
  with_episode(subtitles(times, texts), times, () => {
    set_lists(["a", "the"], ["náà"])
    expect check("a.srt") == CommandResult {
      exit_code: 1,
      stdout: """
        Caption 1, 00:00:01,000 --> 00:00:04,000: He ran—the / dog ran too.
          Awkward break: line 1 ends with "the".
            Only the breaks must move: He ran—the dog ran too.

        Caption 2, 00:00:06,000 --> 00:00:09,000: He ran...the / dog ran too.
          Awkward break: line 1 ends with "the".
            Only the breaks must move: He ran...the dog ran too.

        Caption 3, 00:00:11,000 --> 00:00:14,000: Mo rí ilé / náà—ó dára.
          Awkward break: line 2 starts with "náà".
            Only the breaks must move: Mo rí ilé náà—ó dára.

        3 findings in 6 captions: 3 need new line breaks.

        """,
    }
  })
}

test "a listed word is found with its own punctuation" with scenarios {
  texts: List<Text> = [
    "The bus comes at seven\np.m., every day.",
    "The big red bus comes at six p.m. every single day.",
    "Here comes Tunde Bello\nJr. on his bike.",
    "I was going home\nthen... I fell",
    "We can all go and see Tom &\nJerry today.",
    "I was going home\nthen I fell",
  ]
  with_texts(texts, () => {
    set_lists(["the", "&"], ["p.m.", "Jr.", "then..."])
    expect check("a.srt") == CommandResult {
      exit_code: 1,
      stdout: """
        Caption 1, 00:00:01,000 --> 00:00:07,000: The bus comes at seven / p.m., every day.
          Awkward break: line 2 starts with "p.m.".
            Only the breaks must move: The bus comes at seven p.m., / every day.

        Caption 2, 00:00:11,000 --> 00:00:17,000: The big red bus comes at six p.m. every single day.
          Long line: line 1 has 51 characters, and the limit is 30.
            Only the breaks must move: The big red bus comes at / six p.m. every single day.

        Caption 3, 00:00:21,000 --> 00:00:27,000: Here comes Tunde Bello / Jr. on his bike.
          Awkward break: line 2 starts with "Jr.".
            Only the breaks must move: Here comes Tunde Bello Jr. / on his bike.

        Caption 4, 00:00:31,000 --> 00:00:37,000: I was going home / then... I fell
          Awkward break: line 2 starts with "then...".
            Only the breaks must move: I was going home then... / I fell

        Caption 5, 00:00:41,000 --> 00:00:47,000: We can all go and see Tom & / Jerry today.
          Awkward break: line 1 ends with "&".
            Only the breaks must move: We can all go and see / Tom & Jerry today.

        5 findings in 6 captions: 5 need new line breaks.

        """,
    }
  })
}

test "a list's entry of two words is bad input" with scenarios {
  with_texts(["Hello there"], () => {
    set_lists(["the", "instead of"], [])
    expect check("a.srt") == refusal(
      `limits.json: "instead of" in en's no_break_after has a space in it, but an entry is one word`
    )
  })
}

test "a name that's broken at its hyphen is reported, and rejoined with no space" with scenarios {
  texts: List<Text> = [
    "Look, here comes the great Spider-\nMan!",
    "A ti dé Ilé-\nIfẹ̀",
    "I was going to--\nLook out!",
    "- I was going to-\n- Look out!",
  ]
  with_texts(texts, () => {
    expect check("a.srt") == CommandResult {
      exit_code: 1,
      stdout: """
        Caption 1, 00:00:01,000 --> 00:00:07,000: Look, here comes the great Spider- / Man!
          Long line: line 1 has 34 characters, and the limit is 30.
            Only the breaks must move: Look, here comes / the great Spider-Man!
          Awkward break: line 1 ends inside a word.
            Only the breaks must move: Look, here comes / the great Spider-Man!

        Caption 2, 00:00:11,000 --> 00:00:17,000: A ti dé Ilé- / Ifẹ̀
          Awkward break: line 1 ends inside a word.
            Only the breaks must move: A ti dé Ilé-Ifẹ̀

        3 findings in 4 captions: 3 need new line breaks.

        """,
    }
  })
}

test "a second speaker is found after a closing quote, a sound or a song" with scenarios {
  texts: List<Text> = [
    "- Say \"please.\" - Please may I have it?",
    "- Ó ní “Dúró!” - Kí ló dé tí o fi dúró?",
    "- \"Hi!\" - \"Hello!\" - Hey there, you!",
    "- Say \"please.\" -\nPlease may I have it?",
    "- [gasps] - Who is that at the door?",
    "- ♪ La la la ♪ - Stop that singing now!",
    "He saw Musa (the baker) - and ran home.",
  ]
  with_texts(texts, () => {
    expect check("a.srt") == CommandResult {
      exit_code: 1,
      stdout: """
        Caption 1, 00:00:01,000 --> 00:00:07,000: - Say "please." - Please may I have it?
          Long line: line 1 has 39 characters, and the limit is 30.
            Only the breaks must move: - Say "please." / - Please may I have it?

        Caption 2, 00:00:11,000 --> 00:00:17,000: - Ó ní “Dúró!” - Kí ló dé tí o fi dúró?
          Long line: line 1 has 39 characters, and the limit is 30.
            Only the breaks must move: - Ó ní “Dúró!” / - Kí ló dé tí o fi dúró?

        Caption 3, 00:00:21,000 --> 00:00:27,000: - "Hi!" - "Hello!" - Hey there, you!
          Long line: line 1 has 36 characters, and the limit is 30.
            Needs an editor: it has more speakers than lines, so split it

        Caption 4, 00:00:31,000 --> 00:00:37,000: - Say "please." - / Please may I have it?
          Awkward break: line 1 ends with "-".
            Only the breaks must move: - Say "please." / - Please may I have it?

        Caption 5, 00:00:41,000 --> 00:00:47,000: - [gasps] - Who is that at the door?
          Long line: line 1 has 36 characters, and the limit is 30.
            Only the breaks must move: - [gasps] / - Who is that at the door?

        Caption 6, 00:00:51,000 --> 00:00:57,000: - ♪ La la la ♪ - Stop that singing now!
          Long line: line 1 has 39 characters, and the limit is 30.
            Only the breaks must move: - ♪ La la la ♪ / - Stop that singing now!

        Caption 7, 00:01:01,000 --> 00:01:07,000: He saw Musa (the baker) - and ran home.
          Long line: line 1 has 39 characters, and the limit is 30.
            Only the breaks must move: He saw Musa (the baker) - / and ran home.

        7 findings in 7 captions: 6 need new line breaks, 1 needs an editor.

        """,
    }
  })
}

test "a listed word with a space at its edge, too many lines, and a speaker who says too much"
    with scenarios {
  texts: List<Text> = [
    "Where is the\nred ball?",
    "Come\nand\nsee!",
    "- Hi! - Where have you been all day, Tola?",
  ]
  with_texts(texts, () => {
    set_lists(["the "], [])
    expect check("a.srt") == CommandResult {
      exit_code: 1,
      stdout: """
        Caption 1, 00:00:01,000 --> 00:00:07,000: Where is the / red ball?
          Awkward break: line 1 ends with "the".
            Only the breaks must move: Where is the red ball?

        Caption 2, 00:00:11,000 --> 00:00:17,000: Come / and / see!
          Too many lines: it has 3, and the limit is 2.
            Only the breaks must move: Come and see!

        Caption 3, 00:00:21,000 --> 00:00:27,000: - Hi! - Where have you been all day, Tola?
          Long line: line 1 has 42 characters, and the limit is 30.
            Needs fewer words: cut 6 characters, and break it as: - Hi! / - Where have you been all day, Tola?

        3 findings in 3 captions: 1 needs fewer words, 2 need new line breaks.

        """,
    }
  })
}

test "two speakers who are joined by a no-break space can share a line" with scenarios {
  with_texts(["- Hi!\u{a0}- Where have you been all day?"], () => {
    expect check("a.srt").stdout
      .contains("must move: - Hi!\u{a0}- Where have / you been all day?\n")
  })
}

test "no suggested line is left with nothing to read, unless its speaker says no word"
    with scenarios {
  texts: List<Text> = [
    "♪ Twinkle twinkle little star ♪",
    "... and then we all went home now.",
    "♪ ♪\nWhere is my ball?",
    "- Where is my red ball, Tola? - ...",
  ]
  with_texts(texts, () => {
    expect check("a.srt") == CommandResult {
      exit_code: 1,
      stdout: """
        Caption 1, 00:00:01,000 --> 00:00:07,000: ♪ Twinkle twinkle little star ♪
          Long line: line 1 has 31 characters, and the limit is 30.
            Only the breaks must move: ♪ Twinkle twinkle / little star ♪

        Caption 2, 00:00:11,000 --> 00:00:17,000: ... and then we all went home now.
          Long line: line 1 has 34 characters, and the limit is 30.
            Only the breaks must move: ... and then we / all went home now.

        Caption 4, 00:00:31,000 --> 00:00:37,000: - Where is my red ball, Tola? - ...
          Long line: line 1 has 35 characters, and the limit is 30.
            Only the breaks must move: - Where is my red ball, Tola? / - ...

        3 findings in 4 captions: 3 need new line breaks.

        """,
    }
  })
}
