# Reviews

## 2027-01-09, at c82d33c (after flickers were added)
One bug was found, in the line breaks. None was found in the timings, the flickers or the sync.

The examples use English for ages 4-6 in example/limits.json, at 25 fps, with no cuts unless they say so.

### Bug: a second speaker is missed after a sentence that ends in a closing quote
**Input:** one caption and one row of speech, both from 1 to 7 seconds. The caption is one line:

    - Say "please." - Please may I have it?

**The right answer** is `Only the breaks must move: - Say "please." / - Please may I have it?`. NOTES.md
says that a dash that follows a sentence is a new speaker, and that if the breaks have to move, each
speaker gets a line. Without the quotes, the program does answer that way.

**The program** leaves the second speaker's dash at the end of the first speaker's line, so a child would
read both lines as one person's:

    Only the breaks must move: - Say "please." - / Please may I have it?

The same happens after ” and ', as in `- Ó ní “Dúró!” - Kí ló dé tí o fi dúró?`. Other forms of it:

| Caption (/ is a line break) | Right answer | The program's |
|-|-|-|
| `-He said "Stop!" -Why did he say so?` | `-He said "Stop!" / -Why did he say so?` | `-He said "Stop!" -Why / did he say so?` |
| `- He said "Go!" - To the / shop?` | `- He said "Go!" / - To the shop?` | Both speakers on one line |
| `- "Hi!" - "Hello!" - Hey there, you!` | Needs an editor: more speakers than lines | Only the breaks must move |
| `- Say "please." - / Please may I have it?` | Awkward break: line 1 ends with "-" | No findings, exit 0 |

### For the owner to decide
README.md or NOTES.md allows each of these, or is silent on it. Each was seen, and could hurt a user.
1. **A short run of late captions is retimed onto the wrong lines.** Four lines of 2.5 s start at 2, 5, 8
   and 11 s, and each caption is 1.8 s late. That passes as in sync. The report says that the first line
   has no caption and that retiming suffices for the rest, and `--retimed` moves captions 1 to 3 a further
   24 frames from their words.
2. **A late caption can hide behind the one before.** Speech is at 1–1.4 and 1.6–6 s, "Hi!" at 1–3.2, and
   the second line's caption at 4–6. That's 2.4 s late, but the only advice is to keep "Hi!" 8 frames longer.
3. **Speech with no caption can get "No findings".** It does under "(door slams)" or "♪ ♪", and when it's
   a line at 2–4 s that talks over a captioned one at 1–5 s.
4. **Wrong input can get "No findings".** A speech file with only its header does. So does a cut given as
   frame 200 in place of 8 s, which hides that a caption starts at 8.12 s. Frame numbers are caught only
   once one of them, read as seconds, is 30 minutes past the episode.
5. **A flicker can stay with no word of it.** With `max_flicker_frames` at 11, captions at 1–4 and
   4.24–6.2 s over speech at 1–3 and 4.24–6.1 s get just "No findings", since closing the blank would make
   the first linger. This is an open question in NOTES.md.
6. **The advice is very long where rushed captions touch.** With 30 back-to-back captions of 2 s and 32
   characters, 20 tight gaps each repeat one list of 8 captions to cut. With 300, such a line is 4,000
   characters long, and with 3,000 the report is 129 MB. A pause in the speech ends such a run.
7. **Words are cut for a dash that isn't a speaker.** `Well... – I think that we should go home.` is told
   to lose 3 characters, though `Well... – I think / that we should go home.` fits.
8. **A second speaker after a sound isn't seen.** `- [gasps] - Who is that at the door?` is broken after
   its second dash, as in the bug above.
9. **Cutting what was asked can lead to being asked for more.** That happened in 426 of 170,000 small
   random episodes, and each of those also had a caption that needed an editor.
10. **A second `--retimed` can undo a finding or be refused.** A sign of 31 characters at 1–2.2 s must lose
    9, but after two rounds it's no longer rushed. And 4 of 3,395 random episodes that were in sync were
    found out of sync once retimed.
11. **Some text is misjudged.** `&amp;` and `<br>` count as they're spelled, and `He said 'the / dog ran
    too.'` has no awkward break.

### What was tried
- 170,000 random episodes of up to 7 captions, with varied limits, flickers, overlapping speech, signs and
  sounds. None panicked. Checked afresh, the retimed file never had a new fault, or one that retiming was
  said to mend. In 99,000 where each caption had speech of its own, a second round changed nothing.
- 6,000 episodes of up to 60 captions with slips in their sync, at seven frame rates from 1 to 50. The
  warning's count was always right, and the flicker limit changed no finding.
- 120,000 odd texts, with tone marks typed both ways, invisible characters, markup and emoji, and with the
  suggested breaks fed back in. The few differences were all in texts with control characters or emoji.
- Bad values of `max_flicker_frames`, odd CSV, files that were empty, cut short, doubled or linked, a full
  disk, and `--retimed` piped back in.
- The widest limits. With the lead, uncaptioned and linger limits all at 10,000, 300 captions take 6 s at
  25 fps and 36 s at 59.94. With the sample limits they take a fifth of a second at most.

## 2027-01-09, at d58c16e (a second look, where the review above didn't go)
Two more bugs were found, both in the line breaks, and none in the timings. The code hasn't changed since
the review above, so all that it lists still stands. The examples use its limits and frame rate. For the
bugs, there's one caption and one row of speech, both from 1 to 8 seconds, and / is a line break.

### Bug 1: a listed word such as "p.m." is never found at the start of a line
**Input:** set English's `no_break_before` to `["p.m."]`, and check this caption:

    The bus comes at seven / p.m. every day.

**The right answer** is `Awkward break: line 2 starts with "p.m.".`, with exit 1. README.md says that a
language may list the words that mustn't start a line, and the sample's own "Mr." shows that a listed word
may have a full stop. The same entry works in `no_break_after`, and "pm" works here.

**The program** accepts the list, and says `No findings in 1 caption.`, with exit 0. It also suggests the
forbidden break itself. `The big red bus comes at six p.m. every single day.` gets:

    Only the breaks must move: The big red bus comes at six / p.m. every single day.

These entries are ignored in the same way, and each caption gets "No findings":

| List | Entry | Caption |
|-|-|-|
| `no_break_before` | `Jr.` | `Here comes Tunde Bello / Jr. on his bike.` |
| `no_break_before` | `then...` | `I was going home / then... I fell` |
| `no_break_after` | `&` | `We can all go and see Tom & / Jerry today.` |

NOTES.md rules out the second in so many words: an entry with an ellipsis in it "still matches that whole
text".

### Bug 2: a suggested break leaves a song's ♪ alone on a line
**Input:** the one-line caption `♪ Twinkle twinkle little star ♪`, which is one character too long.

**The right answer** has words on both lines, as in `♪ Twinkle twinkle / little star ♪`. No written rule
says so, but the ♪ only marks the words as sung, and a checker of awkward breaks shouldn't advise a line
with nothing to read. Slightly longer lyrics, of 33 or 34 characters, were broken between their words.

**The program** says this, and a file that follows the advice gets "No findings":

    Only the breaks must move: ♪ / Twinkle twinkle little star ♪

Likewise, `... and then we all went home now.` is told to break as `... / and then we all went home now.`

### For the owner to decide
README.md or NOTES.md allows each of these, or is silent on it. Each was seen, and could hurt a user.
1. **A slip of just over a minute is given a wrong shift.** With 300 captions all 61 s late, the list says
   that they're 1,431 and 1,419 frames late. `--sync --retimed` leaves all 300 more than a second from their
   words, exits with 0, and warns of only 3 findings. README.md says only that such a shift can be missed.
   The same captions 90 s late, or drifting as from 23.976 to 25 fps, pass as in sync.
2. **A caption that runs on into the next sentence has its neighbor moved ahead of its words.** Speech is at
   1–3.2 and 3.3–9 s, `Hello, Tola! Do you think` at 1–5, and `we should go home now?` at 5.08–9. Nothing is
   wrong with that, but the second is called late and is moved to 3.8 s, while "Do you think" is being said.
3. **A sign can hide a missing caption.** With `BAKERY` at 1–3 s and uncaptioned speech at 3.8–6 s, the report
   says that retiming suffices. It moves the sign onto the speech, and never asks for the missing words.
4. **`--sync` leaves the opening sounds behind.** With a whole file 2 s late, `[doorbell]` and `[dog barks]`
   before the first line are called "in place", and stay 2 s late. The costs in README.md require that.
5. **At 23.976 fps, timecodes that start at 01:00:00:00 land 3.6 s late,** if the captions start at
   01:00:00,000. A caption at 01:00:08,130 then gets no finding for the cut 01:00:08:00, though it does when
   both count from zero.
6. **The second half of a sentence is told to lose words while the first has time to spare.** Over speech at
   1–7 s, `I think` has 1–5, and `that it must have rolled / under that big tree!` has 5.08–7. The second must
   lose 16 characters, and "No neighbor is in its way". Nothing says that it's never moved earlier.
7. **"Only the breaks must move" can change the text, or who says it.**
   - A name split at its hyphen gains a space: `Look, here comes the great Spider- / Man!` comes back with
     `Spider- Man`, and Yoruba's `Ilé- / Ifẹ̀` as `Ilé- Ifẹ̀`.
   - Speakers who are marked by name are run together, as in `TOLA: Where did you put / my red ball? MUSA: Here!`
   - Italics and `{\an8}` are left out, so they're lost if the suggestion is pasted in.
8. **A list's entry of two words is accepted and never matches.** With "such as" in `no_break_after`,
   `I like fruit such as / mango.` gets "No findings".

### What was tried
- 97,000 random episodes at the edges: times mistyped by 1 to 10 minutes, episodes at zero and at 100 hours,
  rows of speech from 20 ms to 150 s, limits of 0, and flicker limits up to 1,000. None panicked, with or
  without `--sync`. Checked afresh, the retimed file never had a new fault, or one that was said to be mended.
- 300 captions at 25 and 59.94 fps, with one time out by up to 10 hours, the captions or the speech doubled,
  a caption that lasts 18 minutes, and speech given by word, by turn or by scene. Each took under a second.
- The studio's word lists, lyrics, names, and files that were swapped, in UTF-16 or Latin-1, or had a byte
  order mark, repeated keys or repeated columns. Each of those files was read rightly or refused.
