# Reviews

## 2027-01-09, at c82d33c (after flickers were added)
One bug was found, in the line breaks. None was found in the timings, the flickers or the sync.

The examples use English for ages 4-6 in example/limits.json, at 25 fps, with no cuts unless they say so.

### Bug: a second speaker is missed after a sentence that ends in a closing quote
**Input:** one caption and one row of speech, both from 1 to 7 seconds. The caption is one line:

    - Say "please." - Please may I have it?

**The right answer** is `Only the breaks must move: - Say "please." / - Please may I have it?`. NOTES.md
says that a dash that follows a sentence is a new speaker, and that if the breaks have to move, each
speaker gets a line. Without the quotes, the program does answer that way.

**The program** leaves the second speaker's dash at the end of the first speaker's line, so a child would
read both lines as one person's:

    Only the breaks must move: - Say "please." - / Please may I have it?

The same happens after ” and ', as in `- Ó ní “Dúró!” - Kí ló dé tí o fi dúró?`. Other forms of it:

| Caption (/ is a line break) | Right answer | The program's |
|-|-|-|
| `-He said "Stop!" -Why did he say so?` | `-He said "Stop!" / -Why did he say so?` | `-He said "Stop!" -Why / did he say so?` |
| `- He said "Go!" - To the / shop?` | `- He said "Go!" / - To the shop?` | Both speakers on one line |
| `- "Hi!" - "Hello!" - Hey there, you!` | Needs an editor: more speakers than lines | Only the breaks must move |
| `- Say "please." - / Please may I have it?` | Awkward break: line 1 ends with "-" | No findings, exit 0 |

### For the owner to decide
README.md or NOTES.md allows each of these, or is silent on it. Each was seen, and could hurt a user.
1. **A short run of late captions is retimed onto the wrong lines.** Four lines of 2.5 s start at 2, 5, 8
   and 11 s, and each caption is 1.8 s late. That passes as in sync. The report says that the first line
   has no caption and that retiming suffices for the rest, and `--retimed` moves captions 1 to 3 a further
   24 frames from their words.
2. **A late caption can hide behind the one before.** Speech is at 1–1.4 and 1.6–6 s, "Hi!" at 1–3.2, and
   the second line's caption at 4–6. That's 2.4 s late, but the only advice is to keep "Hi!" 8 frames longer.
3. **Speech with no caption can get "No findings".** It does under "(door slams)" or "♪ ♪", and when it's
   a line at 2–4 s that talks over a captioned one at 1–5 s.
4. **Wrong input can get "No findings".** A speech file with only its header does. So does a cut given as
   frame 200 in place of 8 s, which hides that a caption starts at 8.12 s. Frame numbers are caught only
   once one of them, read as seconds, is 30 minutes past the episode.
5. **A flicker can stay with no word of it.** With `max_flicker_frames` at 11, captions at 1–4 and
   4.24–6.2 s over speech at 1–3 and 4.24–6.1 s get just "No findings", since closing the blank would make
   the first linger. This is an open question in NOTES.md.
6. **The advice is very long where rushed captions touch.** With 30 back-to-back captions of 2 s and 32
   characters, 20 tight gaps each repeat one list of 8 captions to cut. With 300, such a line is 4,000
   characters long, and with 3,000 the report is 129 MB. A pause in the speech ends such a run.
7. **Words are cut for a dash that isn't a speaker.** `Well... – I think that we should go home.` is told
   to lose 3 characters, though `Well... – I think / that we should go home.` fits.
8. **A second speaker after a sound isn't seen.** `- [gasps] - Who is that at the door?` is broken after
   its second dash, as in the bug above.
9. **Cutting what was asked can lead to being asked for more.** That happened in 426 of 170,000 small
   random episodes, and each of those also had a caption that needed an editor.
10. **A second `--retimed` can undo a finding or be refused.** A sign of 31 characters at 1–2.2 s must lose
    9, but after two rounds it's no longer rushed. And 4 of 3,395 random episodes that were in sync were
    found out of sync once retimed.
11. **Some text is misjudged.** `&amp;` and `<br>` count as they're spelled, and `He said 'the / dog ran
    too.'` has no awkward break.

### What was tried
- 170,000 random episodes of up to 7 captions, with varied limits, flickers, overlapping speech, signs and
  sounds. None panicked. Checked afresh, the retimed file never had a new fault, or one that retiming was
  said to mend. In 99,000 where each caption had speech of its own, a second round changed nothing.
- 6,000 episodes of up to 60 captions with slips in their sync, at seven frame rates from 1 to 50. The
  warning's count was always right, and the flicker limit changed no finding.
- 120,000 odd texts, with tone marks typed both ways, invisible characters, markup and emoji, and with the
  suggested breaks fed back in. The few differences were all in texts with control characters or emoji.
- Bad values of `max_flicker_frames`, odd CSV, files that were empty, cut short, doubled or linked, a full
  disk, and `--retimed` piped back in.
- The widest limits. With the lead, uncaptioned and linger limits all at 10,000, 300 captions take 6 s at
  25 fps and 36 s at 59.94. With the sample limits they take a fifth of a second at most.
