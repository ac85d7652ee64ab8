# Notes

## Rules that must always hold
1. A letter with its tone marks counts as one character, however it was typed.
2. Suggested timings are whole frames, and a retimed caption never overlaps another.
3. If I take all the suggested timings, no fault appears, none gets worse, and every caption still
   has the same speech.
4. No caption is proposed to appear before the allowed lead on its speech.
5. When I'm told that retiming suffices, the suggested timings do mend that fault.
6. When I'm told how many characters must go, cutting that many is enough, and nobody is asked to cut
   words where retiming would have done. That means one round of retiming, from the times in my file,
   within the limits on a move that README.md and the rules below give.
7. Where each caption has speech of its own, retiming the retimed subtitles changes nothing.
8. No suggested line break would itself be reported as awkward.
9. `--retimed` warns exactly when the report has a finding that retiming doesn't mend.
10. Syncing loses no caption, changes no caption's words, length or order, and makes no overlap or
    tight gap, nor worsens one.
11. Unless I give `--as-timed`, no advice or retiming comes from times that were found out of sync.
12. Shifted captions are in sync when checked again, unless the 60 seconds held them back.
13. Closing a flicker moves no caption's start, and shortens no caption. It's part of the suggested
    timings, so a flicker stays if closing it would break any of rules 2 to 7 and 9.
14. `max_flicker_frames` changes only the suggested timings, and never a finding, the summary, the
    warning or the exit code. Without it, no flicker is closed.
15. A suggested layout keeps every word as it's spelled, and never puts two speakers on one line, unless
    a no-break space joins them. No break is put at one of those, even before a speaker's dash.

With `--sync`, the rules for retiming (2 to 7) count from the shifted times. So a caption that's still
early or in an overlap there gets its usual finding.

## Other rules

### Reading the files
- Lines end in LF or CR LF. A file whose lines end in CR alone is bad input.
- Captions may be in any order in their file. One with no text, or that doesn't end after it starts, is
  bad input.
- A position's four fields are in capitals and in order. Any spaces or tabs may part them, and are kept.
- Repeated spaces of any kind count once. Invisible characters change no finding, and the report leaves
  them out.
- A blank row of speech is skipped above the header too.
- The 10 minutes for a row of speech and the 30 for a cut go by the times as they're written, to the
  millisecond. With no captions and no speech, no cut is too far off.

### Matching captions with speech
- A caption belongs to the utterance that it overlaps most, unless it barely touches it. It also takes
  any other that it covers most of, if no caption has that. Failing those, it takes the nearest
  uncaptioned one within a second. So if "Hi!" stays on into the next sentence, that sentence's own
  caption can be late and get no finding.
- An utterance with no caption is reported however short it is.
- Speech is uncaptioned while only some other caption is shown, such as a sound's. The caption that
  takes it up again isn't delayed, and the finding goes under the one before.

### Timing
- A caption on a brief word doesn't linger until it has had the minimum duration.
- A caption may cross a cut. It may end on a cut or up to the minimum gap before it. An edge that's
  moved never lands too near a cut.
- Retiming keeps the captions' order, and takes no more of an uncaptioned utterance's time. A caption
  that's on its speech is never moved off it.
- Where another line talks over a caption's speech, and the caption starts nearer to that one, it isn't
  moved ahead of the lead on that line, or further ahead. If that leaves it late, it needs an editor.
- An edge is moved back by more than a minute only to come near one of that caption's own limits.
- If an overlap or an early start can't be mended without a new fault, no timing is suggested for that
  caption, and `--retimed` leaves it as it was. Its finding says what it needs. If that's an editor, its
  other timing faults wait for the editor too.
- What a neighbor "could spare by itself" moves no third caption, so the plan may find more.
- A number to cut is enough for the fault that asked for it, and counts on no other caption's cut. So it
  can be more than a fresh run would ask, where a neighbor's cut frees time. It can also be more where
  retiming only lessens a neighbor's fault that needs an editor, since the timing for fewer words makes
  no fault worse than it is before flickers are closed. A fresh run may give the freed time to a fault
  nearby that still needs an editor, if that leaves no more wrong.
- A flicker is a blank on a clear screen, and is closed all the way or not at all. The limits on a move
  win over closing it, including `max_linger_ms` for a sound, a sign or the first part of a sentence. An
  uncaptioned utterance's time is counted from the timing before closing. Closing may give back what
  retiming took off a fault that it couldn't mend, up to what the file had.

### Line breaks
- A dash that starts a line or follows a sentence is a new speaker. In a caption that starts with a dash,
  so is one after ], ), ♪ or ♫. Closing quotes (" ” ' ’ »), spaced or not, may come between in either case.
  A break before a speaker's dash is fair, whatever the lists say.
- A listed word matches in any case, but its tone marks count. An apostrophe, straight or curly, is part
  of a word unless it closes a quote after punctuation. An entry's own dash or ellipsis is matched with
  the rest of it, and one at its edge also parts it from its neighbor, so "then..." is found in
  "then...I". If several entries match, the finding names the one with the most letters, and then the
  least punctuation. A rejoined word doesn't start a suggested line if its first part is listed.
- A break after a hyphen isn't inside a word if a space or punctuation comes just before the hyphen.
- A suggested break falls only at a space or where there was a break. Every suggested line has a letter
  or digit, unless its speaker's whole text has none, even where that means cutting characters.

### The sync
- A sync goes by frames. Its 60 seconds are 60 times the rounded frame rate, so 1,800 frames at 29.97,
  and its distances are to the frame that's nearest to a start of speech.
- The waiver for an unshifted caption is measured as an early or late start is: the lead from the
  speech's own time, and `max_uncaptioned_ms` in whole frames from its nearest frame.
- Captions that are joined by a chain of overlaps share a shift. Those that only touch needn't.
- The frames shifted in all are added up caption by caption. If syncs still tie, then working back from
  the last stretch, each ends on the earliest frame that it can, then ends with the earliest caption,
  and then begins with the earliest.
- Each run judges the sync afresh. If retiming has tipped a close call, a second `--retimed` is refused,
  which moves nothing. A second `--sync --retimed` shifts those captions, and retimes from there.
- In the list of shifts, a count of frames has commas, as in a finding, and a caption's number has none.
