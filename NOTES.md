# Notes

## Rules that must always hold
1. A letter with its tone marks counts as one character, however it was typed.
2. Suggested timings are whole frames, and a retimed caption never overlaps another.
3. If I take all the suggested timings, no fault appears, none gets worse, and every caption still
   has the same speech.
4. No caption is proposed to appear before the allowed lead on its speech.
5. When I'm told that retiming suffices, the suggested timings do mend that fault.
6. When I'm told how many characters must go, cutting that many is enough, and nobody is asked to cut
   words where retiming would have done. That means one round of retiming, from the times in my file,
   within the limits on a move that README.md and the rules below give.
7. Where each caption has speech of its own, retiming the retimed subtitles changes nothing.
8. No suggested line break would itself be reported as awkward.
9. `--retimed` warns exactly when the report has a finding that retiming doesn't mend.
10. Syncing loses no caption, changes no caption's words, length or order, and makes no overlap or
    tight gap, nor worsens one.
11. Unless I give `--as-timed`, no advice or retiming comes from times that were found out of sync.
12. Shifted captions are in sync when checked again, unless the 60 seconds held them back.
13. Closing a flicker moves no caption's start, and shortens no caption.
14. `max_flicker_frames` changes only the suggested timings, and never a finding, the summary, the
    warning or the exit code. Without it, no flicker is closed.
15. A suggested layout keeps every word as it's spelled, and never puts two speakers on one line, unless
    a no-break space joins them. No break is put at one of those, even before a speaker's dash.

A closed flicker is part of the suggested timings, so rules 2 to 7 and 9 hold of it too. Where closing one
would break any of them, it stays.

With `--sync`, the rules for retiming (2 to 7) count from the shifted times. So a caption that's still
early or in an overlap there gets its usual finding.

## Other rules
- Captions and speech are matched by time alone. A caption that sits on somebody else's line is taken
  to be that line's. So if "Hi!" stays on into the next sentence, that sentence's own caption can be
  late and get no finding.
- A caption belongs to the utterance that it overlaps most, unless it barely touches it. It also takes
  any other that it covers most of, if no caption has that. Failing those, it takes the nearest
  uncaptioned one within a second.
- Round brackets can mark a whisper, so "(door slams)" isn't a sound's caption, and passes for the caption
  of any speech under it.
- Speech is uncaptioned while only some other caption is shown, such as a sound's. The caption that
  takes it up again isn't delayed, and the finding goes under the one before.
- An utterance with no caption is reported however short it is.
- Retiming keeps each caption's order and speech, and takes no more of an uncaptioned utterance's time.
  A caption that's on its speech is never moved off it.
- Where another line talks over a caption's speech, and the caption starts nearer to that one, it isn't
  moved ahead of the lead on that line, or further ahead. If that leaves it late, it needs an editor.
- A caption that carries on a line from an earlier one, or has no speech, is never moved earlier, and
  is delayed by `max_uncaptioned_ms` at most. Each round of `--retimed` grants that afresh.
- An edge is moved back by more than a minute only to come near one of that caption's own limits.
- A caption on a brief word doesn't linger until it has had the minimum duration.
- A caption may cross a cut. It may end on a cut or up to the minimum gap before it. An edge that's
  moved never lands too near a cut.
- What neither retiming nor fewer words would help, such as a missing caption or one that has to be
  split, needs an editor.
- If an overlap or an early start can't be mended without a new fault, no timing is suggested for that
  caption, and `--retimed` leaves it as it was. Its finding says what it needs. If that's an editor, its
  other timing faults wait for the editor too.
- A number to cut is enough for the fault that asked for it. But each run plans afresh, so it may give
  the time that was freed to a fault nearby that still needs an editor, if that leaves no more wrong.
- No caption's number counts on another's cut, so that each can be made alone. Where one cut frees time
  for a neighbor, the neighbor is asked for more than it then has to lose.
- The timing for fewer words makes no timing fault worse than the suggested timings leave it, before any
  flicker is closed. So where those only lessen a fault that still needs an editor, a neighbor can be
  asked for more characters than a fresh run would need. Its number is still enough.
- A flicker is closed all the way or not at all. A blank begins when the screen is clear, so there's none
  under a caption that stays on.
- The lesser limits on a move win over closing a flicker. So it stays if closing it would move an end
  that's too near a cut to another such frame, move a caption off its speech, or extend a sound, a sign or
  the first part of a sentence by more than `max_linger_ms`. It also stays if closing it would take more of
  an uncaptioned utterance's time, counted from the timing before closing.
- Closing a flicker may give back what retiming took off a fault that it couldn't mend, such as a caption
  that's too long, as long as that's no worse than in the file. A fault that was mended stays mended.
- What a neighbor "could spare by itself" moves no third caption, so the plan may find more.
- A dash that starts a line or follows a sentence is a new speaker. In a caption that starts with a dash,
  so is one after ], ), ♪ or ♫. Closing quotes (" ” ' ’ »), spaced or not, may come between in either case.
  If the breaks have to move, each speaker gets a line. A speaker's dash at a line's end is awkward.
- Every suggested line has a letter or digit, unless its speaker's whole text has none, even where that
  means cutting characters. A wordless line in the file is no finding.
- A break after a hyphen isn't inside a word if a space or punctuation comes just before the hyphen, or
  anything but a letter comes next.
- Listed words match in any case, but their tone marks count. An apostrophe is part of a word,
  whether it's straight or curly, unless it closes a quote after punctuation.
- A list's entry that has a dash or an ellipsis in it still matches that whole text. One at the entry's
  edge also parts it from its neighbor, so "then..." is found in "then...I".
- If several entries match at a break, the finding names the one with the most letters, and then the
  least punctuation. A break before a speaker's dash is fair whatever the lists say.
- A suggested break falls only at a space or where there was a break, never at an unspaced dash or
  ellipsis.
- Repeated spaces of any kind count once. Invisible characters change no finding, and the report
  leaves them out. No new break is put at a no-break space.
- The 10 minutes for a row of speech and the 30 for a cut go by the times as they're written, to the
  millisecond. With no captions and no speech, no cut is too far off.
- A position's four fields are in capitals and in order. Any spaces or tabs may part them, and are kept.
- A blank row of speech is skipped above the header too.
- Lines end in LF or CR LF. A file whose lines end in CR alone is bad input.
- Captions may be in any order in their file. One with no text, with another's number, or that doesn't
  end after it starts, is bad input.
- A sync goes by frames. Its 60 seconds are 60 times the rounded frame rate, so 1,800 frames at 29.97,
  and its distances are to the frame that's nearest to a start of speech.
- The waiver for an unshifted caption is measured as an early or late start is: the lead from the
  speech's own time, and `max_uncaptioned_ms` in whole frames from its nearest frame.
- Captions that are joined by a chain of overlaps share a shift. Those that only touch needn't.
- The frames shifted in all are added up caption by caption. If syncs still tie, then working back from
  the last stretch, each ends on the earliest frame that it can, then ends with the earliest caption,
  and then begins with the earliest.
- Each run judges the sync afresh. If retiming has tipped a close call, a second `--retimed` is refused,
  which moves nothing. A second `--sync --retimed` shifts those captions, and retimes from there.
- In the list of shifts, a count of frames has commas, as in a finding, and a caption's number has none.
