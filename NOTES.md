# Notes

## Open questions
- **Which speech is a caption's?** The spec gives speech times and no words, so the two are matched
  by time. A caption that sits on somebody else's line is taken to be that line's. So if "Hi!" stays on
  into the next sentence, that sentence's own caption can be late and get no finding. Word times, or a
  caption's number in each row of speech, would settle it.
- **Where do the words of a caption begin, if it carries on a line from an earlier caption?** The
  speech times don't say, so its present start stands in. Such a caption is never moved earlier, and is
  delayed by `max_uncaptioned_ms` at most. The same goes for one that has no speech, such as a sign.
  A run can't tell that a file was retimed before, so each round of `--retimed` grants that afresh.
- **What if neither retiming nor fewer words would help?** The spec names only those two. A missing
  caption, or one that has to be split, is reported as needing an editor.
- **What if an overlap or an early start can't be mended without a new fault?** Then no timing is
  suggested for that caption, and its finding says what it needs. If that's an editor, its other timing
  faults wait for the editor too. `--retimed` leaves it as it was, and still exits with 0 and no warning.
- **What if a cut frees time that two faults could use?** The number is enough for the fault that asked
  for it. But each run plans afresh, so while a fault nearby still needs an editor, the next run may give
  that one the time instead, if that leaves no more wrong. Doing the editor's work first avoids this.
- **Should one caption's number count on another's cut?** It doesn't, so that each can be made alone.
  Where one cut frees time for a neighbor, the neighbor is then asked for more than it has to lose.
- **Should cuts that miss the whole episode be refused?** They aren't. If they're frame numbers, which
  are read as seconds, or timecodes from 10:00:00:00, no caption is near one and nothing is said.
- **Do round brackets mark a sound?** Not here, since they can mark a whisper. So "(door slams)" passes
  for the caption of any speech under it.

## Rules that must always hold
1. A letter with its tone marks counts as one character, however it was typed.
2. Suggested timings are whole frames, and a retimed caption never overlaps another.
3. If I take all the suggested timings, no fault appears and none gets worse.
4. No caption is proposed to appear before the allowed lead on its speech.
5. When I'm told that retiming suffices, the suggested timings do mend that fault.
6. When I'm told how many characters must go, cutting that many is enough, and nobody is asked to cut
   words where retiming would have done. That means one round of retiming, from the times in my file,
   within the limits on a move that README.md and the rules below give.
7. Where each caption has speech of its own, retiming the retimed subtitles changes nothing.

## Other rules
- A caption belongs to the utterance that it overlaps most, unless it barely touches it. It also takes
  any other that it covers most of, if no caption has that. Failing those, it takes the nearest
  uncaptioned one within a second.
- A caption whose words are all in square brackets describes sounds, and captions no speech.
- Speech is uncaptioned while only some other caption is shown, such as a sound's. The caption that
  takes it up again isn't delayed, and the finding goes under the one before.
- An utterance with no caption is reported however short it is.
- Retiming keeps each caption's order and speech, and takes no more of an uncaptioned utterance's time.
  A caption that's on its speech is never moved off it. One that has missed its speech isn't moved
  onto it just so that a neighbor can come near that speech without taking it.
- Where another line talks over a caption's speech, and the caption starts nearer to that one, it isn't
  moved ahead of the lead on that line, or further ahead. If that leaves it late, it needs an editor.
- An edge is moved back by more than a minute only to come near one of that caption's own limits.
- A caption on a brief word doesn't linger until it has had the minimum duration.
- A caption may cross a cut. It may end on a cut or up to the minimum gap before it. An edge that's
  moved never lands too near a cut.
- What a neighbor "could spare by itself" moves no third caption, so the plan may find more.
- A dash that starts a line or follows a sentence is a new speaker. If the breaks have to move, each
  speaker gets a line.
- A break after a hyphen and before a small letter is inside a word. Rejoining it keeps the hyphen.
- Listed words match in any case, but their tone marks count. An apostrophe is part of a word,
  whether it's straight or curly, unless it follows punctuation.
- Repeated spaces of any kind count once. Invisible characters change no finding, and the report
  leaves them out. No new break is put at a no-break space.
- Lines end in LF or CR LF. A file whose lines end in CR alone is bad input.
- Captions may be in any order in their file. One with no text, with another's number, or that doesn't
  end after it starts, is bad input.
