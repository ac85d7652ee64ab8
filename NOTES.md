# Notes

## Open questions
- **Which speech is a caption's?** The spec gives speech times and no words, so the two are matched
  by time. A caption that sits on somebody else's line is taken to be that line's.
- **Where do the words of a caption begin, if it carries on a line from an earlier caption?** The
  speech times don't say, so such a caption is never moved earlier. The same goes for one that has no
  speech, such as a sign.
- **What if neither retiming nor fewer words would help?** The spec names only those two. A missing
  caption, or one that has to be split, is reported as needing an editor.

## Rules that must always hold
1. A letter with its tone marks counts as one character, however it was typed.
2. Suggested timings are whole frames, and a retimed caption never overlaps another.
3. If I take all the suggested timings, no fault appears and none gets worse.
4. No caption is proposed to appear before the allowed lead on its speech.
5. When I'm told that retiming suffices, the suggested timings do mend that fault.
6. When I'm told how many characters must go, cutting that many is enough, and nobody is asked to cut
   words where retiming would have done.
