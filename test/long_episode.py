#!/usr/bin/env python3
# Runs the built program on episodes of 3,000 crowded captions. It checks the report and the retimed
# file against the rules in README.md and NOTES.md, in exact arithmetic, with none of the program's code.
import bisect
import itertools
import math
import random
import re
import unicodedata
from collections import Counter, namedtuple
from fractions import Fraction

import program
from program import (GAP, LEAD_MS, LINGER_MS, LONGEST_MS, MARGIN, RATES, SHORTEST_MS, SPEED, UNCAPTIONED_MS,
                     Caption, write_cuts, write_limits, write_speech)

COUNT, FLICKER = 3000, 11
WORDS = ["ọ̀rẹ́", "káàárọ̀", "ƙwallo", "Tọ́lá", "go", "mango"]

# How the report words each fault. The group, if there is one, is how far it's past the limit.
WORDINGS = {
    "overlap": r"Overlap: it starts ([\d,]+)",
    "tight": r"Tight gap: it starts ([\d,]+)",
    "blank": r"Uncaptioned speech: the screen is blank before it for ([\d,]+)",
    "early": r"Early: it appears ([\d,]+)",
    "late": r"Uncaptioned speech: it appears ([\d,]+)",
    "leaves": r"Uncaptioned speech: it leaves ([\d,]+)",
    "lingers": r"Lingers: it stays ([\d,]+)",
    "start": r"Near a cut: it starts",
    "end": r"Near a cut: it ends",
    "brief": r"Too brief:",
    "long": r"Too long:",
    "rushed": r"Rushed:",
}

Utterance = namedtuple("Utterance", "start end start_ms")


def milliseconds(text):
    hours, minutes, seconds = text.replace(",", "").split(":")
    return int(hours) * 3600000 + int(minutes) * 60000 + int(seconds)


def common(a, b):
    return min(a.end, b.end) - max(a.start, b.start)


def length(span):
    return span.end - span.start


class Episode:
    # In a mixed episode, captions may share speech, hold several utterances, miss theirs or have
    # none, and some speech has no caption. Otherwise each has one utterance of its own.
    def __init__(self, fps, is_mixed):
        self.fps, self.rate = fps, RATES[fps]
        self.uncaptioned, self.linger, self.longest = (
            self.frames_within(ms) for ms in (UNCAPTIONED_MS, LINGER_MS, LONGEST_MS))
        self.shortest = self.frames_within(SHORTEST_MS - 1) + 1

        rng = random.Random(1)
        self.captions, said, self.cuts, now = [], [], set(), 3000
        while len(self.captions) < COUNT:
            kind = rng.choice(["plain"] * 6 + ["shared", "shared", "two", "sign", "sound", "missed",
                                               "astray", "lengthy", "word"]) if is_mixed else "plain"
            start = now
            end = now + rng.randint(*{"lengthy": (6500, 8500), "word": (200, 900)}.get(kind, (1500, 4000)))
            now = end + rng.choice([40, 100, 300, 1500])
            if kind == "shared" and said:
                said[-1] = (said[-1][0], end)
            elif kind == "two":
                said += [(start, start + 500), (start + 700, end)]
            elif kind not in ("sign", "sound"):
                said.append((start, end))

            words = " ".join(rng.choices(WORDS, k=rng.randint(1, max((end - start) // 400, 1))))
            text = unicodedata.normalize(rng.choice(["NFC", "NFD"]), words)
            slip = 1500 if kind in ("astray", "word") else 350
            first, last = (self.frame(ms + rng.randint(-slip, slip)) for ms in (start, end))
            if kind != "missed":
                self.captions.append(
                    Caption(first, max(last, first + 1), f"[{text}]" if kind == "sound" else text))
            if rng.random() < 0.4:
                self.cuts.add(self.frame(start + rng.randint(-500, 500)))

        self.captions.sort(key=lambda caption: caption[:2])
        self.speech = [Utterance(self.frame(a), self.frame(b), a) for a, b in said]
        write_speech(said)
        write_cuts(self.cuts, fps)

    def frame(self, ms):
        return math.floor(ms * self.rate / 1000 + Fraction(1, 2))

    def written(self, frame):
        return program.written(frame, self.fps)

    def frames_within(self, ms):
        return next(count for count in itertools.count() if self.written(count + 1) > ms)

    def times(self, span):
        return program.times(span, self.fps)

    def run(self, captions, *options):
        done = program.run(captions, self.fps, *options)
        assert done.code == (0 if options else 1), done.stderr
        return done

    # Returns the retimed captions, and what was written on standard error.
    def retimed(self, captions):
        found, done = [], self.run(captions, "--retimed")
        for number, block in enumerate(done.stdout.strip().split("\n\n"), 1):
            label, times, text = block.split("\n")
            found.append(Caption(*(self.frame(milliseconds(t)) for t in times.split(" --> ")), text))
            assert (label, times) == (str(number), self.times(found[-1])), "not on whole frames"
        return found, done.stderr

    # Returns the positions of each caption's utterances. The speech here never overlaps itself.
    def match(self, captions):
        speech, second = self.speech, math.ceil(self.rate)
        starts, ends = [said.start for said in speech], [said.end for said in speech]
        own, taken = [[] for _ in captions], set()
        for step in ("main", "covered", "nearest"):
            for caption, mine in zip(captions, own):
                if caption.text.startswith("["):
                    continue
                shares = {at: common(caption, speech[at]) for at in range(
                    bisect.bisect_left(ends, caption.start - second),
                    bisect.bisect_right(starts, caption.end + second))}
                if step == "main":
                    found = [at for at, share in shares.items() if share > self.uncaptioned
                             or 2 * share >= min(length(caption), length(speech[at]))]
                elif step == "covered":
                    found = [at for at in shares if at not in taken and 2 * shares[at] > length(speech[at])]
                else:
                    found = [at for at in shares if at not in taken and not mine]
                if step != "covered" and found:
                    found = [max(found, key=shares.get)]
                mine[:] = sorted(mine + found)
                taken.update(found)
        return own

    def is_near_cut(self, edge, may_precede_by):
        return (self.cuts.isdisjoint(range(edge, edge + may_precede_by + 1))
                and not self.cuts.isdisjoint(range(edge - MARGIN + 1, edge + MARGIN)))

    # Measures each fault that `timing` has, by the limits that the times in `given` set.
    def faults(self, given, timing):
        own, opener, closer = self.match(given), {}, {}
        mid_speech, resumers, resumed_at = set(), set(), {}
        for at, mine in enumerate(own):
            for said in mine:
                if closer.get(said) == at - 1:
                    mid_speech.add(at)
                elif said in closer:
                    resumers.add(at)
                    resumed_at[closer[said]] = given[at].start
                opener.setdefault(said, at)
                closer[said] = at

        found, cleared = {}, None
        for at, (was, caption, mine) in enumerate(zip(given, timing, own)):
            start, end, text = caption
            carries_on = any(opener[said] < at for said in mine)
            finished = [self.speech[said].end for said in mine if closer[said] == at]
            earliest = was.start if carries_on or not mine else 0
            words_begin = due = was.start
            if mine:
                first = self.speech[mine[0]]
                lead = self.frame(first.start_ms - LEAD_MS) - 1
                while first.start_ms - self.written(lead) > LEAD_MS:
                    lead += 1
                earliest = max(earliest, lead)
                words_begin = max(first.start, was.start) if carries_on else first.start
                due = first.start if opener[mine[0]] == at else words_begin
            words_end = max(finished + ([] if mine and len(finished) == len(mine) else [was.end]))
            gap = GAP if cleared is None else start - cleared
            cleared = max(cleared or 0, end)
            letters = sum(not unicodedata.combining(c) for c in text)
            found.update({(at, name): int(over) for name, over in {
                "overlap": -gap,
                "tight": GAP - gap if gap >= 0 else 0,
                "blank": gap - self.uncaptioned if at in mid_speech else 0,
                "early": earliest - start,
                "late": start - min(due + self.uncaptioned, max(was.start, lead) if at in resumers else math.inf),
                "leaves": max(finished + [resumed_at.get(at, 0)]) - end - self.uncaptioned,
                "lingers": end - max(words_end + self.linger, words_begin + self.shortest),
                "start": self.is_near_cut(start, 0),
                "end": self.is_near_cut(end, GAP),
                "brief": self.shortest - length(caption),
                "long": length(caption) - self.longest,
                "rushed": math.ceil(letters - SPEED * length(caption) / self.rate),
            }.items() if over > 0})
        return found


# Returns each timing fault's stated size and its verdict, the speech that has no caption, and the
# suggested timings.
def read_report(report):
    findings, missed, suggested = {}, [], {}
    for line in report.splitlines():
        if title := re.match(r"Caption (\d+),", line):
            at = int(title[1]) - 1
        elif title := re.match(r"Speech, (.*)", line):
            missed.append(title[1])
        elif timing := re.match(r"  Caption (\d+): (.* --> \S*), frames (\d+) to (\d+) ", line):
            suggested[int(timing[1]) - 1] = (timing[2], int(timing[3]), int(timing[4]))
        elif re.match(r"  \S", line):
            name, size = next(((name, found.lastindex and int(found[1].replace(",", ""))) for name in WORDINGS
                               if (found := re.match(WORDINGS[name], line[2:]))), (None, None))
        elif line.startswith("    ") and ": " in line and name:
            assert (at, name) not in findings, line
            findings[at, name] = (size, line.strip())
    return findings, missed, suggested


# Returns the retimed captions, and the faults that they had and have.
def check(episode, captions):
    retimed, warning = episode.retimed(captions)
    own = episode.match(captions)
    before, after = episode.faults(captions, captions), episode.faults(captions, retimed)
    assert [caption.text for caption in retimed] == [caption.text for caption in captions]
    assert episode.match(retimed) == own
    for fault, over in after.items():
        assert over <= before.get(fault, 0), fault
    for fault, over in episode.faults(retimed, retimed).items():
        assert over <= after.get(fault, 0), fault

    moved = [at for at in range(COUNT) if retimed[at] != captions[at]]
    for at in moved:
        assert (at, "early") not in after and (at, "overlap") not in after, at
        assert at + 1 == COUNT or retimed[at].end <= retimed[at + 1].start, at
        if own[at]:
            first_word_ms = min(episode.speech[said].start_ms for said in own[at])
            assert first_word_ms - episode.written(retimed[at].start) <= LEAD_MS, at

    # The report has just the faults that are found here, and says rightly which retiming mends.
    report = episode.run(captions).stdout
    findings, missed, suggested = read_report(report)
    assert findings.keys() == before.keys(), findings.keys() ^ before.keys()
    for (at, name), (size, verdict) in findings.items():
        assert size in (None, before[at, name]), (at, name)
        assert verdict.startswith("Retiming suffices") == ((at, name) not in after), (at, name)
        if name == "rushed" and (cut := re.match(r"Needs fewer words: cut (\d+)", verdict)):
            assert int(cut[1]) >= after[at, name], at

    left = len(after) + len(missed) + len(re.findall(r"^  (Long line|Too many lines|Awkward break):", report, re.M))
    assert warning == f"subcheck: findings that retiming leaves: {left}. Run without --retimed to see them.\n"

    taken = {said for mine in own for said in mine}
    assert missed == [episode.times(said) for at, said in enumerate(episode.speech) if at not in taken]
    assert suggested == {at: (episode.times(retimed[at]), *retimed[at][:2]) for at in moved}
    print(f"retiming mended {len(before) - len(after)} of {len(before)} faults")
    return retimed, before, after


def without_timings(report):
    return [line for line in report.splitlines() if not re.match(r"  Caption \d+: ", line)]


# Checks the episode again with max_flicker_frames. `unclosed` is how it's retimed without that.
def check_flickers(episode, unclosed, is_plain):
    report = episode.run(episode.captions).stdout
    write_limits(max_flicker_frames=FLICKER)
    closed, before, after = check(episode, episode.captions)
    assert without_timings(episode.run(episode.captions).stdout) == without_timings(report)

    flickers = {at for at in range(COUNT - 1) if GAP < unclosed[at + 1].start - unclosed[at].end <= FLICKER}
    all_closed = [caption._replace(end=unclosed[at + 1].start - GAP) if at in flickers else caption
                  for at, caption in enumerate(unclosed)]
    assert all(closed[at] in (unclosed[at], all_closed[at]) for at in range(COUNT))
    left = {at for at in flickers if closed[at] == unclosed[at]}
    print(f"{len(flickers) - len(left)} of {len(flickers)} flickers were closed")
    assert 0 < len(left) < len(flickers) / 2

    # Here only a fault can keep a flicker open.
    if is_plain:
        assert left == flickers & {
            at for (at, name), over in episode.faults(episode.captions, all_closed).items()
            if name in ("overlap", "early", "end") or (at, name) not in after or over > before[at, name]}
        assert episode.retimed(closed)[0] == closed, "a second round moved something"
    write_limits()


write_limits()

for fps in ("25", "23.976"):
    episode = Episode(fps, is_mixed=False)
    retimed, before, after = check(episode, episode.captions)
    assert len(after) < len(before) / 2
    assert episode.retimed(retimed)[0] == retimed, "a second round moved something"
    if fps == "25":
        check_flickers(episode, retimed, is_plain=True)

    # A mistyped hour makes one caption cover all the rest.
    check(episode, [Caption(episode.captions[0].start, episode.frame(10 * 3600000), "Oops")]
          + episode.captions[1:])

for fps in ("25", "29.97", "59.94"):
    episode = Episode(fps, is_mixed=True)
    retimed, before, after = check(episode, episode.captions)
    if fps == "29.97":
        check_flickers(episode, retimed, is_plain=False)

    # Every kind of fault comes up and is mended somewhere, and most kinds are also left somewhere.
    had, left = (Counter(name for _, name in faults) for faults in (before, after))
    assert all(had[name] > left[name] for name in WORDINGS) and len(left) >= 10, (had, left)
