#!/usr/bin/env python3
# Runs the built program on 3,000 crowded captions, and checks the retimed file against the
# spec's rules in exact arithmetic, using none of the program's code.
import json
import os
import random
import subprocess
import time
import unicodedata
from fractions import Fraction

COUNT, SPEED, LEAD_MS, GAP, MARGIN = 3000, 10, 250, 2, 8
WORDS = ["ọ̀rẹ́", "káàárọ̀", "ƙwallo", "Tọ́lá", "go", "mango"]


def clock(ms):
    return "%02d:%02d:%02d,%03d" % (ms // 3600000, ms // 60000 % 60, ms // 1000 % 60, ms % 1000)


def milliseconds(text):
    hours, minutes, seconds = text.replace(",", "").split(":")
    return int(hours) * 3600000 + int(minutes) * 60000 + int(seconds)


def write(name, text):
    with open(name, "w", encoding="utf-8") as file:
        file.write(text)


def run(captions, fps, *options):
    write("in.srt", "".join(
        f"{number}\n{clock(start)} --> {clock(end)}\n{text}\n\n"
        for number, (start, end, text) in enumerate(captions, 1)))
    began = time.time()
    done = subprocess.run(
        [os.environ["PROGRAM"], "in.srt", "--speech", "speech.csv", "--cuts", "cuts.txt",
         "--limits", "limits.json", "--language", "yo", "--age", "4-6", "--fps", fps, *options],
        capture_output=True, encoding="utf-8")
    assert done.returncode == (0 if options else 1), done.stderr
    print(f"{len(captions)} captions at {fps} took {time.time() - began:.1f} s")
    return done.stdout


def check(fps, rate):
    def frame(ms): return int(ms * rate / 1000 + Fraction(1, 2))
    def written(number): return int(number * 1000 / rate + Fraction(1, 2))

    rng = random.Random(1)
    captions, speech, cuts, now = [], [], set(), 1000
    for _ in range(COUNT):
        start, end = now, now + rng.randint(1500, 4000)
        now = end + rng.choice([40, 100, 300, 1500])
        words = " ".join(rng.choices(WORDS, k=rng.randint(1, (end - start) // 400)))
        text = unicodedata.normalize(rng.choice(["NFC", "NFD"]), words)
        shown = [written(frame(ms + rng.randint(-350, 350))) for ms in (start, end)]
        captions.append((*shown, text))
        speech.append((start, end))
        if rng.random() < 0.4:
            cuts.add(frame(start + rng.randint(-500, 500)))

    write("speech.csv", "start,end\n" + "".join(f"{a / 1000},{b / 1000}\n" for a, b in speech))
    write("cuts.txt", "".join(clock(written(cut)) + "\n" for cut in cuts))

    def is_near_cut(edge):
        return any(cut in cuts for cut in range(edge - MARGIN + 1, edge + MARGIN))

    def faults(timing, at):
        start_ms, end_ms, text = timing[at]
        start, end = frame(start_ms), frame(end_ms)
        letters = sum(not unicodedata.combining(c) for c in text)
        gap = start - frame(timing[at - 1][1]) if at else GAP
        return {name for name, holds in {
            "rushed": letters * rate > SPEED * (end - start),
            "early": speech[at][0] - start_ms > LEAD_MS,
            "overlap": gap < 0,
            "tight": 0 <= gap < GAP,
            "brief": written(end - start) < 1200,
            "start": is_near_cut(start) and start not in cuts,
            "end": is_near_cut(end) and cuts.isdisjoint(range(end, end + GAP + 1)),
        }.items() if holds}

    retimed = []
    for block in run(captions, fps, "--retimed").strip().split("\n\n"):
        _, times, text = block.split("\n")
        retimed.append((*map(milliseconds, times.split(" --> ")), text))

    assert [text for _, _, text in retimed] == [text for _, _, text in captions]
    for at, (start, end, _) in enumerate(retimed):
        assert (written(frame(start)), written(frame(end))) == (start, end), at
        assert faults(retimed, at) <= faults(captions, at), at
        if retimed[at] != captions[at]:
            assert not faults(retimed, at) & {"early", "overlap"}, at
            assert at + 1 == COUNT or end <= retimed[at + 1][0], at

    # The report has just the faults that are found here, and says rightly which retiming mends.
    titles = {"Rushed:": "rushed", "Early:": "early", "Overlap:": "overlap", "Tight gap:": "tight",
              "Too brief:": "brief", "Near a cut: it starts": "start", "Near a cut: it ends": "end"}
    reported, mended = set(), set()
    for line in run(captions, fps).splitlines():
        if line.startswith("Caption "):
            at = int(line.split()[1].rstrip(",")) - 1
        elif line.startswith("    Retiming suffices") and name:
            mended.add((at, name))
        elif line.startswith("  ") and not line.startswith("    "):
            name = next((titles[title] for title in titles if line[2:].startswith(title)), None)
            if name:
                reported.add((at, name))

    assert reported == {(at, name) for at in range(COUNT) for name in faults(captions, at)}
    assert reported - mended == {(at, name) for at in range(COUNT) for name in faults(retimed, at)}
    assert len(mended) > len(reported) / 2
    print(f"retiming mended {len(mended)} of {len(reported)} faults")

    # A mistyped hour makes one caption cover all the rest.
    run([(captions[0][0], 10 * 3600000, "Oops")] + captions[1:], fps)


write("limits.json", json.dumps({"yo": {"ages": {"4-6": {
    "characters_per_second": SPEED, "characters_per_line": 30, "max_lines": 2,
    "min_duration_ms": 1200, "max_duration_ms": 7000, "max_lead_ms": LEAD_MS,
    "max_uncaptioned_ms": 500, "max_linger_ms": 1000,
    "min_gap_frames": GAP, "cut_margin_frames": MARGIN}}}}))
check("25", Fraction(25))
check("23.976", Fraction(24000, 1001))
