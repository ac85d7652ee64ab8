#!/usr/bin/env python3
# Runs the built program on 3,000 captions that were timed to another edit, whose shifts are known.
import random

from program import RATES, Caption, run, write_cuts, write_limits, write_speech, written

COUNT, PER_STRETCH = 3000, 100
HEADING = "Out of sync with the speech:\n"


def row(first, last, shift):
    how = f"{abs(shift):,} frames {'late' if shift < 0 else 'early'}" if shift else "in place"
    return f"  Captions {first} to {last}: {how}\n"


def shifted(caption, shift):
    return Caption(caption.start + shift, caption.end + shift, caption.text)


def write_speech_under(captions, fps):
    write_speech((written(start, fps), written(end, fps)) for start, end, _ in captions)


# Returns the captions on their speech, the same in the other edit, and the rows that list the shifts.
def two_edits(rng, second):
    shifts = [0, -60 * second, 60 * second]
    shifts += [rng.randint(-60 * second, 60 * second) for _ in range(COUNT // PER_STRETCH - len(shifts))]

    # Between two stretches, one edit or the other has a scene with no speech.
    heard, shown, now, rows = [], [], 4 * second, ""
    for previous, shift in zip([0] + shifts, shifts):
        now += max(shift - previous, 0)
        rows += row(len(shown) + 1, len(shown) + PER_STRETCH, shift)
        for _ in range(PER_STRETCH):
            end = now + rng.randint(3 * second // 2, 4 * second)
            heard.append(Caption(now, end, "Good morning, Tola!"))
            shown.append(shifted(heard[-1], -shift))
            now = end + rng.randint(2, second)
    return heard, shown, rows


def check_shifts(heard, shown, rows, fps):
    write_speech_under(heard, fps)
    listed = HEADING + rows + "\n"
    refusal = listed + "Run with --sync to move them, or with --as-timed to keep their times.\n"
    answer = run(shown, fps, max_seconds=2)
    assert answer == (1, refusal, ""), answer
    assert run(shown, fps, "--retimed") == (2, "", refusal)

    # At the shifted times they're in sync, and that's the answer that --sync gives.
    code, report, _ = run(heard, fps)
    assert code == 1 and not report.startswith(HEADING)
    assert run(shown, fps, "--sync") == (1, listed + report, "")
    assert run(shown, fps, "--sync", "--retimed") == run(heard, fps, "--retimed")


# The scene of captions 1551 to 1555 is cut from the picture. At 29.97, three of them happen to
# start with the speech that takes its place, so the five with no room come three captions later.
def check_cut_scene(heard, fps):
    lost, kept = heard[1555].start - heard[1550].start, 1550 if fps == "25" else 1553
    write_speech_under(heard[:1550] + [shifted(caption, -lost) for caption in heard[1555:]], fps)
    rows = row(1, kept, 0) + f"  Captions {kept + 1} to {kept + 5}: no room\n" + row(kept + 6, COUNT, -lost)
    assert run(heard, fps, "--sync") == (
        1, HEADING + rows + "\nLook for a cut scene near those with no room, or run with --as-timed.\n", "")


def main():
    write_limits()
    for fps in ("25", "29.97"):
        rng = random.Random(1)
        heard, shown, rows = two_edits(rng, second=round(RATES[fps]))
        write_cuts([caption.start + rng.randint(-9, 9) for caption in heard[::3]], fps)
        check_shifts(heard, shown, rows, fps)
        check_cut_scene(heard, fps)


main()
