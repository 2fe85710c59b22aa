"""Runs the example, and reads what it prints and writes.

Usage: theater_tests.py THEATER [slow]
"""
import math
import os
import re
import struct
import subprocess
import sys
import tempfile
import wave

THEATER = os.path.abspath(sys.argv[1])
RATE = 8000


def chunk(name, body):
    return name + struct.pack("<I", len(body)) + body + b"\0" * (len(body) % 2)


def wav(samples, rate=RATE, encoding=1, channels=1, bits=16, extension=b""):
    form = struct.pack("<HHIIHH", encoding, channels, rate, 2 * rate, 2, bits) + extension
    data = struct.pack(f"<{len(samples)}h", *samples)
    chunks = chunk(b"JUNK", b"odd") + chunk(b"fmt ", form) + chunk(b"data", data)
    return chunk(b"RIFF", b"WAVE" + chunks + chunk(b"LIST", b"INFO"))


def run(*words):
    return subprocess.run([THEATER, *words], capture_output=True, text=True)


def play(contents, *words, name="actor.WAV"):
    with open(name, "wb") as file:
        file.write(contents)
    return run(*words, name)


def count_wall_echoes(report):
    """The wall is 10 m behind the source, so a seat's first echo is about 58 ms late."""
    return len(re.findall(r"with the wall.*\n +echo (57|58|59|60) ms later", report))


def heard(row, staging):
    with wave.open(f"voice-row-{row}-{staging}-wall.wav") as file:
        assert (file.getnchannels(), file.getsampwidth(), file.getframerate()) == (1, 2, RATE)
        count = file.getnframes()
        return struct.unpack(f"<{count}h", file.readframes(count))


def peak(samples):
    return max(map(abs, samples))


def test_report():
    ran = run("50")
    assert ran.returncode == 0 and ran.stdout.count("first arrival") == 6
    assert count_wall_echoes(ran.stdout) == 3
    assert not re.search(r"without the wall.*\n?.*echo", ran.stdout)

    # 400 ms is 3,920 ticks, and each takes two bytes after the header.
    assert os.path.getsize("row-12-with-wall.wav") == 44 + 2 * 3920
    assert os.path.getsize("wave.ppm") > 0

    # There are no voice files unless a recording is given.
    assert not os.path.exists("voice-row-12-with-wall.wav")


def test_refused_settings():
    usage = "Usage: theater [CELL_MM [PITCH_HZ]] [VOICE.wav]"
    for words, status, message in [
        ("abc", 2, usage),
        ("25 x", 2, usage),
        ("0", 1, "theater: a cell must be from 1 to 17150 mm wide"),
        ("25 0", 1, "theater: the pitch must be at least 1 Hz"),
        ("50 344", 1, "theater: the pitch is too high for the grid, which carries up to 343 Hz"),
        ("2000", 1, "theater: the wall is thinner than a cell"),
    ]:
        ran = run(*words.split())
        assert (ran.returncode, ran.stdout, ran.stderr) == (status, "", message + "\n"), words


def test_click():
    report = run("50").stdout
    ran = play(wav([-32768] + [0] * 99), "50")
    assert ran.returncode == 0 and ran.stdout.startswith(report)
    assert "on site, from 43 to 686 Hz" in ran.stdout

    # There's one gain, so only the loudest file reaches 0.9, and further rows are fainter.
    sounds = [heard(row, staging) for staging in ("without", "with") for row in (1, 12, 23)]
    assert all(len(sound) == 100 + RATE * 4 // 10 for sound in sounds)
    assert max(map(peak, sounds)) == round(0.9 * 32767)
    assert peak(sounds[0]) > peak(sounds[1]) > peak(sounds[2])

    # Row 12 is 17.6 m away, so the direct sound peaks 4.8 + 51.2 ms after tick 0, just before the
    # ground's reflection. A click that's cut off near 800 Hz is about 0.2 high at a meter.
    bare, walled = sounds[1], sounds[4]
    direct = min(bare[: 58 * 8])
    gain_db = float(ran.stdout.split()[-2])
    assert abs(bare.index(direct) / 8 - 56) < 0.5
    assert abs(20 * math.log10(-direct / 32767 / (0.2 / 17.6)) - gain_db) < 2
    assert peak(bare[110 * 8 :]) < peak(bare) / 10 and peak(walled[110 * 8 :]) > peak(bare) / 4


def test_listening_for_longer():
    # At 100 Hz, the theater can be played after 587 ms, or 2,876 ticks.
    extension = struct.pack("<HHIH14x", 22, 16, 4, 1)
    assert play(wav([], encoding=0xFFFE, extension=extension), "100", "100").returncode == 0
    assert heard(12, "with") == (0,) * 4696


def test_refused_recordings():
    for contents, reason in [
        (b"Friends, Romans, countrymen", "isn't a WAV file"),
        (wav([1, 2], channels=2), "isn't 16-bit mono"),
        (wav([1, 2], bits=8), "isn't 16-bit mono"),
        (wav([1, 2], encoding=3), "isn't 16-bit mono"),
        (wav([1] * 100)[:-50], "ends too soon"),
        (wav([1, 2])[:40], "ends too soon"),
        (wav([1, 2], rate=4115), "at least 4116 samples a second"),
    ]:
        ran = play(contents)
        assert ran.returncode == 1 and reason in ran.stderr and ran.stdout == "", reason


def test_telephone_band():
    ran = play(wav([16384], rate=16000), "10", name="actor.wav")
    assert ran.returncode == 0 and count_wall_echoes(ran.stdout) == 3
    assert "from 214 to 3430 Hz" in ran.stdout


def test_pitch_too_high_to_compare():
    # The highest pitch that 7 mm cells carry is 2,450 Hz.
    ran = run("7")
    assert ran.returncode == 0 and "A clap at 2417 Hz" in ran.stdout
    assert ran.stdout.count("first arrival") == 6

    ran = run("7", "2450")
    assert ran.returncode == 0 and "echoes need 2417 Hz or less" in ran.stderr
    assert ran.stdout.count("first arrival") == 0 and ran.stdout.count("the wall changes") == 3


QUICK = [
    test_report,
    test_refused_settings,
    test_click,
    test_listening_for_longer,
    test_refused_recordings,
]
SLOW = [test_telephone_band, test_pitch_too_high_to_compare]

# The example writes to the current folder, so each test has an empty one.
for test in SLOW if sys.argv[2:] == ["slow"] else QUICK:
    with tempfile.TemporaryDirectory() as folder:
        os.chdir(folder)
        test()
print("The example's tests passed.")
