#!/usr/bin/env python3
"""Plays the built page with its real speaker, and measures the sound that comes out."""
import cmath
import math
import os
import pathlib
import sys

sys.dont_write_bytecode = True
from chromium import open_tab
from player import Player

RATE = 48000
WINDOW = 16384  # About a third of a second.
LETTERS = "C C♯ D E♭ E F F♯ G A♭ A B♭ B".split()

# Levels are fractions of full scale. A semitone is 100 cents, and the flutes waver by 4.
RINGING = 0.03  # One flute's overtones are all quieter than this.
AUDIBLE = 0.015
MURMUR = 0.005
SILENT = 0.0005
IN_TUNE_CENTS = 10


def hertz(note):
    semitones_from_a4 = LETTERS.index(note[:-1]) - 9 + 12 * (int(note[-1]) - 4)
    return 440 * 2 ** (semitones_from_a4 / 12)


def fourier(samples):
    if len(samples) == 1:
        return samples
    even, odd = fourier(samples[::2]), fourier(samples[1::2])
    turned = [x * cmath.exp(-2j * math.pi * k / len(samples)) for k, x in enumerate(odd)]
    return [a + b for a, b in zip(even, turned)] + [a - b for a, b in zip(even, turned)]


def tones_in(samples):
    """The frequency and the level of each peak in the spectrum."""
    hann = [x * math.sin(math.pi * i / WINDOW) ** 2 for i, x in enumerate(samples)]
    logs = [math.log(4 * abs(x) / WINDOW + 1e-12) for x in fourier(hann)[: WINDOW // 2]]
    for place, (below, peak, above) in enumerate(zip(logs, logs[1:], logs[2:]), start=1):
        if below < peak >= above:
            # A parabola through the three finds a top that's between two of them.
            shift = (below - above) / (2 * (below - 2 * peak + above))
            yield (place + shift) * RATE / WINDOW, math.exp(peak - (below - above) * shift / 4)


def is_near(frequency, wanted, cents):
    return abs(1200 * math.log2(frequency / wanted)) <= cents


def level_of(note, tones):
    return max((level for f, level in tones if is_near(f, hertz(note), IN_TUNE_CENTS)), default=0)


def tune_in(player, address):
    player.visit(address, window=(800, 600))
    player.activate(".invitation")


def record(player, seconds):
    return player.tab.run(f"recorder.play({seconds}, {WINDOW})")


def hears(player, notes, after=1.5, least=AUDIBLE, above="C0"):
    """Each note is in tune and this loud. Nothing else is, apart from their overtones."""
    samples = record(player, after)
    assert max(map(abs, samples)) < 1, "the sound is clipped"
    tones = [(f, level) for f, level in tones_in(samples) if level >= least and f > hertz(above)]
    heard = [round(f, 1) for f, _ in tones]
    for note in notes.split():
        assert level_of(note, tones) >= least, f"{note}, {hertz(note):.1f} Hz, isn't in {heard}"

    allowed = [hertz(note) * n for note in notes.split() for n in (1, 2, 3)]
    for f in heard:
        assert any(is_near(f, other, 50) for other in allowed), f"{f} Hz isn't in {notes}"


def hears_nothing(player, after):
    assert max(map(abs, record(player, after))) < SILENT, "it isn't silent"


def each_kite_hums_its_height_until_muted(player):
    tune_in(player, "/?puzzle=1")
    hears(player, "G4 E♭4 C4")
    player.pick("green")
    hears(player, "G4 E♭4 F♯4")
    hears(player, "G4 E♭4 F♯4", after=15, least=MURMUR)
    player.activate("[aria-label=Mute]")
    hears_nothing(player, after=3)
    player.activate("[aria-label=Undo]", "[aria-label=Unmute]")
    hears(player, "G4 E♭4 C4")


def a_solution_rings_out_an_octave_up(player):
    tune_in(player, "/?puzzle=1")
    record(player, 1)
    player.pick("red")

    # The page's timers go off in order, so this outlasts the one that starts the ringing.
    player.tab.run("new Promise(done => setTimeout(done, 1000))")
    hears(player, "G5 B5 D6", after=0.4, least=RINGING, above="E5")
    hears(player, "G4 B4 D5")


def seven_flutes_sound_at_once_and_at_any_height(player):
    tune_in(player, "/?puzzle=16")
    hears(player, "F♯4 C♯4 B♭4 C♯5 E♭4 E♭5 F♯5")
    player.activate(".retie")
    player.pick("red pink red")
    hears(player, "F♯4 B6 B♭4 C♯5 E♭4 E♭5 F♯5")

    # This has the lowest step. It has six kites, so the seventh flute has to stop.
    player.activate("[aria-label=Puzzles]", "[href='?puzzle=13']")
    hears(player, "D4 G3 F4 B♭3 B♭4 G4", after=3)


def the_flutes_follow_the_key(player):
    tune_in(player, "/?puzzle=1")
    player.activate(*["[aria-label='Key up']"] * 2)
    hears(player, "A4 F4 D4")

    # The red kite is on the lowest step of the lowest key.
    tune_in(player, "/?puzzle=13")
    player.activate(*["[aria-label='Key down']"] * 6)
    hears(player, "A♭3 C♯3 B3 E3 E4 C♯4")


def a_solution_never_rings_in_a_key_that_has_been_left(player):
    tune_in(player, "/?puzzle=1")
    record(player, 1)
    player.pick("red")

    # The sound's clock hasn't moved, so all three notes are still to come as the key changes.
    player.tab.run("new Promise(done => setTimeout(done, 1000))")
    player.activate("[aria-label='Key up']")
    hears(player, "", after=0.4, least=RINGING, above="F5")
    hears(player, "A♭4 C5 E♭5")

    player.activate("[aria-label=Undo]", "[aria-label=Redo]")
    player.tab.run("new Promise(done => setTimeout(done, 1000))")
    hears(player, "A♭5 C6 E♭6", after=0.4, least=RINGING, above="F5")


def two_kites_on_one_note_never_cancel_out(player):
    tune_in(player, "/?puzzle=7")

    # The orange kite joins the white one on G4. How their waves line up depends on when it does.
    for attempt in range(40):
        record(player, 0.6 + 0.013 * attempt)
        player.pick("orange")
        tones = list(tones_in(record(player, 1.5)))
        shared, overtone = level_of("G4", tones), level_of("G5", tones)
        assert shared > max(AUDIBLE, overtone), f"G4 is at {shared:.4f}, and G5 at {overtone:.4f}"
        player.activate("[aria-label=Undo]")


with open_tab(os.environ["SITE"], time_limit=300) as tab:
    player = Player(tab, picks_by="screen reader", has_motion=True)
    player.add_script(pathlib.Path(__file__).with_name("recorder.js").read_text())
    each_kite_hums_its_height_until_muted(player)
    a_solution_rings_out_an_octave_up(player)
    seven_flutes_sound_at_once_and_at_any_height(player)
    the_flutes_follow_the_key(player)
    a_solution_never_rings_in_a_key_that_has_been_left(player)
    two_kites_on_one_note_never_cancel_out(player)
