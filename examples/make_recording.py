"""Prints a made-up recording, as a sloppy receiver would save it.

Usage: python3 make_recording.py [DAYS]

In its last day the loft freezes, the kitchen's battery is changed, the cellar floods and the
bathroom's sensor dies. Any days before that one are calm.
"""
import binascii
import functools
import random
import sys

HOUR = 3600
STRETCH = 60  # The receiver adds this many microseconds to each on-time.

rng = random.Random(1)


# Each of these takes the hour of the last day, which is negative on earlier days. It returns the
# identifier, the value and whether the battery is low, or None if the sensor sends nothing.
def loft(hour):
    return "T-3A7F", round(90 - 4.4 * max(hour, 0)), False


def kitchen(hour):
    if hour < 14:
        return "T-51D0", 121, hour > 2
    return ("T-91C2", 117, False) if hour > 16 else None


def cellar(hour):
    return "L-0C21", int(hour > 22), False


def bathroom(hour):
    return ("L-77E4", 0, False) if hour < 19 else None


# Each sensor, the seconds between its bursts, and its unit in microseconds.
SENSORS = [(loft, 300, 490), (kitchen, 240, 525), (cellar, 600, 310), (bathroom, 600, 335)]


def frame_bits(identifier, value, is_battery_low):
    body = (identifier[0] == "L") << 15 | is_battery_low << 14 | value & 0x3FFF
    payload = int(identifier[2:], 16) << 16 | body
    return f"{payload:032b}{binascii.crc_hqx(payload.to_bytes(4, 'big'), 0xFFFF):016b}"


@functools.cache
def burst(message, unit):
    """Returns the lines of a burst, and their total length. One of its three copies is damaged."""
    copy = [(8, 4)] + [(3, 1) if bit == "1" else (1, 3) for bit in frame_bits(*message)]
    shapes = [(1, 1)] * 8 + copy * 3
    damaged = rng.randrange(9, len(shapes))
    shapes[damaged] = shapes[damaged][::-1]

    def length(units):
        return round((units + rng.uniform(-0.1, 0.1)) * unit)

    noise = [(rng.randrange(20, 900), rng.randrange(20, 4000)) for _ in range(5)]
    pulses = noise + [(length(on) + STRETCH, length(off) - STRETCH) for on, off in shapes]
    return "".join(f"{on} {off}\n" for on, off in pulses), sum(map(sum, pulses))


def main():
    days = int(sys.argv[1]) if len(sys.argv) > 1 else 1
    seconds = days * 24 * HOUR
    schedule = sorted(
        (second, index)
        for index, (_, interval, _) in enumerate(SENSORS)
        for second in range(10 * index + 5, seconds, interval)
    )
    elapsed = 0
    for second, index in schedule:
        sensor, _, unit = SENSORS[index]
        if message := sensor(24 + (second - seconds) / HOUR):
            lines, length = burst(message, unit)
            sys.stdout.write(f"0 {second * 10**6 - elapsed}\n{lines}")
            elapsed = second * 10**6 + length
    print(0, seconds * 10**6 - elapsed)


main()
