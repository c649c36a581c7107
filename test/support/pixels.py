"""Picks out pixels to look at, and says what they show."""
import math


def ink_of(colors):
    """Which ink shows among some neighboring pixels, if any."""
    if any(red > 150 and red - max(green, blue) > 80 for red, green, blue in colors):
        return "red"
    if any(blue > 150 and blue - red > 80 for red, _, blue in colors):
        return "blue"
    if any(green > 120 and green - max(red, blue) > 50 for red, green, blue in colors):
        return "green"
    return "black" if any(max(color) < 110 for color in colors) else None


def points_on(start, end, margin):
    """Points a pixel apart along a line, each with the spots that are just to either side of it."""
    length = math.dist(start, end)
    dx, dy = (end[0] - start[0]) / length, (end[1] - start[1]) / length
    return [
        [(start[0] + dx * at - dy * aside / 3, start[1] + dy * at + dx * aside / 3)
         for aside in range(-3, 4)]
        for at in range(margin, int(length) - margin)
    ]
