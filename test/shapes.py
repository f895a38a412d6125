# Parts for the scripts to build episodes from. Each is a list of lines.
import random

rng = random.Random(1)


# A whole episode, with the layers on a white page.
def on_paper(height, layers):
    return [f"page 800 {height} patch 0 0 800 {height} #fffdf7", *layers]


def art(height):
    return [
        f"patch {i * 37 % 800} {i * 19} {5 + i * 13 % 300} {5 + i * 29 % 300} #{i * 1741:06x}"
        for i in range(height * 5000 // 96_000)
    ]


def lettering(height):
    return [f'lettering "{i}" {60 + i % 2 * 400} {i * 435} 300 200' for i in range(height // 435)]


def group(settings, layers):
    return [f"group {settings} {{", *layers, "}"]


def shuffled(layers):
    return rng.sample(layers, len(layers))


# Returns a function that gives a number below its argument. The numbers depend only on the seed.
def dice(seed):
    def below(count):
        nonlocal seed
        seed = seed * 16807 % 2147483647
        return seed % count

    return below
