"""Opens a game, and reads back what the page shows."""


def start(open_tab, moves, window=None):
    tab = open_tab(saved={"moves": moves})
    tab.click("Play in silence")
    if window:
        tab.resize(*window)
    return tab


def once_drawn(tab, code):
    return tab.run(f"new Promise(requestAnimationFrame).then(() => {code})")


def count(tab, selector):
    return once_drawn(tab, f"document.querySelectorAll('{selector}').length")


def expect_shown(tab, *expected):
    texts = "['reading', 'felt-left', 'quietness'].map(id => document.getElementById(id).textContent)"
    shown = tuple(once_drawn(tab, texts))
    assert shown == expected, f"the page shows {shown}, and not {expected}"


def expect_planed(tab, *strokes):
    """Each stroke is given by its edge and its first and last spots, on a door that was new."""
    spots = {(edge, spot) for edge, first, last in strokes for spot in range(first, last + 1)}
    shown = once_drawn(tab, "document.querySelector('#strokes').textContent"), count(tab, ".fresh-wood")
    assert shown == (f"Strokes {len(strokes)}, par 6", len(spots)), f"the page shows {shown}, and not {strokes}"
