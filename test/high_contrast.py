#!/usr/bin/env -S python3 -B
"""Looks at the page in a high-contrast theme, light and dark. A page test can't force colors."""
import itertools
import math
import os
import sys

from chromium import open_tab

faults = []


def expect(is_so, what):
    if not is_so:
        faults.append(what)


def turn(tab, **dials):
    for dial, tenths in dials.items():
        tab.run(f"$('#dial-{dial}').value = {tenths}; $('#dial-{dial}').dispatchEvent(new Event('input', {{ bubbles: true }}))")


def play(tab, angle, stiffness, shove):
    turn(tab, angle=angle, stiffness=stiffness, shove=shove)
    tab.wait_for(".tried p:not(:empty)")
    tab.click("[aria-label='Fast forward']")
    tab.click(".go")
    tab.wait_for(".walk-card")
    tab.wait_for("[aria-label=Play]")


def boxes(tab, selector):
    return tab.run(f"$$({selector!r}).map(it => it.getBoundingClientRect()).map(box => [box.x, box.y, box.width, box.height])")


def hover(tab, selector):
    x, y, width, height = boxes(tab, selector)[0]
    tab.call("Input.dispatchMouseEvent", type="mouseMoved", x=x + width / 2, y=y + height / 2)


def color_at(tab, selector, across=0.5, down=0.5):
    x, y, width, height = boxes(tab, selector)[0]
    return tab.colors_in(x + across * width - 0.25, y + down * height - 0.25, 0.5, 0.5)[0]


def are_distinct(colors):
    return all(math.dist(one, other) > 40 for one, other in itertools.combinations(colors, 2))


def contrast(one, other):
    """WCAG's ratio, which goes from 1 to 21."""

    def luminance(color):
        red, green, blue = (part / 3294.6 if part <= 10 else ((part / 255 + 0.055) / 1.055) ** 2.4 for part in color)
        return 0.2126 * red + 0.7152 * green + 0.0722 * blue + 0.05

    return max(luminance(one), luminance(other)) / min(luminance(one), luminance(other))


def is_readable(tab, x, y, width, height):
    """Leaves out the ends of the text's box, where a border could pass for its letters."""
    paper, *inks = tab.colors_in(x + 0.1 * width, y + 2, 0.8 * width, height - 4)
    return any(contrast(paper, ink) >= 4.5 for ink in inks)


def text_box(tab, selector):
    return tab.run(f"""(() => {{
      const range = new Range()
      range.selectNodeContents($({selector!r}))
      const box = range.getBoundingClientRect()
      return [box.x, box.y, box.width, box.height]
    }})()""")


def check_an_arrival_and_a_failure(tab, scheme):
    """It's after 18.0 / 12.0 / 1.2 and then 22.5 / 12.0 / 1.4, on Lather Lane."""
    tab.take_picture()
    ground = color_at(tab, ".map", 0.75)
    patches = [color_at(tab, ".patch.drain", down=0.95), color_at(tab, ".patch.sea")]
    prints = [color_at(tab, which) for which in [".now .print.left", ".now .print.right", ".last .print"]]
    expect(are_distinct([ground, *patches, *prints]), f"{scheme}: the map's drain, sea and footprints")

    bars = [color_at(tab, ".lanes .left"), color_at(tab, ".lanes .right"), color_at(tab, ".lanes", 0.4, 0.03)]
    expect(are_distinct(bars), f"{scheme}: the contacts chart's bars")
    parts = [color_at(tab, ".bar .shove"), color_at(tab, ".bar .drop"), color_at(tab, ".bar:has(.motion)", 0.9)]
    expect(are_distinct(parts), f"{scheme}: the parts of the energy that was given")

    for words, (x, y, _, height) in zip(tab.run("$$('.key li').map(it => it.textContent)"), boxes(tab, ".key li")):
        commonest, *others = tab.colors_in(x - 1, y, 11, height)
        expect(any(are_distinct([commonest, other]) for other in others), f"{scheme}: the key's mark for {words}")

    # A dot is filled above its middle, where a cross has a gap between its arms.
    (dot, top_of_dot), (cross, top_of_cross) = ((color_at(tab, mark), color_at(tab, mark, down=0.2)) for mark in ["#mark-180-120", "#mark-225-120"])
    paper = color_at(tab, ".plot", 0.2, 0.1)
    expect(are_distinct([dot, cross, paper]), f"{scheme}: the gaits of the marks")
    expect(top_of_dot == dot != paper and top_of_cross == paper != cross, f"{scheme}: a dot and a cross")

    for chosen, other in [("#street-lather", "#street-loofah"), (".row-link[aria-current]", ".row-link:not([aria-current])")]:
        expect(is_readable(tab, *text_box(tab, chosen)), f"{scheme}: the words of {chosen}")
        expect(are_distinct([tab.colors_in(*text_box(tab, it))[0] for it in [chosen, other]]), f"{scheme}: that {chosen} is chosen")


def check_the_focus_on_a_mark(tab, scheme):
    """Its ring is just outside the mark, and is there without the theme too."""
    for is_forced in [True, False]:
        tab.set_theme(scheme, is_forced)
        edges = []
        for focused in ["#mark-180-120", "#mark-225-120"]:
            tab.run(f"$({focused!r}).focus({{ focusVisible: true }})")
            tab.take_picture()
            edges.append(color_at(tab, "#mark-180-120", down=-0.12))
        expect(are_distinct(edges), f"{scheme}: which mark has the focus")

    tab.run("document.activeElement.blur()")
    tab.wait_for("body:not(:has([role=tooltip]))")


def check_the_curbs(tab, scheme):
    tab.take_picture()
    expect(are_distinct([color_at(tab, ".patch.curb"), color_at(tab, ".patch.road"), color_at(tab, ".map", 0.1)]), f"{scheme}: the map's curbs")


# The box of each line of text that's in sight. A tip may let the pointer through, but is always on top.
LINES = """$$($("dialog[open]") ? "dialog[open] *" : "body *").flatMap(it => [...it.childNodes]).filter(it => it instanceof Text && it.data.trim()).flatMap(text => {
  const [range, parent] = [new Range(), text.parentElement]
  range.selectNodeContents(text)
  const is_in_sight = box => parent.closest("[role=tooltip]") || [box.top + 1, box.bottom - 1].every(y =>
    [box.left + 1, box.right - 1].every(x => document.elementFromPoint(x, y)?.parentElement?.contains(parent)))
  return [...range.getClientRects()]
    .filter(box => box.width > 4 && parent.checkVisibility({ visibilityProperty: true }) && is_in_sight(box))
    .filter(_ => !parent.closest(".sr-only"))
    .map(box => [text.data, [box.x, box.y, box.width, box.height]])
})"""

# How each shape is painted. A shape is a part of the page that has no words or icon to say what it
# is, or a stretch of gait that's too short for its name. The theme paints sliders, icons and tables.
SHAPES = """$$("main *:not(input, svg, svg *, td)").flatMap(it => ["", "::before", "::after"].map(part => {
  const style = getComputedStyle(it, part)
  const is_shape = part ? style.content == '""' : it.matches(".spell") || !it.textContent && !it.querySelector("svg")
  const fill = style.backgroundColor.endsWith(", 0)") ? "" : style.backgroundColor
  const edge = parseFloat(style.borderBottomWidth) ? style.borderBottomColor : ""
  return [`${it.localName}.${[...it.classList].join(".")}${part}`, is_shape ? [fill, style.backgroundImage.replace("none", ""), edge] : []]
}))"""


def check_everything(tab, scheme):
    """All the text can be read, and every shape has the colors that it has without the theme."""
    tab.take_picture()
    lines = tab.run(LINES)
    assert lines, "there's no text to look at"
    for words, box in lines:
        expect(is_readable(tab, *box), f"{scheme}: the words “{words}”")

    forced = tab.run(SHAPES)
    tab.set_theme(scheme, is_forced=False)
    tab.settle()
    for (name, paints), (_, usual_paints) in zip(forced, tab.run(SHAPES), strict=True):
        expect(all(paint == usual for paint, usual in zip(paints, usual_paints) if usual), f"{scheme}: the colors of {name}")


def in_both_themes(tab, check):
    for scheme in ["light", "dark"]:
        tab.set_theme(scheme, is_forced=True)
        check(tab, scheme)


with open_tab(os.environ["SITE"]) as tab:
    tab.visit("/")
    in_both_themes(tab, check_everything)
    play(tab, 180, 120, 12)
    in_both_themes(tab, check_everything)
    play(tab, 225, 120, 14)
    in_both_themes(tab, check_an_arrival_and_a_failure)
    in_both_themes(tab, check_the_focus_on_a_mark)

    # A gallop has flights, and this short walk has footprints that aren't steps.
    play(tab, 180, 120, 29)
    in_both_themes(tab, check_everything)
    play(tab, 225, 190, 14)
    tab.click("[aria-label=Mute]")
    for chosen in ["[aria-selected=true]", "[aria-current]", ".logbook [aria-pressed=true]", "[aria-label=Mute]"]:
        hover(tab, chosen)
        tab.run(f"$({chosen!r}).focus({{ focusVisible: true }})")
        if chosen == "[aria-label=Mute]":
            tab.wait_for("[role=tooltip]")
        in_both_themes(tab, check_everything)

    for opener in ["[aria-label='How it walks']", ".forget"]:
        tab.click(opener)
        tab.wait_for("dialog[open]")
        in_both_themes(tab, check_everything)
        tab.click("dialog[open] button:not(.danger)")
        tab.wait_for("body:not(:has(dialog[open]))")

    tab.click("#street-loofah")
    tab.wait_for(".patch.curb")
    in_both_themes(tab, check_the_curbs)
    tab.resize(390, 1700)
    tab.click("[aria-label='Copy a link']")
    tab.wait_for(".toast")

    # A toast stays for as long as the pointer is on it.
    tab.settle()
    hover(tab, ".toast")
    in_both_themes(tab, check_everything)

for fault in dict.fromkeys(faults):
    print(f"Can't be made out, {fault}")
sys.exit(1 if faults else 0)
