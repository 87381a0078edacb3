"""Reads the text from a PDF that Chromium has printed. It knows no other kind of PDF."""
import re
import zlib
from collections import namedtuple

BLACK, WHITE = (0, 0, 0), (1, 1, 1)

# A filled rectangle, in points from the page's bottom left corner.
Patch = namedtuple("Patch", "left bottom right top color")

# A stretch of text, with its size in points and the patch that it begins on, if there is one.
Mark = namedtuple("Mark", "text size ink opacity ground")


def read_pages(pdf):
    """Gives each page's marks, in the order that they're drawn."""
    objects = dict(re.findall(r"(\d+) 0 obj\n(.*?)\nendobj", pdf.decode("latin-1"), re.S))

    def stream(owner, key):
        body = objects[re.search(rf"/{key} (\d+) 0 R", owner)[1]].partition(" stream\n")[2]
        return zlib.decompressobj().decompress(body.encode("latin-1")).decode("latin-1")

    pages = []
    for page in objects.values():
        if re.match(r"<</Type /Page\b", page):
            fonts = {
                name: read_glyphs(stream(objects[number], "ToUnicode"))
                for name, number in re.findall(r"(/F\d+) (\d+) 0 R", page)
            }
            opacities = {
                name: float(found[1])
                for name, number in re.findall(r"(/G\d+) (\d+) 0 R", page)
                if (found := re.search(r"/ca ([\d.]+)", objects[number]))
            }
            pages.append(list(read_marks(stream(page, "Contents"), fonts, opacities)))
    return pages


def read_glyphs(cmap):
    glyphs = {}
    table = cmap.partition("endcodespacerange")[2]
    for glyph, text in re.findall(r"^<(\w+)> <(\w+)>$", table, re.M):
        glyphs[int(glyph, 16)] = bytes.fromhex(text).decode("utf-16-be")
    for row in re.findall(r"^<(\w+)> <(\w+)> <(\w+)>$", table, re.M):
        first, last, code = (int(number, 16) for number in row)
        glyphs.update({glyph: chr(code + glyph - first) for glyph in range(first, last + 1)})
    return glyphs


def read_marks(content, fonts, opacities):
    # `transforms` has the innermost first.
    transforms, color, opacity = [], BLACK, 1
    saved, patches, boxes = [], [], []

    def place(x, y):
        for a, b, c, d, e, f in transforms:
            x, y = a * x + c * y + e, b * x + d * y + f
        return x, y

    for line in content.splitlines():
        match line.split():
            case ["q"]:
                saved.append((transforms, color, opacity))
            case ["Q"]:
                transforms, color, opacity = saved.pop()
            case [*matrix, "cm"]:
                transforms = [tuple(map(float, matrix)), *transforms]
            case [*_, red, green, blue, "rg"]:
                color = (float(red), float(green), float(blue))
            case [state, "gs"]:
                opacity = opacities.get(state, opacity)
            case [*_, "scn"]:
                color = "a pattern"
            case [*box, "re"]:
                x, y, width, height = map(float, box)
                (x1, y1), (x2, y2) = place(x, y), place(x + width, y + height)
                boxes.append((min(x1, x2), min(y1, y2), max(x1, x2), max(y1, y2)))
            case ["f"]:
                patches += [Patch(*box, color) for box in boxes]
                boxes = []
            case [*_, "n" | "S" | "f*"]:
                boxes = []
            case ["BT"]:
                text = ""
            case [font, height, "Tf"]:
                glyphs, size = fonts[font], abs(place(0, float(height))[1] - place(0, 0)[1])
            case [*_, x, y, "Tm"]:
                # This is just inside the first letter.
                start = place(float(x) + 1, float(y) - 1)
            case [*_, codes, "Tj"]:
                text += "".join(glyphs[int(code, 16)] for code in re.findall(r"\w{4}", codes))
            case ["ET"]:
                yield Mark(text, size, color, opacity, top_patch_at(patches, *start))


def top_patch_at(patches, x, y):
    under = [it for it in patches if it.left <= x <= it.right and it.bottom <= y <= it.top]
    return under[-1] if under else None
