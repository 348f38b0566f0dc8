"""Prints a tab, and reads the PDF back. It knows only as much of that format as Chromium uses."""
import base64, re, zlib

LETTER, A4 = (8.5, 11), (8.27, 11.69)


def sheets(tab, size, has_backgrounds):
    """Gives each sheet's words with no spaces, and the commands that draw it."""
    pdf = base64.b64decode(tab.call("Page.printToPDF", paperWidth=size[0], paperHeight=size[1],
                                    printBackground=has_backgrounds)["data"])
    objects = dict(re.findall(rb"(\d+) 0 obj\n(.*?)\nendobj", pdf, re.S))

    def stream(owner, key):
        body = objects[re.search(key + rb" (\d+) 0 R", owner)[1]]
        return zlib.decompressobj().decompress(body.split(b"stream\n", 1)[1]).decode("latin-1")

    def letters_of(font):
        table = stream(objects[font], b"/ToUnicode").split("endcodespacerange")[1]
        letters = {}
        for first, last, letter in re.findall(r"^<(\w+)> (?:<(\w+)> )?<(\w+)>$", table, re.M):
            for code in range(int(first, 16), int(last or first, 16) + 1):
                letters[code] = "".join(chr(int(part, 16) + code - int(first, 16))
                                        for part in re.findall("....", letter))
        return letters

    found = []
    for page in (body for body in objects.values() if re.match(rb"<</Type /Page\s", body)):
        fonts = {name.decode(): letters_of(font) for name, font in re.findall(rb"/(F\d+) (\d+) 0 R", page)}
        commands, words = stream(page, b"/Contents"), ""
        for font, codes in re.findall(r"/(F\d+) [\d.]+ Tf|<(\w+)> Tj", commands):
            letters = fonts[font] if font else letters
            words += "".join(letters.get(int(code, 16), "") for code in re.findall("....", codes))
        found.append((squeeze(words), commands))
    return found


def squeeze(text):
    return "".join(text.split())
