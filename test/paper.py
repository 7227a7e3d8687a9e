#!/usr/bin/env python3
"""Prints the sheets to a PDF in Chromium, and reads each page back. A page test has no pages."""
import collections, datetime, http.server, json, os, re
import shutil, subprocess, sys, tempfile, threading, zlib

CHROMIUM = os.environ.get("CHROME_PATH") or shutil.which("chromium")
if not CHROMIUM:
    open(os.environ["SKIP_FILE"], "w").write("Chromium isn't on the PATH.")
    sys.exit(0)

ALIKE = "0858000012340000and858000012340000arealike"


def ranch_on(day, is_sample, has_alike_tags):
    """700 steers in four groups, which take two passes and three trucks."""
    tags = [f"{858000012340000 + number}" for number in range(699)]
    if has_alike_tags:
        tags[1] = f"0{tags[0]}"
    steers = {tag: {"tag": tag, "sex": "steer", "born": "2024-01-01", "kg": 300} for tag in tags}
    # This one is from the sample.
    steers["4373"] = {"tag": "4373", "sex": "steer", "born": "2024-01-01", "kg": 545}
    groups = [
        {"id": id, "name": f"Lot {id}", "is_sale": True, "trucks": {"head": head, "kg": 99999}}
        for id, head in enumerate([300, 150, 100])
    ]
    return {"day": str(day), "herd": {"animals": steers}, "groups": groups, "is_sample": is_sample}


def print_to_pdf(ranch, address, also_stored={}):
    stored = json.dumps({"ranch": json.dumps(ranch), **also_stored})
    seed = f"<script>Object.assign(localStorage, {stored}); location = '{address}'"

    class Site(http.server.SimpleHTTPRequestHandler):
        def __init__(self, *args):
            super().__init__(*args, directory=os.environ["SITE"])

        def log_message(self, *args):
            pass

        def do_GET(self):
            if self.path == "/seed":
                self.wfile.write(f"HTTP/1.0 200 OK\r\n\r\n{seed}</script>".encode())
                return
            if self.path == address:
                self.path = "/index.html"
            super().do_GET()

    with http.server.ThreadingHTTPServer(("127.0.0.1", 0), Site) as server:
        threading.Thread(target=server.serve_forever, daemon=True).start()
        with tempfile.TemporaryDirectory(ignore_cleanup_errors=True) as folder:
            command = [
                CHROMIUM, "--headless", f"--user-data-dir={folder}", "--no-pdf-header-footer",
                "--virtual-time-budget=10000", f"--print-to-pdf={folder}/sheets.pdf",
                f"http://127.0.0.1:{server.server_port}/seed",
            ]
            if os.geteuid() == 0:
                command.append("--no-sandbox")  # As root, Chromium won't start without this.
            subprocess.run(command, check=True, capture_output=True, timeout=120)
            server.shutdown()
            return open(f"{folder}/sheets.pdf", "rb").read().decode("latin-1")


def pages_of(pdf):
    """The text of each page, without its spaces. This only knows the PDFs that Chromium writes."""
    objects = dict(re.findall(r"(\d+) 0 obj\n(.*?)\nendobj", pdf, re.S))

    def stream(owner, name):
        packed = objects[re.search(rf"/{name} (\d+)", owner)[1]].split("stream\n", 1)[1]
        return zlib.decompressobj().decompress(packed.encode("latin-1")).decode("latin-1")

    def letters_of(font):
        letters = {}
        rows = re.findall(r"^<(\w+)> (?:<(\w+)> )?<(\w+)>$", stream(font, "ToUnicode"), re.M)
        for first, last, code in rows[1:]:  # The first row is the range of all the glyphs.
            for step in range(int(last or first, 16) - int(first, 16) + 1):
                letters[int(first, 16) + step] = chr(int(code[:4], 16) + step)
        return letters

    for page in (body for body in objects.values() if re.search(r"/Type /Page\b", body)):
        named = re.findall(r"/(F\d+) (\d+) 0 R", page)
        fonts = {name: letters_of(objects[at]) for name, at in named}
        text = ""
        for font, glyphs in re.findall(r"/(F\d+) [\d.]+ Tf|<(\w+)> Tj", stream(page, "Contents")):
            if font:
                letters = fonts[font]
            text += "".join(letters.get(int(glyph, 16), "") for glyph in re.findall("....", glyphs))
        yield re.sub(r"\s", "", text)


# A page may be picked up by itself, so it has to say all that's needed to use it safely.
def check_pages(address, day, is_sample, warnings):
    head, stamps = collections.Counter(), set()
    ranch = ranch_on(day, is_sample, has_alike_tags=ALIKE in warnings)
    pages = list(pages_of(print_to_pdf(ranch, address)))
    for number, page in enumerate(pages, 1):
        where = f"page {number} of {address} for {day}"
        stamp = re.search("Plan[0-9A-F]{6}", page)
        assert stamp, f"{where} has no plan's code"
        stamps.add(stamp[0])
        titles = re.findall(r"Pass\dof2|Lot\d,truck1of1", page)
        assert len(titles) == 1, f"{where} has the titles {titles}"
        listed = page.replace(stamp[0], "").replace(ALIKE, "")
        head[titles[0]] += len(re.findall(r"85800001234\d{4}|4373", listed))
        for warning in ["Don'tsell", "haspassed", "madeup", ALIKE]:
            assert page.count(warning) == (warning in warnings), f"{where} is wrong about {warning}"
        if titles[0].startswith("Pass"):
            is_shut = "Keeptherightsideshut" in page
            assert is_shut == (titles[0] == "Pass2of2"), f"{where} is wrong about the right side"

    assert len(pages) > len(head), "no list ran on to a second page"
    assert len(stamps) == 1, stamps
    assert head == {
        "Pass1of2": 700, "Pass2of2": 250,
        "Lot0,truck1of1": 300, "Lot1,truck1of1": 150, "Lot2,truck1of1": 100,
    }, head


today, week = datetime.date.today(), datetime.timedelta(days=7)
check_pages("/passes", today + week, is_sample=False, warnings=["Don'tsell"])
check_pages(
    "/passes?listing=by_tag", today - week, is_sample=True, warnings=["haspassed", "madeup"]
)
check_pages("/passes", today + week, is_sample=False, warnings=["Don'tsell", ALIKE])

# The other screens can be printed too.
for address in ["/", "/herd"]:
    pages = list(pages_of(print_to_pdf(ranch_on(today, False, has_alike_tags=True), address)))
    assert len(pages) > 1, f"{address} didn't run on to a second page"
    assert all(page.count(ALIKE) == 1 for page in pages), f"a page of {address} has no warning"

# The screen only draws the tally's rows that are in view, but the paper has to have them all.
ranch = ranch_on(today, False, has_alike_tags=True)
waiting, *others = sorted(ranch["herd"]["animals"], reverse=True)
dose = {"medicine": "Ivermectin", "given": str(today), "waiting_days": 42}
ranch["herd"]["animals"][waiting]["treatments"] = [dose]
code = re.search("Plan([0-9A-F]{6})", next(pages_of(print_to_pdf(ranch, "/passes"))))[1]
moves = {waiting: {"group": 0}, **{tag: "missing" for tag in others}}
stored = {"sorting": code, f"tally/{code}/000000001/paper": json.dumps({"moves": moves})}
pages = list(pages_of(print_to_pdf(ranch, "/tally", stored)))
for number, page in enumerate(pages, 1):
    for wanted in [f"Plan{code}", ALIKE, f"{waiting}isinLot0,whichisforsale"]:
        assert page.count(wanted) == 1, f"page {number} of the tally is wrong about {wanted}"
# With no spaces, a tag's leading zero can't be told from the end of "Lot 0" in the row above.
listed = re.findall(r"(85800001234\d{4}|4373)missing", "".join(pages))
assert sorted(listed) == sorted(tag.lstrip("0") for tag in others), "the tally's list is wrong"

# However many have been left in one group, the paper names them all, by tag.
left = sorted(others)[2:152]
stored = {"sorting": code}
for number, tag in enumerate(reversed(left), 1):
    entry = {"moves": {tag: {"group": 3}}, "left_there": tag}
    stored[f"tally/{code}/{number:09}/paper"] = json.dumps(entry)
pages = list(pages_of(print_to_pdf(ranch, "/tally", stored)))
assert len(pages) > 1 and all(page.count(f"Plan{code}") == 1 for page in pages)
assert re.findall(r"Lefthere:(\d+),plannedfor", "".join(pages)) == left, "those left are wrong"
