#!/usr/bin/env python3
"""Prints the sheets to a PDF in Chromium, and reads each page back. A page test has no pages."""
import datetime, http.server, json, os, re, shutil, subprocess, sys, tempfile, threading, zlib

CHROMIUM = os.environ.get("CHROME_PATH") or shutil.which("chromium")
if not CHROMIUM:
    open(os.environ["SKIP_FILE"], "w").write("Chromium isn't on the PATH.")
    sys.exit(0)


def ranch_on(day):
    """700 steers in four groups, which take two passes and three trucks."""
    tags = [f"{858000012340000 + number}" for number in range(700)]
    steers = {tag: {"tag": tag, "sex": "steer", "born": "2024-01-01", "kg": 300} for tag in tags}
    groups = [
        {"id": id, "name": f"Lot {id}", "is_sale": True, "trucks": {"head": head, "kg": 99999}}
        for id, head in enumerate([300, 150, 100])
    ]
    return {"day": str(day), "herd": {"animals": steers}, "groups": groups}


def print_to_pdf(ranch, address):
    seed = f"<script>localStorage.ranch = {json.dumps(json.dumps(ranch))}; location = '{address}'"

    class Site(http.server.SimpleHTTPRequestHandler):
        def __init__(self, *args):
            super().__init__(*args, directory=os.environ["SITE"])

        def log_message(self, *args):
            pass

        def do_GET(self):
            if self.path == "/seed":
                self.wfile.write(f"HTTP/1.0 200 OK\r\n\r\n{seed}</script>".encode())
                return
            if self.path == address:
                self.path = "/index.html"
            super().do_GET()

    with http.server.ThreadingHTTPServer(("127.0.0.1", 0), Site) as server:
        threading.Thread(target=server.serve_forever, daemon=True).start()
        with tempfile.TemporaryDirectory(ignore_cleanup_errors=True) as folder:
            command = [
                CHROMIUM, "--headless", f"--user-data-dir={folder}", "--no-pdf-header-footer",
                "--virtual-time-budget=10000", f"--print-to-pdf={folder}/sheets.pdf",
                f"http://127.0.0.1:{server.server_port}/seed",
            ]
            if os.geteuid() == 0:
                command.append("--no-sandbox")  # As root, Chromium won't start without this.
            subprocess.run(command, check=True, capture_output=True, timeout=120)
            server.shutdown()
            return open(f"{folder}/sheets.pdf", "rb").read().decode("latin-1")


def pages_of(pdf):
    """The text of each page, without its spaces. This only knows the PDFs that Chromium writes."""
    objects = dict(re.findall(r"(\d+) 0 obj\n(.*?)\nendobj", pdf, re.S))

    def stream(owner, name):
        packed = objects[re.search(rf"/{name} (\d+)", owner)[1]].split("stream\n", 1)[1]
        return zlib.decompressobj().decompress(packed.encode("latin-1")).decode("latin-1")

    def letters_of(font):
        letters = {}
        rows = re.findall(r"^<(\w+)> (?:<(\w+)> )?<(\w+)>$", stream(font, "ToUnicode"), re.M)
        for first, last, code in rows[1:]:  # The first row is the range of all the glyphs.
            for step in range(int(last or first, 16) - int(first, 16) + 1):
                letters[int(first, 16) + step] = chr(int(code[:4], 16) + step)
        return letters

    for page in (body for body in objects.values() if re.search(r"/Type /Page\b", body)):
        fonts = {name: letters_of(objects[at]) for name, at in re.findall(r"/(F\d+) (\d+) 0 R", page)}
        text = ""
        for font, glyphs in re.findall(r"/(F\d+) [\d.]+ Tf|<(\w+)> Tj", stream(page, "Contents")):
            if font:
                letters = fonts[font]
            text += "".join(letters.get(int(glyph, 16), "") for glyph in re.findall("....", glyphs))
        yield re.sub(r"\s", "", text)


pages = list(pages_of(print_to_pdf(ranch_on(datetime.date.today()), "/passes")))
assert len(pages) > 5, "no list ran on to a second page"
for number, page in enumerate(pages, 1):
    assert re.search("Plan[0-9A-F]{6}", page), f"page {number} has no plan's code"
