#!/usr/bin/env python3
# Opens a diagram in Chromium, and checks that names fit their boxes in the fonts that it chooses.
import json
import os
import pathlib
import shutil
import subprocess
import sys
import unicodedata

browser = shutil.which("chromium") or shutil.which("chromium-browser")
if not browser:
    pathlib.Path(os.environ["SKIP_FILE"]).write_text("Chromium isn't installed")
    sys.exit(0)

BLOCKS = [
    (0x21, 0x17F), (0x1A0, 0x1A1), (0x1AF, 0x1B0), (0x1EA0, 0x1EF9),  # Latin, with Vietnamese
    (0x386, 0x3CE), (0x400, 0x45F), (0x5D0, 0x5EA),  # Greek, Cyrillic and Hebrew
    (0x2010, 0x2030), (0x20A0, 0x20BF), (0x2100, 0x2122),  # punctuation, money, "№" and "™"
    (0x2190, 0x21FF), (0x25A0, 0x27BF), (0x1F300, 0x1F5FF),  # arrows, shapes and pictures
]
signs = [chr(code) for first, last in BLOCKS for code in range(first, last + 1)]
signs = [sign for sign in signs if unicodedata.category(sign)[0] in "LNPS" and sign != ">"]
signs += [sign + "\ufe0f" for sign in "🌶❄©™"] + ["1\ufe0f\u20e3", "🇯🇵"]

# A long run of one sign uses up a box's padding. Groups are bold, and options aren't.
lines = ["Dish: Signs"]
for at, sign in enumerate(signs):
    lines += [f"{at}{sign * 40}: pick 1", f" {at}{sign * 40}"]
command = [os.environ["PROGRAM"], "--limit", "0"]
svg = subprocess.run(command, input="\n".join(lines).encode(), capture_output=True, check=True).stdout

MEASURE = """<script>
const spills = [...document.querySelectorAll(".group > text, .option > text")].map(name =>
  name.getComputedTextLength() > name.parentNode.querySelector(".box").width.baseVal.value
    ? name.textContent : null);
document.body.textContent = JSON.stringify(spills);
</script>"""
page = pathlib.Path("page.html").resolve()
page.write_bytes(b"<meta charset=utf-8><body>" + svg + MEASURE.encode())
flags = ["--headless", "--no-sandbox", "--disable-background-networking", "--user-data-dir=profile"]
dom = subprocess.run(
    [browser, *flags, "--dump-dom", page.as_uri()], capture_output=True, check=True, timeout=120
).stdout.decode()
spills = json.loads(dom.split("<body>")[1].split("</body>")[0])
assert len(spills) == 2 * len(signs), len(spills)
too_wide = sorted({name.lstrip("0123456789")[:1] for name in spills if name})
assert not too_wide, f"{len(too_wide)} signs run out of their boxes: {''.join(too_wide)}"
