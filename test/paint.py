#!/usr/bin/env python3
"""Looks at the pixels that Chromium paints for the built site, which a page test can't do."""
import base64, functools, http.server, json, os, pathlib, shutil, subprocess, sys, tempfile
import threading, time

COLORS = {
    "cinder": "#ff9a7a", "vesper": "#f7e08a", "moss": "#8fe6a4",
    "bombast": "#ffa3d4", "duchess": "#c0b0ff", "rime": "#8fefff",
}
RULE = [0x5f, 0x87, 0xbd]

# This runs before the page does. The page's clock only moves in `pass`, by 250 ms a frame.
HELPERS = """
  const nextFrame = requestAnimationFrame.bind(window), frame = () => new Promise(nextFrame)
  let clock = 0
  window.requestAnimationFrame = run => nextFrame(() => run(clock))
  async function pass(seconds) {
    await frame(); await frame()
    for (let i = 0; i < 4 * seconds; i++) { clock += 250; await frame() }
  }
  function click(label) {
    [...document.querySelectorAll("button")]
      .find(button => (button.ariaLabel ?? button.textContent.trim()) == label).click()
  }
  async function pixelsOf(png) {
    const bytes = Uint8Array.from(atob(png), char => char.charCodeAt(0))
    const picture = await createImageBitmap(new Blob([bytes]))
    const pen = new OffscreenCanvas(picture.width, picture.height).getContext("2d")
    pen.drawImage(picture, 0, 0)
    return [...pen.getImageData(0, 0, picture.width, picture.height).data]
  }
"""


class QuietHandler(http.server.SimpleHTTPRequestHandler):
    def log_message(self, *_): pass


class Tab:
    """Chromium reads commands from its file 3, and answers on its file 4."""

    def __init__(self, chromium, folder):
        self.folder, self.unread, self.last_id, self.session = folder, b"", 0, {}
        self.process = subprocess.Popen(
            ["sh", "-c", 'exec "$@" 3<&0 4>&1 >/dev/null 2>&1', "sh", chromium, "--headless",
             "--no-sandbox", "--remote-debugging-pipe", f"--user-data-dir={folder}/profile"],
            stdin=subprocess.PIPE, stdout=subprocess.PIPE)
        self.call("Browser.setDownloadBehavior", behavior="allow", downloadPath=str(folder))
        target = self.call("Target.createTarget", url="about:blank")
        self.session = self.call("Target.attachToTarget", flatten=True, **target)
        self.call("Page.enable")
        self.call("Page.addScriptToEvaluateOnNewDocument", source=HELPERS)

    def call(self, method, **params):
        self.last_id += 1
        command = {"id": self.last_id, "method": method, "params": params, **self.session}
        self.process.stdin.write(json.dumps(command).encode() + b"\0")
        self.process.stdin.flush()
        while True:
            while b"\0" not in self.unread:
                self.unread += self.process.stdout.read1() or sys.exit("Chromium has gone")
            message, self.unread = self.unread.split(b"\0", 1)
            reply = json.loads(message)
            if reply.get("id") == self.last_id:
                assert "error" not in reply, reply
                return reply["result"]

    def run(self, script):
        reply = self.call("Runtime.evaluate", expression=script, awaitPromise=True, returnByValue=True)
        assert "exceptionDetails" not in reply, reply
        return reply["result"].get("value")

    def visit(self, address, width=800, height=600):
        self.call("Emulation.setDeviceMetricsOverride",
                  width=width, height=height, deviceScaleFactor=1, mobile=False)
        self.call("Page.navigate", url=address)
        wait_until(lambda: self.run("document.querySelector('polyline') != null"))

    def play(self, steps):
        """A step is a button's label, or so many seconds."""
        for step in steps:
            self.run(f"click({json.dumps(step)}); pass(0)" if isinstance(step, str) else f"pass({step})")

    def pixels(self, x, y, width, height, scale=1):
        """The box is in pixels from the window's top left corner."""
        clip = {"x": x, "y": y + self.run("scrollY"), "width": width, "height": height, "scale": scale}
        png = self.call("Page.captureScreenshot", clip=clip)["data"]
        rgba = self.run(f"pixelsOf('{png}')")
        return [rgba[i:i + 3] for i in range(0, len(rgba), 4)]


def wait_until(condition):
    deadline = time.monotonic() + 30
    while not condition():
        assert time.monotonic() < deadline, "the page took too long"
        time.sleep(0.05)


def is_tinted(pixel, paper, pen):
    """Whether the pixel is the paper under a pale coat of the pen's color."""
    color = bytes.fromhex(COLORS[pen][1:])
    return any(
        all(abs(under + (over - under) * percent / 100 - seen) <= 2
            for seen, under, over in zip(pixel, paper, color))
        for percent in range(5, 16))


def painted(tab, svg, pens, box, scale=1):
    """What's painted in the box, with no lines, and with only these pens' colors."""
    hidden = [color for pen, color in COLORS.items() if pen not in pens]
    tab.run(f"""for (const shape of {svg}.querySelectorAll("*")) {{
      shape.style.stroke = "none"
      shape.style.visibility = {hidden}.includes(shape.getAttribute("fill")) ? "hidden" : ""
    }}""")
    return tab.pixels(*box, scale)


def washed_pens(tab, svg):
    box = tab.run(f"""{{
      {svg}.scrollIntoView({{block: "center"}})
      const box = {svg}.getBoundingClientRect(), side = Math.min(box.width, box.height);
      [box.x + (box.width - side) / 2, box.y, side, side]
    }}""")
    scale = 80 / box[2]
    paper = painted(tab, svg, [], box, scale)
    return {
        pen for pen in COLORS
        if sum(pixel != bare and is_tinted(pixel, bare, pen)
               for pixel, bare in zip(painted(tab, svg, [pen], box, scale), paper)) >= 50
    }


def is_tip_tinted(tab, svg, pen):
    """Looks just inside the point of the pen's line that's furthest from the middle."""
    box = tab.run(f"""{{
      const line = {svg}.querySelector("polyline[stroke='{COLORS[pen]}']")
      const tip = [...line.points].sort((a, b) => Math.hypot(b.x, b.y) - Math.hypot(a.x, a.y))[0]
      const spot = new DOMPoint(0.95 * tip.x, 0.95 * tip.y).matrixTransform(line.getScreenCTM());
      [Math.round(spot.x), Math.round(spot.y), 1, 1]
    }}""")
    return is_tinted(painted(tab, svg, COLORS, box)[0], painted(tab, svg, [], box)[0], pen)


def check_flower(tab, site, steps, figure, bare, tip=None):
    def look(where, svg):
        found = set(COLORS) - washed_pens(tab, svg)
        if found != bare: yield f"{figure}, {where}: {sorted(found)} have no wash, not {sorted(bare)}"
        if tip and not is_tip_tinted(tab, svg, tip): yield f"{figure}, {where}: {tip}'s tips are bare"

    tab.visit(site)
    tab.play(steps)
    yield from look("gallery", f"document.querySelector(\"[aria-label='Enlarge {figure}'] svg\")")
    tab.play([f"Enlarge {figure}", "Save as SVG"])
    tab.run("document.getAnimations().forEach(animation => animation.finish())")
    yield from look("enlarged", "document.querySelector('dialog .pressing')")
    wait_until(lambda: any(tab.folder.glob("*.svg")))
    [saved] = tab.folder.glob("*.svg")
    tab.visit(saved.as_uri())
    yield from look("saved", "document.documentElement")
    saved.unlink()


def check_title_line(tab, site, width, height):
    """The line down the title's left side has to run to the bottom of the window."""
    tab.visit(site, width, height)
    for step in [0, "Rehearse", "Rehearse"]:
        tab.play([step])
        x, y = tab.run("{ const box = document.querySelector('header').getBoundingClientRect(); [box.x, box.y] }")
        gaps = sum(pixel != RULE for pixel in tab.pixels(round(x), round(y), 1, height - round(y)))
        if gaps: yield f"{width} x {height}: {gaps} pixels of the title's line are missing"


def faults(tab, site):
    for width, height in [(1024, 768), (960, 900), (844, 390), (683, 650)]:
        yield from check_title_line(tab, site, width, height)

    yield from check_flower(tab, site, [56], "Fig. 2 · Bombast", {"bombast"}, tip="duchess")
    yield from check_flower(tab, site, [16], "Fig. 1 · The Old Sun", set())
    regeared = ["Moss", "32 teeth", "Rime", "16 teeth", 56]
    yield from check_flower(tab, site, regeared, "Fig. 2 · Vesper", {"vesper"})
    nudged = [35.25, "Nudge clockwise", 21]
    yield from check_flower(tab, site, nudged, "Fig. 2 · Bombast", {"bombast", "rime"})

    # These take back both of Bombast's turns, so its pen goes round its circle and then unwinds.
    unwound = ["Bombast"] + 6 * (4 * ["Nudge counterclockwise"] + [1]) + [10]
    yield from check_flower(tab, site, unwound, "Fig. 1 · The Old Sun", set())


def main():
    chromium = os.environ.get("CHROME") or os.environ.get("CHROME_PATH") or shutil.which("chromium")
    handler = functools.partial(QuietHandler, directory=os.environ["SITE"])
    server = http.server.ThreadingHTTPServer(("127.0.0.1", 0), handler)
    threading.Thread(target=server.serve_forever, daemon=True).start()
    with tempfile.TemporaryDirectory(ignore_cleanup_errors=True) as folder:
        tab = Tab(chromium or sys.exit("Chromium isn't on PATH"), pathlib.Path(folder))
        try:
            found = list(faults(tab, f"http://127.0.0.1:{server.server_port}/"))
        finally:
            tab.process.terminate()
            tab.process.wait()
    sys.exit("\n".join(found) or 0)


main()
