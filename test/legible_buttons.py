#!/usr/bin/env python3
"""Checks that buttons' words stand out from their backgrounds, which a page test can't see.

It serves the built site to Chromium with legible_buttons.js added, and that posts what it measures.
"""
import functools
import http.server
import json
import os
import pathlib
import queue
import shutil
import signal
import subprocess
import sys
import tempfile
import threading

LEAST_CONTRAST = 4.5  # WCAG's ratio for ordinary text.

reports = queue.Queue()


class Site(http.server.SimpleHTTPRequestHandler):
    def do_GET(self):
        if self.path == "/":
            page = pathlib.Path(self.directory, "index.html").read_text()
            self.reply("text/html", page.replace("<head>", '<head><script src="/probe.js"></script>'))
        elif self.path == "/probe.js":
            self.reply("text/javascript", pathlib.Path(__file__).with_suffix(".js").read_text())
        else:
            super().do_GET()

    def do_POST(self):
        reports.put(json.loads(self.rfile.read(int(self.headers["Content-Length"]))))
        self.reply("text/plain", "")

    def reply(self, content_type, text):
        self.send_response(200)
        self.send_header("Content-Type", f"{content_type}; charset=utf-8")
        self.end_headers()
        self.wfile.write(text.encode())

    def log_message(self, *_):
        pass


def measure(chromium, url, scheme):
    with tempfile.TemporaryDirectory(ignore_cleanup_errors=True) as profile:
        flags = ["--headless", "--disable-background-networking", f"--user-data-dir={profile}"]
        flags.append(f"--blink-settings=preferredColorScheme={int(scheme == 'light')}")
        if os.environ.get("STET_NO_BROWSER_SANDBOX") == "1":
            flags.append("--no-sandbox")
        browser = subprocess.Popen(
            [chromium, *flags, url], stderr=subprocess.DEVNULL, start_new_session=True
        )
        try:
            report = reports.get(timeout=120)
        finally:
            os.killpg(browser.pid, signal.SIGKILL)
            browser.wait()
    assert report.get("scheme") == scheme, report
    return report["buttons"]


chromium = os.environ.get("CHROME_PATH") or shutil.which("chromium")
if not chromium:
    pathlib.Path(os.environ["SKIP_FILE"]).write_text("Chromium isn't installed.")
    sys.exit()

handler = functools.partial(Site, directory=os.environ["SITE"])
server = http.server.ThreadingHTTPServer(("127.0.0.1", 0), handler)
threading.Thread(target=server.serve_forever, daemon=True).start()
url = f"http://127.0.0.1:{server.server_port}/"

faint = [
    f"In {scheme} mode, {label!r} has a contrast of {contrast:.2f}."
    for scheme in ["light", "dark"]
    for label, contrast in measure(chromium, url, scheme).items()
    if contrast < LEAST_CONTRAST
]
sys.exit("\n".join(faint) or None)
