"""Serves the built site to Chromium with a probe added, for what a page test can't see.

A probe is a script whose `survey()` runs in the page, and gives what it measures. It can use
the helpers in probing.js.
"""
import functools
import http.server
import json
import os
import pathlib
import queue
import shutil
import signal
import subprocess
import sys
import tempfile
import threading

LEAST_CONTRAST = 4.5  # WCAG's ratio for ordinary text.

HERE = pathlib.Path(__file__).parent


class Site(http.server.SimpleHTTPRequestHandler):
    def do_GET(self):
        if self.path == "/":
            page = pathlib.Path(self.directory, "index.html").read_text()
            self.reply("text/html", page.replace("<head>", '<head><script src="/probe.js"></script>'))
        elif self.path == "/probe.js":
            self.reply("text/javascript", self.server.probe)
        else:
            super().do_GET()

    def do_POST(self):
        self.server.reports.put(json.loads(self.rfile.read(int(self.headers["Content-Length"]))))
        self.reply("text/plain", "")

    def reply(self, content_type, text):
        self.send_response(200)
        self.send_header("Content-Type", f"{content_type}; charset=utf-8")
        self.end_headers()
        self.wfile.write(text.encode())

    def log_message(self, *_):
        pass


def survey(probe, *flags):
    chromium = os.environ.get("CHROME_PATH") or shutil.which("chromium")
    if not chromium:
        pathlib.Path(os.environ["SKIP_FILE"]).write_text("Chromium isn't installed.")
        sys.exit()

    handler = functools.partial(Site, directory=os.environ["SITE"])
    server = http.server.ThreadingHTTPServer(("127.0.0.1", 0), handler)
    server.probe = (HERE / "probing.js").read_text() + (HERE / probe).read_text()
    server.reports = queue.Queue()
    threading.Thread(target=server.serve_forever, daemon=True).start()

    with tempfile.TemporaryDirectory(ignore_cleanup_errors=True) as profile:
        flags = [*flags, "--headless", "--disable-background-networking", f"--user-data-dir={profile}"]
        if os.environ.get("STET_NO_BROWSER_SANDBOX") == "1":
            flags.append("--no-sandbox")
        url = f"http://127.0.0.1:{server.server_port}/"
        browser = subprocess.Popen(
            [chromium, *flags, url], stderr=subprocess.DEVNULL, start_new_session=True
        )
        try:
            report = server.reports.get(timeout=120)
        finally:
            os.killpg(browser.pid, signal.SIGKILL)
            browser.wait()
            server.shutdown()
    assert "error" not in report, report
    return report
