"""Opens the built site in Chromium, takes some steps, and returns the sound that came out."""
import array
import contextlib
import http.server
import json
import os
import pathlib
import queue
import shutil
import subprocess
import tempfile
import threading

SITE = pathlib.Path(os.environ["SITE"])
EAR = pathlib.Path(__file__).with_name("ear.js")


def record(address, steps, frame_rate=25):
    """Returns the samples of the left and right channels. ear.js has the kinds of step."""
    seconds = 1 + sum(step[1] for step in steps if step[0] == "wait")
    replies = queue.Queue()
    plan = {"steps": steps, "seconds": seconds, "frame_rate": frame_rate}
    with serving(plan, replies) as origin, browsing(origin + address):
        path, body = replies.get(timeout=120)

    assert path == "/heard", body.decode()
    samples = array.array("f", body)
    return samples[: len(samples) // 2], samples[len(samples) // 2 :]


@contextlib.contextmanager
def serving(plan, replies):
    page = (SITE / "index.html").read_text()
    page = page.replace("<title>", '<script src="/ear.js"></script><title>', 1)
    # The ear posts its recording here, which some builds' content policy wouldn't allow.
    page = page.replace("default-src 'none';", "default-src 'none'; connect-src 'self';", 1)
    changed = {
        "/": ("text/html", page),
        "/ear.js": ("text/javascript", f"const plan = {json.dumps(plan)}\n{EAR.read_text()}"),
    }

    class Handler(http.server.SimpleHTTPRequestHandler):
        def __init__(self, *details):
            super().__init__(*details, directory=SITE)

        def do_GET(self):
            path = self.path.partition("?")[0]
            if path not in changed:
                return super().do_GET()
            self.reply(*changed[path])

        def do_POST(self):
            body = self.rfile.read(int(self.headers["Content-Length"]))
            self.reply("text/plain", "")
            replies.put((self.path, body))

        def reply(self, content_type, text):
            self.send_response(200)
            self.send_header("Content-Type", f"{content_type}; charset=utf-8")
            self.end_headers()
            self.wfile.write(text.encode())

        def log_message(self, *_):
            pass

    with http.server.ThreadingHTTPServer(("127.0.0.1", 0), Handler) as server:
        threading.Thread(target=server.serve_forever, daemon=True).start()
        try:
            yield f"http://127.0.0.1:{server.server_port}"
        finally:
            server.shutdown()


@contextlib.contextmanager
def browsing(url):
    names = [os.environ.get("CHROME_PATH", ""), "chromium", "chromium-browser", "google-chrome"]
    program = next(filter(None, map(shutil.which, names)), None)
    assert program, "Chromium isn't on the PATH"
    with tempfile.TemporaryDirectory(ignore_cleanup_errors=True) as profile:
        flags = ["--headless", "--disable-background-networking", f"--user-data-dir={profile}"]
        if os.geteuid() == 0:
            flags.append("--no-sandbox")  # Chromium won't start as root otherwise.
        quiet = {"stdout": subprocess.DEVNULL, "stderr": subprocess.DEVNULL}
        with subprocess.Popen([program, *flags, url], **quiet) as browser:
            try:
                yield
            finally:
                browser.terminate()
