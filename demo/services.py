"""Stand-ins for the paid services in policy.json: python3 demo/services.py [SECONDS]

A document whose reference begins with "bad" fails its check, and one that begins with "slow" never
gets an answer. The server stops by itself, after ten minutes unless it's told otherwise.
"""
import http.server
import json
import select
import sys
import threading
import time

DELAYS = {"passport": 0.3, "license": 0.4, "registration": 0.2, "insurance": 0.6}


def judge(documents):
    bad = [name for name, reference in documents.items() if reference.startswith("bad")]
    return {"result": "failed", "reason": f"the {bad[0]} has expired"} if bad else {"result": "passed"}


class Handler(http.server.BaseHTTPRequestHandler):
    protocol_version = "HTTP/1.1"
    disable_nagle_algorithm = True

    def do_POST(self):
        question = json.loads(self.rfile.read(int(self.headers["Content-Length"])))
        check, documents = question["check"], question["documents"]
        self.server.calls.append((question, self.headers))

        is_slow = any(reference.startswith("slow") for reference in documents.values())
        delay = 60 if is_slow else self.server.delays.get(check, 0)
        if select.select([self.connection], [], [], delay)[0]:
            self.server.abandoned.append(check)  # The caller hung up.
            self.close_connection = True
            return

        body = json.dumps(self.server.judge(documents)).encode()
        self.send_response(200)
        self.send_header("Content-Length", str(len(body)))
        self.end_headers()
        self.wfile.write(body)

    def log_message(self, *_):
        pass


class Server(http.server.ThreadingHTTPServer):
    request_queue_size = 256

    def __init__(self, port, delays):
        super().__init__(("127.0.0.1", port), Handler)
        self.delays, self.calls, self.abandoned = dict(delays), [], []
        self.judge = judge
        threading.Thread(target=self.serve_forever, daemon=True).start()


if __name__ == "__main__":
    Server(8741, DELAYS)
    time.sleep(float(sys.argv[1]) if len(sys.argv) > 1 else 600)
