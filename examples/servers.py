"""A stand-in for both the warehouse and the payment server, to try the command against.

Run it as `python3 examples/servers.py PORT`. Size 45 is sold out, there's no size 4e, and every other
is in stock. It forgets all when it stops.
"""
import http.server
import json
import sys


class Handler(http.server.BaseHTTPRequestHandler):
    def do_POST(self):
        request = json.loads(self.rfile.read(int(self.headers["Content-Length"])))
        body = json.dumps(self.server.answer(self.path, self.headers["Idempotency-Key"], request))
        self.send_response(200)
        self.send_header("Content-Length", str(len(body)))
        self.end_headers()
        self.wfile.write(body.encode())

    def log_message(self, *_):
        pass


class Servers(http.server.HTTPServer):
    def __init__(self, port):
        super().__init__(("127.0.0.1", port), Handler)
        self.answers, self.refunds, self.reservations = {}, [], []

    def answer(self, path, key, request):
        if (path, key) not in self.answers:
            act = {"/refunds": self.refund, "/reservations": self.reserve}[path]
            self.answers[path, key] = act(request)
        return self.answers[path, key]

    def refund(self, request):
        self.refunds.append(request)
        return {"status": "refunded", "reference": f"re_{len(self.refunds)}"}

    def reserve(self, request):
        if request["size"] == "45":
            return {"status": "sold_out"}
        if request["size"] == "4e":
            return {"status": "no_such_size"}
        self.reservations.append(request)
        return {"status": "reserved", "reference": f"R-{len(self.reservations)}"}


if __name__ == "__main__":
    Servers(int(sys.argv[1])).serve_forever()
