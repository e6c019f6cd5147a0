"""A small procurement portal to try the watcher against: portal.py FOLDER PORT

FOLDER/ID/N/ holds the documents of amendment N of the tender ID, and the highest N is the current one.
"""
import hashlib
import http.server
import json
import pathlib
import secrets
import sys
import urllib.parse

CLOSES = "2027-03-19T12:00:00Z"
SIGN_IN_PAGE = b"<!doctype html><h1>Please sign in</h1>"


class Portal(http.server.BaseHTTPRequestHandler):
    def do_POST(self):
        form = self.rfile.read(int(self.headers["Content-Length"]))
        if self.path != "/login" or form != b"user=builder&password=demo":
            return self.reply(SIGN_IN_PAGE)
        cookie = f"session={secrets.token_hex(16)}"
        self.server.sessions.add(cookie)
        self.reply(b"", cookie=cookie)

    def do_GET(self):
        if self.headers["Cookie"] not in self.server.sessions:
            return self.reply(SIGN_IN_PAGE)
        tenders = {folder.name: folder for folder in self.server.folder.iterdir()}
        route = [urllib.parse.unquote(part) for part in self.path.split("/")[1:]]
        if route == ["session"]:
            return self.reply(b"")
        if len(route) < 2 or route[0] != "tenders" or route[1] not in tenders:
            return self.reply(b"", status=404)

        latest = max(tenders[route[1]].iterdir(), key=lambda folder: int(folder.name))
        documents = {file.name: file.read_bytes() for file in sorted(latest.iterdir())}
        if len(route) == 2:
            self.send_notice(route[1], int(latest.name), documents)
        elif route[2:-1] == ["documents"] and route[-1] in documents:
            self.send_document(documents[route[-1]])
        else:
            self.reply(b"", status=404)

    def send_notice(self, tender, amendment, documents):
        listed = [
            {"name": name, "size": len(body), "sha256": hashlib.sha256(body).hexdigest()}
            for name, body in documents.items()
        ]
        notice = {"id": tender, "amendment": amendment, "complete": True, "closes": CLOSES, "documents": listed}
        self.reply(json.dumps(notice).encode())

    def send_document(self, body):
        self.reply(body)

    def reply(self, body, status=200, cookie=None):
        self.send_response(status)
        self.send_header("Content-Length", str(len(body)))
        if cookie:
            self.send_header("Set-Cookie", f"{cookie}; HttpOnly")
        self.end_headers()
        self.wfile.write(body)

    def log_message(self, *_):
        pass


def make_server(folder, port, handler=Portal):
    server = http.server.ThreadingHTTPServer(("127.0.0.1", port), handler)
    server.folder = pathlib.Path(folder)
    server.sessions = set()
    return server


if __name__ == "__main__":
    make_server(sys.argv[1], int(sys.argv[2])).serve_forever()
