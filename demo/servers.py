"""A pretend warehouse and carrier on one port, which follow API.md. It stops after ten minutes.

    python3 demo/servers.py PORT
"""
import collections
import datetime
import http.server
import json
import sys
import threading
import time


class World:
    def __init__(self):
        self.listed = {}  # the parcels as the shelf lists them
        self.real = {}  # the parcels as they turn out to be, less those that are missing
        self.boxes = {}
        self.boxed = set()
        self.labels = {}
        self.sales = collections.Counter()  # how many labels were sold, by their box's first parcel
        self.voided = set()

    def receive(self, id, owner, island, grams, days=8, sea_only=False, missing=False, turns_out=()):
        received = datetime.datetime.now(datetime.timezone.utc) - datetime.timedelta(days=days)
        self.listed[id] = {
            "id": id, "owner": owner, "island": island, "grams": grams, "sea_only": sea_only,
            "received_at": received.isoformat(timespec="seconds"),
            "cm": {"length": 30, "width": 20, "height": 10},
        }
        if not missing:
            self.real[id] = {**self.listed[id], **dict(turns_out)}

    def describe(self, box):
        if box["state"] != "open":
            return {"state": box["state"]}
        if missing := [id for id in box["parcels"] if id not in self.real]:
            return {"state": "short", "missing": missing}
        parcels = [self.real[id] for id in box["parcels"]]
        return {
            "state": "packed", "revision": box["revision"], "parcels": parcels,
            "grams": 400 + sum(parcel["grams"] for parcel in parcels),
            "cm": {"length": 30, "width": 20, "height": 10 * len(parcels)},
        }

    def sell(self, order):
        # Labels are bought several at a time, so a plain count would differ from run to run.
        parcel = self.boxes[order["box"]]["parcels"][0]
        self.sales[parcel] += 1
        cents = 500 + order["grams"] // (4 if order["service"] == "air" else 20)
        return {**order, "tracking": f"T-{parcel}-{self.sales[parcel]}", "cents": cents}

    def answer(self, method, path, body):
        match [method, *path.strip("/").split("/")]:
            case ["GET", "parcels"]:
                return 200, {"parcels": [p for id, p in self.listed.items() if id not in self.boxed]}
            case ["PUT", "repacks", id]:
                if id not in self.boxes:
                    self.boxes[id] = {"state": "open", "revision": 1, "parcels": body["parcels"]}
                    self.boxed.update(body["parcels"])
                return 200, {}
            case ["GET", "repacks", id] if id in self.boxes:
                return 200, self.describe(self.boxes[id])
            case ["DELETE", "repacks", id] if id in self.boxes:
                if self.boxes[id]["state"] == "departed":
                    return 409, {}
                if self.boxes[id]["state"] == "open":
                    self.boxes[id]["state"] = "canceled"
                    self.boxed.difference_update(self.boxes[id]["parcels"])
                return 200, {}
            case ["PUT", "repacks", id, "label"] if id in self.boxes:
                if self.describe(self.boxes[id]).get("revision") != body["revision"]:
                    return 409, {}
                self.boxes[id]["tracking"] = body["tracking"]
                return 200, {}
            case ["PUT", "labels", reference]:
                if reference in self.voided:
                    return 409, {}
                if reference not in self.labels:
                    self.labels[reference] = self.sell(body)
                return 200, self.labels[reference]
            case ["DELETE", "labels", reference]:
                self.voided.add(reference)
                return 200, {}
        return 404, {}


def serve(world, port):
    """Answers for the world in the background, until the program ends."""
    lock = threading.Lock()

    class Handler(http.server.BaseHTTPRequestHandler):
        protocol_version = "HTTP/1.1"
        disable_nagle_algorithm = True

        def respond(self):
            sent = self.rfile.read(int(self.headers.get("Content-Length", 0)))
            with lock:
                status, value = world.answer(self.command, self.path, json.loads(sent or "{}"))
                body = json.dumps(value).encode()
            self.send_response(status)
            if status == 429:
                self.send_header("Retry-After", "1")
            self.send_header("Content-Length", str(len(body)))
            self.end_headers()
            self.wfile.write(body)

        do_GET = do_PUT = do_DELETE = respond

        def log_message(self, *_):
            pass

    class Server(http.server.ThreadingHTTPServer):
        request_queue_size = 64

        def handle_error(self, request, address):
            if not isinstance(sys.exc_info()[1], ConnectionError):  # A caller may be killed.
                super().handle_error(request, address)

    threading.Thread(target=Server(("127.0.0.1", port), Handler).serve_forever, daemon=True).start()


def sample_world():
    world = World()
    world.receive("P1", "ann", "Grenada", 2000)
    world.receive("P2", "ann", "Grenada", 5000, missing=True)
    world.receive("P3", "ann", "Grenada", 4000, sea_only=True)
    world.receive("P4", "bob", "Nevis", 16000)
    world.receive("P5", "bob", "Nevis", 12000, days=1, turns_out={"grams": 15000})
    world.receive("P6", "cleo", "Dominica", 1000, days=2)
    return world


if __name__ == "__main__":
    serve(sample_world(), int(sys.argv[1]))
    time.sleep(600)
