"""What the Python scripts here share: running the built server, and calling it."""
import http.client, itertools, json, os, signal, struct, subprocess, time
from concurrent.futures import ThreadPoolExecutor

# What goes around a file, in an upload's body.
FORM_TYPE = "multipart/form-data; boundary=cut"
FORM_START = b'--cut\r\nContent-Disposition: form-data; name="file"; filename="night.bin"\r\n\r\n'
FORM_END = b"\r\n--cut--\r\n"

PASSWORD = "a long password"


class Server:
    """The built server, with these environment variables. Leaving a `with` block kills it."""

    def __init__(self, **settings):
        self.environment = {**os.environ, **settings}
        self.start()

    def __enter__(self):
        return self

    def __exit__(self, *_):
        self.stop(signal.SIGKILL)

    def start(self):
        self.process = subprocess.Popen([os.environ["PROGRAM"]], stdout=subprocess.PIPE, env=self.environment)
        assert self.process.stdout.readline(), "the server didn't start"

    def stop(self, how=signal.SIGTERM, timeout=None):
        """Returns its exit code."""
        self.process.send_signal(how)
        return self.process.wait(timeout)

    def kill_and_restart(self):
        self.stop(signal.SIGKILL)
        self.start()


def connect():
    return http.client.HTTPConnection("127.0.0.1", int(os.environ["PORT"]), timeout=300)


class Client:
    """Calls the server with a session's token or an API key, or else as a stranger."""

    def __init__(self, token=None):
        self.headers = {"authorization": f"Bearer {token}"} if token else {}

    def call(self, status, method, path, body=None, content_type="application/json", connection=None):
        link = connection or connect()
        body = json.dumps(body, ensure_ascii=False).encode() if isinstance(body, dict) else body
        link.request(method, path, body, {"content-type": content_type, **self.headers})
        response = link.getresponse()
        reply = response.read().decode()
        assert response.status == status, (method, path, response.status, reply[:200])
        return reply

    def add_points(self, clock, points, connections=8):
        """Each point is its JSON body. They're sent on several connections at once."""

        def add(first):
            connection = connect()
            for point in points[first::connections]:
                self.call(201, "POST", f"{clock}/points", point, connection=connection)

        with ThreadPoolExecutor(connections) as pool:
            list(pool.map(add, range(connections)))

    def upload(self, clock, file, status=201, fields=b""):
        """Sends a file after any other fields, and returns the reply's JSON. The file is bytes, or
        else its chunks, which are sent as they come."""
        start = fields + FORM_START
        form = start + file + FORM_END if isinstance(file, bytes) else itertools.chain([start], file, [FORM_END])
        return json.loads(self.call(status, "POST", f"{clock}/uploads", form, FORM_TYPE))


class Analyst(Client):
    def __init__(self, name, route="/join"):
        super().__init__()
        self.password = PASSWORD
        self.begin_session(route, {"name": name, "password": self.password})

    def begin_session(self, route, body):
        session = self.call(200, "POST", route, body)
        self.headers["authorization"] = "Bearer " + json.loads(session)["token"]

    def change_password(self):
        self.begin_session("/password", {"password": self.password, "new_password": self.password + "!"})
        self.password += "!"

    def add_clock(self, fine_modulus, fine_bytes, **more):
        """Returns the new clock's path."""
        clock = {"name": "probe", "fine_modulus": fine_modulus, "fine_bytes": fine_bytes, **more}
        return "/clocks/" + json.loads(self.call(201, "POST", "/clocks", clock))["id"]

    def add_station(self):
        """Returns a client that has a new API key."""
        made = self.call(201, "POST", "/keys", {"label": "dish", "password": self.password})
        return Client(json.loads(made)["key"])


def packet(coarse, fine, fine_bytes=2, payload=b"", apid=100, sequence=0):
    body = struct.pack(">I", coarse) + fine.to_bytes(fine_bytes, "big") + payload
    return struct.pack(">HHH", 0x0800 + apid, 0xC000 + sequence, len(body) - 1) + body


def sheet_path(clock, uploaded):
    return f"{clock}/uploads/{uploaded['id']}/packets.csv"


def timed(label, work):
    began = time.monotonic()
    result = work()
    print(f"{label}: {time.monotonic() - began:.1f} s", flush=True)
    return result
