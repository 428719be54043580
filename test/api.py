"""What the Python scripts here share: starting the built server, and calling it."""
import http.client, json, os, subprocess

# What goes around a file, in an upload's body.
FORM_TYPE = "multipart/form-data; boundary=cut"
FORM_START = b'--cut\r\nContent-Disposition: form-data; name="file"; filename="night.bin"\r\n\r\n'
FORM_END = b"\r\n--cut--\r\n"


def start(**settings):
    environment = {**os.environ, **settings}
    server = subprocess.Popen([os.environ["PROGRAM"]], stdout=subprocess.PIPE, env=environment)
    assert server.stdout.readline(), "the server didn't start"
    return server


def connect():
    return http.client.HTTPConnection("127.0.0.1", int(os.environ["PORT"]), timeout=300)


class Analyst:
    def __init__(self, name, route="/join"):
        self.headers = {}
        self.password = "a long password"
        self.begin_session(route, {"name": name, "password": self.password})

    def begin_session(self, route, body):
        session = self.call(200, "POST", route, body)
        self.headers["authorization"] = "Bearer " + json.loads(session)["token"]

    def change_password(self):
        self.begin_session("/password", {"password": self.password, "new_password": self.password + "!"})
        self.password += "!"

    def call(self, status, method, path, body=None, content_type="application/json", connection=None):
        link = connection or connect()
        body = json.dumps(body) if isinstance(body, dict) else body
        link.request(method, path, body, {"content-type": content_type, **self.headers})
        response = link.getresponse()
        reply = response.read().decode()
        assert response.status == status, (method, path, response.status, reply[:200])
        return reply

    def add_clock(self, fine_modulus, fine_bytes, **more):
        """Returns the new clock's path."""
        clock = {"name": "probe", "fine_modulus": fine_modulus, "fine_bytes": fine_bytes, **more}
        return "/clocks/" + json.loads(self.call(201, "POST", "/clocks", clock))["id"]
