"""Starts the built server and calls it, for the scripts in this folder. This isn't one of them."""
import contextlib, json, os, re, subprocess, time, urllib.request, uuid

URL = os.environ["URL"]
PASSWORD = "a-long-password"
PLANS = ["free", "plus", "premium", "business"]
REGIONS = ["norte", "nordeste", "centro_oeste", "sudeste", "sul"]


class Person:
    def __init__(self):
        self.opener = urllib.request.build_opener(
            urllib.request.HTTPCookieProcessor(), urllib.request.ProxyHandler({})
        )

    def call(self, export, **arguments):
        headers = {
            "content-type": "application/json",
            "origin": URL,
            "idempotency-key": str(uuid.uuid4()),
        }
        body = json.dumps(arguments).encode()
        request = urllib.request.Request(f"{URL}/_calls/{export}", body, headers)
        with self.opener.open(request, timeout=60) as reply:
            return json.loads(reply.read() or "null")

    def timed_call(self, export, **arguments):
        began = time.monotonic()
        answer = self.call(export, **arguments)
        print(f"{export}: {time.monotonic() - began:.2f} s")
        return answer


def wait_for(find, what):
    for _ in range(600):
        try:
            if found := find():
                return found
        except OSError:
            pass
        time.sleep(0.1)
    raise TimeoutError(what)


@contextlib.contextmanager
def running_server(folder):
    """Serves the data in this folder, with eva@example.com as the admin, and is then killed."""
    settings = {
        "DATA": f"{folder}/data",
        "ADMIN_EMAIL": "eva@example.com",
        "ADMIN_PASSWORD": PASSWORD,
        "SMTP": "log",
    }
    with open(f"{folder}/log", "a") as log:
        program = [os.environ["PROGRAM"]]
        server = subprocess.Popen(program, env=os.environ | settings, stdout=log, stderr=log)
    try:
        yield
    finally:
        server.kill()
        server.wait()


def signed_in(email):
    person = Person()
    wait_for(lambda: person.opener.open(f"{URL}/healthz", timeout=5), "the server didn't start")
    person.call("account/sign_in", email=email, password=PASSWORD)
    return person


def mailed_codes(folder):
    return re.findall(r"/reset#([\w.-]+)", open(f"{folder}/log").read())


def invite_owner(admin, folder, name="ana"):
    earlier = len(mailed_codes(folder))
    admin.call("people/invite", name=name, email=f"{name}@example.com", role="member")
    code = wait_for(lambda: mailed_codes(folder)[earlier:], "no mail")[0]
    Person().call("reset/set_password", code=code, password=PASSWORD)
    return signed_in(f"{name}@example.com")
