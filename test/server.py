"""The built server, for the scripts to run and call. PROGRAM is its path, and PORT is a free port."""
import http.client, json, os, subprocess, time, urllib.parse

JOIN_CODE = "sixteen-or-more-letters"
LARGEST_IMPORT = 500


class Server:
    token = None

    def start(self):
        env = {**os.environ, "JOIN_CODE": JOIN_CODE}
        self.process = subprocess.Popen([os.environ["PROGRAM"]], stdout=subprocess.PIPE, env=env)
        assert self.process.stdout.readline(), "the server didn't start"
        self.connection = http.client.HTTPConnection("127.0.0.1", int(os.environ["PORT"]))

    def kill(self):
        self.process.kill()
        self.process.wait()

    def call(self, method, path, body=None, statuses=(200,), key=None):
        headers = {"content-type": "application/json"}
        if self.token:
            headers["authorization"] = f"Bearer {self.token}"
        if key:
            headers["idempotency-key"] = key
        sent = None if body is None else json.dumps(body, ensure_ascii=False).encode()
        self.connection.request(method, path, sent, headers)
        reply = self.connection.getresponse()
        text = reply.read()
        assert reply.status in statuses, (method, path[:200], reply.status, text[:300])
        return json.loads(text) if text else None

    def join(self, name):
        self.sign_in("/join", name, code=JOIN_CODE)

    def log_in(self, name):
        self.sign_in("/login", name)

    def sign_in(self, path, name, **more):
        """Later calls are made as this member."""
        self.token = self.call("POST", path, {"name": name, "password": f"{name} password", **more})["token"]

    def create(self, path, body):
        return f"{path}/{self.call('POST', path, body, [201])['id']}"

    def add(self, bank, entries):
        """Imports them in as few parts as the server allows, and returns their ids."""
        ids = []
        for at in range(0, len(entries), LARGEST_IMPORT):
            part = {"entries": entries[at : at + LARGEST_IMPORT]}
            ids += self.call("POST", f"{bank}/imports", part, [201])["ids"]
        return ids

    def add_words(self, bank, words):
        return self.add(bank, [{"word": word} for word in words])

    def pages(self, path, **terms):
        found, after = [], ""
        while after is not None:
            query = urllib.parse.urlencode({**terms, "limit": 200, "after": after})
            page = self.call("GET", f"{path}?{query}")
            found += page["entries"]
            after = page["next"]
        return found

    def wait_for(self, alphabet):
        deadline = time.time() + 600
        while self.call("GET", alphabet)["rebuilding"]:
            assert time.time() < deadline, "the rebuild didn't end"
            time.sleep(0.05)
