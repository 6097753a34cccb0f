"""Starts the built program in PROGRAM, on the database in DATABASE_URL, and calls it."""
import contextlib
import http.client
import json
import os
import subprocess
import sys
import tempfile
import time
import zlib

ADMIN = "the-admin-token-for-scripts"
PORT = int(os.environ["PORT"])
PSQL = ["psql", "-qAt", "-v", "ON_ERROR_STOP=1", os.environ["DATABASE_URL"]]
YES = {"choices": ["yes"]}


@contextlib.contextmanager
def send(token, method, path, body=None, port=PORT):
    with contextlib.closing(http.client.HTTPConnection("127.0.0.1", port, timeout=150)) as link:
        text = json.dumps(body, ensure_ascii=False, separators=(",", ":"))
        headers = {"authorization": f"Bearer {token}", "content-type": "application/json"}
        link.request(method, path, None if body is None else text.encode(), headers)
        yield link.getresponse()


def call(token, method, path, body=None, port=PORT):
    with send(token, method, path, body, port) as reply:
        return reply.status, json.loads(reply.read() or "null")


def ok(token, method, path, body=None, port=PORT):
    status, reply = call(token, method, path, body, port)
    assert status < 300, (method, path, status, reply)
    return reply


def checksum(token, path):
    """Returns a reply's status and checksum, without keeping its body."""
    with send(token, "GET", path) as reply:
        total = 0
        while piece := reply.read(1 << 20):
            total = zlib.crc32(piece, total)
        return reply.status, total


@contextlib.contextmanager
def server(port=PORT, program=os.environ["PROGRAM"]):
    with tempfile.TemporaryFile() as log:
        settings = {**os.environ, "PORT": str(port), "ADMIN_TOKEN": ADMIN}
        process = subprocess.Popen([program], env=settings, stdout=log, stderr=log)
        try:
            for _ in range(600):
                assert process.poll() is None, "the server stopped"
                with contextlib.suppress(ConnectionError):
                    call(ADMIN, "GET", "/surveys", port=port)
                    break
                time.sleep(0.1)
            yield process
        except BaseException:
            log.seek(0)
            sys.stderr.buffer.write(log.read()[-2000:])
            raise
        finally:
            process.terminate()
            process.wait()


@contextlib.contextmanager
def timed(what):
    began = time.monotonic()
    yield
    print(f"{what}: {time.monotonic() - began:.2f} s", flush=True)


def new_token(account):
    return ok(ADMIN, "POST", f"/accounts/{account}/token")["token"]


def add_account():
    account = ok(ADMIN, "POST", "/accounts", {"name": "someone"})["id"]
    return account, new_token(account)


def create_survey(questions):
    """Returns the token of its author, and its path. It has one section, `s`."""
    _, author = add_account()
    survey = {"title": "Test", "sections": [{"id": "s", "title": "S"}], "questions": questions}
    return author, "/surveys/" + ok(author, "POST", "/surveys", survey)["id"]


def add_member(author, survey, role):
    """Returns their account and their token."""
    account, token = add_account()
    ok(author, "PUT", f"{survey}/members/{account}", {"role": role})
    return account, token


def invite(author, survey):
    return add_member(author, survey, "respondent")[1]


# These three have to succeed. To get a status and a reply instead, pass `via=call`.

def answer(token, survey, question, given=YES, revision=1, via=ok):
    return via(token, "PUT", f"{survey}/response/answers/{question}", {"revision": revision, **given})


def submit(token, survey, revision=1, via=ok):
    return via(token, "POST", f"{survey}/response/submit", {"revision": revision})


def edit(token, survey, edits, revision=1, via=ok, route="edits"):
    return via(token, "POST", f"{survey}/{route}", {"revision": revision, "edits": edits})


def removal(question):
    return {"op": "remove_question", "question": question}


def yes_or_no(number):
    choices = [{"id": "yes", "label": "Yes"}, {"id": "no", "label": "No"}]
    return {"id": f"q{number}", "section": "s", "prompt": "?", "kind": "single", "choices": choices}


def sql(*transactions):
    return subprocess.check_output(PSQL + [f"--command={each}" for each in transactions], text=True).strip()


def empty_database():
    sql("set client_min_messages = error; drop schema public cascade; create schema public")


def stop_autovacuum(*tables):
    """With no tables, it's stopped for all of them."""
    tables = tables or sql("select relname from pg_stat_user_tables").split()
    sql(";".join(f"alter table {table} set (autovacuum_enabled = false)" for table in tables))


def analyze(*tables):
    """With no tables, it analyzes all of them."""
    sql(f"set client_min_messages = error; analyze {', '.join(tables)}")


def rows_read(after="%"):
    wait_for_counts(after)
    return int(sql("""select (select sum(seq_tup_read) from pg_stat_user_tables)
        + (select sum(idx_tup_read) from pg_stat_user_indexes)"""))


def searches_made(after="%"):
    """Each scan of a table or an index is one, however many rows it reads."""
    wait_for_counts(after)
    return int(sql("select sum(seq_scan) + sum(idx_scan) from pg_stat_user_tables"))


def wait_for_counts(after):
    """A connection only reports its last counts as it ends. So this waits for all others to end, or
    just for those whose application's name is `after`."""
    others = f"""select 1 from pg_stat_activity where datname = current_database()
        and backend_type = 'client backend' and pid <> pg_backend_pid()
        and application_name like '{after}'"""
    while sql(others):
        time.sleep(0.05)
