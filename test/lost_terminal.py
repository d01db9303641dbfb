#!/usr/bin/env python3
# Closes the terminal of an interactive shell in the middle of a rollback, which has to finish.
import fcntl, json, os, pty, shutil, time

demo = os.environ["DEMO"] = os.path.join(os.path.dirname(os.path.abspath(__file__)), "..", "demo")
repair = "db/open-repairs/cobalt.json"

with open("t.json", "w") as file:
    failure = {"on": "apply", "step": "unique_number", "effect": {"error": "duplicate key"}}
    json.dump({"cobalt": [failure, {"on": "undo", "effect": {"slow": 3000}}]}, file)

for output in ["> report 2> progress", "", "2>&1 | cat"]:
    shutil.rmtree("db", ignore_errors=True)
    shutil.copytree(f"{demo}/databases", "db")
    shell, terminal = pty.fork()
    if shell == 0:
        os.execvpe("bash", ["bash", "--norc", "-i"], {**os.environ, "HISTFILE": ""})

    command = f'"$PROGRAM" "$DEMO/plan.json" db --only cobalt --troubles t.json {output}\n'
    os.write(terminal, command.encode())

    # The repair is saved just before the undo.
    deadline = time.monotonic() + 30
    while not os.path.exists(repair):
        assert time.monotonic() < deadline, "the rollback never began"
        time.sleep(0.05)

    os.close(terminal)
    os.waitpid(shell, 0)

    # The run holds this lock until it ends.
    folder = os.open("db", os.O_RDONLY)
    fcntl.flock(folder, fcntl.LOCK_EX)
    os.close(folder)

    with open("db/cobalt.json") as file:
        assert len(json.load(file)["history"]) == 3, f"the rollback was cut short: {output!r}"
    assert not os.path.exists(repair), f"a repair was left open: {output!r}"

with open("report") as file:
    assert "3    3  rolled back" in file.read()
