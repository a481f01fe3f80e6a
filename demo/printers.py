"""Pretend printers, which show their paper on the terminal.

    python3 demo/printers.py demo/kitchen.json

Type "grill out 6" to have the grill printer run out of paper after six more rows,
"grill jam" to jam it, and "grill fix" to mend it. Ctrl-D ends them all.
"""
import json
import re
import socket
import sys
import threading

REAL_TIME = re.compile(rb"\x10\x04(?P<question>.)|\x10\x14\x08.{7}", re.DOTALL)
QUEUED = re.compile(
    rb"\x1b@|\x1bt.|\x1b!.(?P<row>[^\n]*)\n|(?P<cut>\x1dVB.)|\x1d\(H\x06\x0000(?P<marker>.{4})",
    re.DOTALL,
)


class Printer:
    """Calls `show` with each row that it prints, and with None for a cut."""

    def __init__(self, port, show):
        self.show = show
        self.rows_left = None
        self.is_jammed = False
        self.buffer = b""
        self.listener = socket.create_server(("127.0.0.1", port))
        threading.Thread(target=self.serve, daemon=True).start()

    def serve(self):
        while True:
            connection, _ = self.listener.accept()
            with connection:
                try:
                    while data := connection.recv(4096):
                        connection.sendall(self.receive(data))
                except OSError:
                    pass  # The keeper resets a connection that it has finished with.

    def receive(self, data):
        self.buffer += data
        replies = b""
        while command := REAL_TIME.search(self.buffer):
            before, after = self.buffer[: command.start()], self.buffer[command.end() :]
            if command["question"]:
                self.buffer = before + after
                replies += bytes([self.status(command["question"][0])])
            else:
                self.buffer = after
                replies += b"\x37\x25\x00"

        while self.rows_left != 0 and not self.is_jammed and (command := QUEUED.match(self.buffer)):
            self.buffer = self.buffer[command.end() :]
            if command["row"] is not None:
                self.show(command["row"].decode("cp1252"))
                if self.rows_left is not None:
                    self.rows_left -= 1
            elif command["cut"]:
                self.show(None)
            elif command["marker"]:
                replies += b"\x37\x22" + command["marker"] + b"\x00"

        return replies

    def status(self, question):
        if self.rows_left == 0:
            return {2: 0x32, 4: 0x7E}[question]
        return 0x52 if self.is_jammed and question == 2 else 0x12

    def fix(self):
        self.rows_left, self.is_jammed = None, False


def on_terminal(name, columns):
    def show(row):
        print(f"{name:>8} |{'~' * columns if row is None else row:{columns}}|\n", end="", flush=True)

    return show


def main():
    with open(sys.argv[1]) as file:
        entries = json.load(file)["printers"]

    printers = {
        name: Printer(int(entry["address"].split(":")[1]), on_terminal(name, entry["columns"]))
        for name, entry in entries.items()
    }

    for line in sys.stdin:
        match line.split():
            case [name, "out", rows] if name in printers and rows.isdecimal():
                printers[name].rows_left = int(rows)
            case [name, "jam"] if name in printers:
                printers[name].is_jammed = True
            case [name, "fix"] if name in printers:
                printers[name].fix()
            case _:
                print("Type NAME out ROWS, NAME jam or NAME fix.")


if __name__ == "__main__":
    main()
