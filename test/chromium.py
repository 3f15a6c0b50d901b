"""A tab in Chromium, for measuring where each character is drawn, which a scene can't do."""
import contextlib
import json
import os
import shutil
import subprocess
import sys

from built_server import URL, eventually

# Returns each line of the page twice: in the order of its text, and as it's drawn from left to right.
READ_LINES = r"""() => {
  const unwrapped = new CSSStyleSheet();
  unwrapped.replaceSync("* { text-wrap-mode: nowrap !important }");
  document.adoptedStyleSheets = [unwrapped];

  // A select's choices can't be measured, but they're drawn as plain text is.
  const choices = [...document.querySelectorAll("option")].map(option =>
    Object.assign(document.body.appendChild(document.createElement("div")), { textContent: option.label }));

  const lines = new Map(), range = new Range();
  const walker = document.createTreeWalker(document.body, NodeFilter.SHOW_TEXT);
  for (let node; (node = walker.nextNode()); ) {
    let block = node.parentElement;
    while (getComputedStyle(block).display == "inline") block = block.parentElement;
    if (!lines.has(block)) lines.set(block, [[]]);
    const keepsBreaks = getComputedStyle(block).whiteSpaceCollapse != "collapse";
    for (let i = 0; i < node.length; i++) {
      range.setStart(node, i);
      range.setEnd(node, i + 1);
      const { x, width } = range.getBoundingClientRect();
      if (keepsBreaks && node.data[i] == "\n") lines.get(block).push([]);
      else if (width > 0) lines.get(block).at(-1).push({ x, character: node.data[i].replace(/\s/, " ") });
    }
  }

  choices.forEach(choice => choice.remove());
  document.adoptedStyleSheets = [];
  const spell = line => line.map(it => it.character).join("");
  return [...lines.values()].flat().map(line => [spell(line), spell(line.toSorted((a, b) => a.x - b.x))]);
}"""

CLICK = """label => {
  const button = [...document.querySelectorAll("button, summary")].find(it => it.textContent == label);
  button?.click();
  return button != undefined;
}"""


class Tab:
    def __init__(self, chromium):
        self.chromium, self.session, self.last_id = chromium, {}, 0
        target = self.send("Target.createTarget", url="about:blank")
        self.session = self.send("Target.attachToTarget", **target, flatten=True)

    def send(self, method, **params):
        self.last_id += 1
        command = {"id": self.last_id, "method": method, "params": params} | self.session
        self.chromium.stdin.write(json.dumps(command).encode() + b"\0")
        self.chromium.stdin.flush()
        while True:
            message = b""
            while (byte := self.chromium.stdout.read(1)) != b"\0":
                assert byte, "Chromium has stopped"
                message += byte
            reply = json.loads(message)
            if reply.get("id") == self.last_id:
                assert "result" in reply, reply
                return reply["result"]

    def run(self, function, *arguments):
        expression = f"({function})(...{json.dumps(arguments)})"
        reply = self.send("Runtime.evaluate", expression=expression, returnByValue=True, awaitPromise=True)
        assert "exceptionDetails" not in reply, reply
        return reply["result"].get("value")

    def visit(self, person, path):
        self.send("Page.navigate", url="about:blank")
        for cookie in person.cookies:
            self.send("Network.setCookie", url=URL, name=cookie.name, value=cookie.value, secure=cookie.secure)
        self.send("Page.navigate", url=URL + path)

    def click(self, label):
        eventually(lambda: self.run(CLICK, label))

    def lines(self, once_showing):
        eventually(lambda: self.run("words => document.body?.innerText.includes(words)", once_showing))
        return self.run(READ_LINES)


@contextlib.contextmanager
def browsing():
    program = shutil.which("chromium") or shutil.which("chromium-browser")
    if not program:
        with open(os.environ["SKIP_FILE"], "w") as reason:
            reason.write("Chromium isn't on the PATH.")
        sys.exit(0)

    # It takes commands on descriptor 3 and answers on 4. It opens only this app, and its sandbox
    # doesn't start in a container.
    flags = "--headless --no-sandbox --remote-debugging-pipe --disable-background-networking --user-data-dir=profile"
    command = ["sh", "-c", f'exec "$0" {flags} 3<&0 4>&1 >chromium.log 2>&1', program]
    with subprocess.Popen(command, stdin=subprocess.PIPE, stdout=subprocess.PIPE) as chromium:
        try:
            yield Tab(chromium)
        finally:
            chromium.terminate()
