"""A tab in Chromium, for measuring where each character is drawn, which a scene can't do."""
import contextlib
import json
import os
import shutil
import subprocess
import sys

from built_server import URL, eventually

# Returns each line of the page twice: in the order of its text, and as it's drawn from left to right.
READ_LINES = r"""() => {
  const unwrapped = new CSSStyleSheet();
  unwrapped.replaceSync("* { text-wrap-mode: nowrap !important }");
  document.adoptedStyleSheets = [unwrapped];
  for (const details of document.querySelectorAll("details")) details.open = true;

  // A select's choices can't be measured, but they're drawn as plain text is.
  const labels = new Set([...document.querySelectorAll("option")].map(option => option.label));
  const choices = [...labels].map(label =>
    Object.assign(document.body.appendChild(document.createElement("div")), { textContent: label }));

  const lines = new Map(), range = new Range();
  const walker = document.createTreeWalker(document.body, NodeFilter.SHOW_TEXT);
  for (let node; (node = walker.nextNode()); ) {
    let block = node.parentElement;
    while (getComputedStyle(block).display == "inline") block = block.parentElement;
    if (!lines.has(block)) lines.set(block, [[]]);
    const keepsBreaks = getComputedStyle(block).whiteSpaceCollapse != "collapse";
    for (let i = 0; i < node.length; i++) {
      range.setStart(node, i);
      range.setEnd(node, i + 1);
      const { x, width } = range.getBoundingClientRect();
      if (keepsBreaks && node.data[i] == "\n") lines.get(block).push([]);
      else if (width > 0) lines.get(block).at(-1).push({ x, character: node.data[i].replace(/\s/, " ") });
    }
  }

  choices.forEach(choice => choice.remove());
  document.adoptedStyleSheets = [];
  const spell = line => line.map(it => it.character).join("");
  return [...lines.values()].flat().map(line => [spell(line), spell(line.toSorted((a, b) => a.x - b.x))]);
}"""

SHOWS = "words => document.body?.innerText.includes(words)"
CLICK = "label => [...document.querySelectorAll('button')].find(it => it.textContent == label)?.click()"


class Tab:
    def __init__(self, chromium):
        self.chromium, self.profile, self.session, self.last_id = chromium, {}, {}, 0

    def send(self, method, **params):
        self.last_id += 1
        command = {"id": self.last_id, "method": method, "params": params} | self.session
        self.chromium.stdin.write(json.dumps(command).encode() + b"\0")
        self.chromium.stdin.flush()
        while True:
            message = b""
            while (byte := self.chromium.stdout.read(1)) != b"\0":
                assert byte, "Chromium has stopped"
                message += byte
            reply = json.loads(message)
            if reply.get("id") == self.last_id:
                assert "result" in reply, reply
                return reply["result"]

    def run(self, function, *arguments):
        expression = f"({function})(...{json.dumps(arguments)})"
        reply = self.send("Runtime.evaluate", expression=expression, returnByValue=True)
        assert "exceptionDetails" not in reply, reply
        return reply["result"].get("value")

    # Each visit has a new profile, so that nothing is left of the last person's.
    def visit(self, person, path):
        self.session = {}
        if self.profile:
            self.send("Target.disposeBrowserContext", **self.profile)
        self.profile = self.send("Target.createBrowserContext")
        target = self.send("Target.createTarget", **self.profile, url="about:blank")
        self.session = self.send("Target.attachToTarget", **target, flatten=True)
        for cookie in person.cookies:
            self.send("Network.setCookie", url=URL, name=cookie.name, value=cookie.value, secure=cookie.secure)
        self.send("Page.navigate", url=URL + path)

    # Waits until the page shows these words. It drops a press on a button that has only just come,
    # so that may have to be repeated.
    def reach(self, words, pressing=None):
        eventually(lambda: self.run(SHOWS, words) or (pressing and self.run(CLICK, pressing)))

    def lines(self):
        return self.run(READ_LINES)

    # Selects an element's text, copies it and pastes it into a field, as a person would.
    def copy(self, selector):
        self.run("selector => getSelection().selectAllChildren(document.querySelector(selector))", selector)
        self.send("Input.dispatchKeyEvent", type="keyDown", commands=["copy"])
        self.run("it => document.querySelector(it).appendChild(document.createElement('textarea')).focus()", selector)
        self.send("Input.dispatchKeyEvent", type="keyDown", commands=["paste"])
        return self.run("() => document.activeElement.value")


@contextlib.contextmanager
def browsing():
    program = shutil.which("chromium") or shutil.which("chromium-browser")
    if not program:
        with open(os.environ["SKIP_FILE"], "w") as reason:
            reason.write("Chromium isn't on the PATH.")
        sys.exit(0)

    # It takes commands on descriptor 3 and answers on 4. It opens only this app, and its sandbox
    # doesn't start in a container.
    flags = "--headless --no-sandbox --remote-debugging-pipe --disable-background-networking --user-data-dir=profile"
    command = ["sh", "-c", f'exec "$0" {flags} 3<&0 4>&1 >chromium.log 2>&1', program]
    with subprocess.Popen(command, stdin=subprocess.PIPE, stdout=subprocess.PIPE) as chromium:
        try:
            yield Tab(chromium)
        finally:
            chromium.terminate()
