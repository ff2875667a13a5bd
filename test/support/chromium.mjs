// Just enough of the DevTools protocol to drive one tab of a headless Chromium.
import { spawn } from "node:child_process";
import { once } from "node:events";
import { setTimeout as sleep } from "node:timers/promises";

export async function launch(profile) {
  const program = process.env.CHROME_PATH ?? process.env.CHROME ?? "chromium";
  const flags = ["--headless", "--remote-debugging-pipe", "--window-size=1360,900"];

  // Chromium can't use its sandbox as root. It's only shown this project's own files.
  if (process.getuid() === 0) flags.push("--no-sandbox");
  const child = spawn(program, [...flags, `--user-data-dir=${profile}`], {
    stdio: ["ignore", "ignore", "ignore", "pipe", "pipe"],
  });
  await once(child, "spawn");

  const call = connect(child.stdio[3], child.stdio[4]);
  const { targetId } = await call("Target.createTarget", { url: "about:blank" });
  const { sessionId } = await call("Target.attachToTarget", { targetId, flatten: true });
  const send = (method, params) => call(method, params, sessionId);

  async function evaluate(expression) {
    const options = { expression, returnByValue: true, awaitPromise: true, userGesture: true };
    return (await send("Runtime.evaluate", options)).result.value;
  }

  // If it's killed, its helper processes go on writing to the profile while that's being removed.
  async function close() {
    call("Browser.close");
    await once(child, "exit");
  }

  return { send, evaluate, close };
}

function connect(input, output) {
  const waiting = new Map();
  let unread = "";
  let lastId = 0;
  output.setEncoding("utf8").on("data", chunk => {
    const messages = (unread + chunk).split("\0");
    unread = messages.pop();
    for (const message of messages.map(text => JSON.parse(text))) waiting.get(message.id)?.(message);
  });

  return (method, params, sessionId) => new Promise((resolve, reject) => {
    waiting.set(++lastId, ({ result, error }) => error ? reject(new Error(error.message)) : resolve(result));
    input.write(JSON.stringify({ id: lastId, method, params, sessionId }) + "\0");
  });
}

// Returns the first answer that's truthy.
export async function until(what, ask) {
  for (let tries = 0; tries < 600; tries++) {
    const answer = await ask();
    if (answer) return answer;
    await sleep(100);
  }

  throw new Error(`gave up waiting for ${what}`);
}
