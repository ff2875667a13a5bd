// Path data for the scripts.
export const squares = "M100 100 H400 V400 H100 Z M200 200 H300 V300 H200 Z";
export const icon = "M12 2a10 10 0 1 0 0 20 10 10 0 0 0 0-20zm0 4.5a5.5 5.5 0 1 1 0 11 5.5 5.5 0 0 1 0-11z";

// They're the same on every run.
export function randomNumbers() {
  let seed = 1;
  return limit => (seed = seed * 48271 % 2147483647) % limit;
}

// Path data with fractions, some 400 times `unit` across.
export function randomCurves(below, count, unit, letters = "LHVCSQTAAlcsqtaZM") {
  const numbers = count => Array.from({ length: count }, () => +(below(40000) / 100 * unit).toPrecision(6)).join(" ");
  const command = letter => letter + (/a/i.test(letter)
    ? `${numbers(2)} ${below(360)} ${below(2)} ${below(2)} ${numbers(2)}`
    : numbers({ Z: 0, H: 1, V: 1, C: 6, S: 4, Q: 4 }[letter.toUpperCase()] ?? 2));
  return `M${numbers(2)}${Array.from({ length: count }, () => command(letters[below(letters.length)])).join("")}`;
}

// A polygon of random corners.
export function scribble(corners) {
  const below = randomNumbers();
  return `M${Array.from({ length: corners }, () => `${below(641)} ${below(481)}`).join(" L")} Z`;
}
