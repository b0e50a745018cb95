// Helpers that run in the page, for the functions that a script gives to `tab.call`. That sends
// their source along, so they can only use each other and the browser.

export function find(selector) {
  return document.querySelector(selector);
}

// This goes by an element's label if it has one, and otherwise by its text.
export function named(selector, name) {
  return [...document.querySelectorAll(selector)].find((it) => (it.ariaLabel ?? it.textContent) === name);
}

export function button(name) {
  return named("button", name);
}

// Waits until `found` gives something, and returns that.
export async function until(found) {
  while (!found()) {
    if (document.body?.textContent.includes("Something went wrong")) throw new Error("The page panicked");
    await new Promise((resolve) => setTimeout(resolve, 10));
  }
  return found();
}

// Tells the page that someone has changed the field.
export function change(field) {
  for (const type of ["input", "change"]) field.dispatchEvent(new Event(type, { bubbles: true }));
}

// Chooses a file of these texts or bytes under "Trip data". Returns why it was refused, and leaves
// the dialog open, if it was.
export async function loadFile(parts) {
  if (!find("dialog")) button("Trip data").click();
  const input = await until(() => find("dialog input[type=file]"));
  const chosen = new DataTransfer();
  chosen.items.add(new File(parts, "trips.csv"));
  input.files = chosen.files;
  change(input);

  await until(() => find("dialog .alert") || !find("dialog"));
  return find("dialog .alert")?.textContent;
}
