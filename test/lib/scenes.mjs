// The crab's three buttons, each of which sets up a scene in its trench.

export const scenes = ["Left on top", "Down a burrow", "A later shell"];

export function pressScene(tab, title) {
  return tab.run(async title => {
    const buttons = [...document.querySelectorAll("#stray .choices button")];
    buttons.find(button => button.textContent === title).click();
    await new Promise(requestAnimationFrame);
  }, title);
}
