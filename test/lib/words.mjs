// Finds words that can't be read where they've been laid out.

// This runs in the page. It lists what's wrong within the elements that match `selector`.
export function unreadableWords(selector) {
  const page = document.documentElement;
  const opaque = "input, .token, .sortable-handle svg, .handle > span";
  const faults = [];
  if (page.scrollWidth > page.clientWidth) faults.push("the page scrolls sideways");

  // Words that are only for a screen reader are hidden in a box of one pixel.
  const isSpoken = element =>
    element !== null && (element.offsetWidth === 1 || isSpoken(element.parentElement));

  // A word's box is trimmed to about the height of its letters.
  function* wordsIn(root) {
    const walker = document.createTreeWalker(root, NodeFilter.SHOW_TEXT);
    for (let node; (node = walker.nextNode()); ) {
      const element = node.parentElement;
      if (!element.checkVisibility() || element.closest("option") || isSpoken(element)) continue;
      for (const { 0: name, index } of node.data.matchAll(/\S+/g)) {
        const range = new Range();
        range.setStart(node, index);
        range.setEnd(node, index + name.length);
        const pieces = [...range.getClientRects()];
        if (pieces.length > 1 && !/[–-]/.test(name)) faults.push(`"${name}" is broken in two`);
        for (const { left, right, top, bottom, height } of pieces) {
          yield { name, element, left, right, top: top + height / 6, bottom: bottom - height / 6 };
        }
      }
    }
  }

  const isWithin = (word, box) =>
    word.left > box.left - 1 && word.right < box.right + 1 &&
    word.top > box.top - 1 && word.bottom < box.bottom + 1;

  const overlap = (one, other) =>
    Math.min(one.right, other.right) - Math.max(one.left, other.left) > 1 &&
    Math.min(one.bottom, other.bottom) - Math.max(one.top, other.top) > 1;

  const hasGround = element =>
    element.matches(".soil") || getComputedStyle(element).backgroundColor !== "rgba(0, 0, 0, 0)";

  // A word has to be on the page, on its own background, and inside whatever clips it.
  function isCutOff(word) {
    for (let around = word.element; around !== document.body; around = around.parentElement) {
      const { overflow, display } = getComputedStyle(around);
      const isEdge = display !== "contents" && (overflow !== "visible" || hasGround(around));
      if (isEdge && !isWithin(word, around.getBoundingClientRect())) return true;
    }

    return word.left < 0 || word.right > page.clientWidth;
  }

  for (const root of document.querySelectorAll(selector)) {
    const words = [...wordsIn(root)];
    const covers = [...root.querySelectorAll(opaque)];
    for (const [at, word] of words.entries()) {
      if (isCutOff(word)) faults.push(`"${word.name}" is cut off`);
      const other = words.slice(at + 1).find(other => overlap(word, other));
      if (other) faults.push(`"${other.name}" lies over "${word.name}"`);
      for (const cover of covers.filter(cover => !cover.contains(word.element))) {
        if (overlap(word, cover.getBoundingClientRect())) faults.push(`"${word.name}" is covered`);
      }
    }

    // A select's words have no box, so it's compared with the width that it would like.
    for (const select of root.querySelectorAll("select")) {
      const { width } = select.getBoundingClientRect();
      select.style.cssText = "width: max-content; max-width: none";
      if (select.getBoundingClientRect().width > width + 1) faults.push("a select is cut off");
      select.style.cssText = "";
    }
  }

  return faults;
}
