pub table Tool | title: Str | hint: Str {
  draw         | "Draw"     | "Drag to draw a line. End near its start to close it, or hold Shift to keep it straight."
  adjust       | "Adjust"   | "Drag a line to move it, its points to bend it, or its colors to slide them along. Double-click it to add a point."
  recolor      | "Recolor"  | "Click beside a line to give it this color there, on that side."
  move         | "Move"     | "Drag anywhere to move the whole of the current layer, or nudge it with the arrow keys."
}
