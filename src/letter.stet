// The carpenter's letter, which opens the program and is its help.
import extra/term_ui as ui
import extra/tui { Style }
import ./game { customer_count, look_count, points_per_find }

const paragraphs = [
  "I never labeled anything, and never needed to. One thing about a tool tells me its cabinet, and another its drawer, though not every cabinet has its drawers sorted by the same thing.",
  "Wherever I sort by the same thing, I keep the same order. Length and wear run up or down. The rest go as I like them.",
  "You've time to open {look_count} drawers, and it's enough if you try every cabinet and choose each look well. Then {customer_count} customers will want things you haven't seen. A find earns {points_per_find} points, and a wrong drawer costs 1. Reopening is free.",
  "Chalk your guesses on drawers and cabinet tops. A guess gets a ✗ once you see a thing there that doesn't fit. I'll judge them at the end.",
]

const keys = [
  ("Arrows, Enter", "choose a drawer, and open it"),
  ("m u l w s", "filter by material, use, length, wear or source"),
  ("M U L W S, x", "step a filter backward, or clear them all"),
  ("k", "take up the chalk: m u l w s then write, and x rubs out"),
  ("c", "call a customer, once your looks are used"),
  ("z", "take back a slip, though an opened drawer stays open"),
  ("?, q", "read this letter again, or quit"),
]

pub fn show() {
  ui.panel(
    "To my apprentice",
    gap: 1,
    padding: (2, 0),
    border_style: Style { color: :numbered(137) },
    () => {
      // The smallest window has no room for blank lines between the paragraphs.
      ui.column(() => for paragraph in paragraphs { ui.text("  {paragraph}") })
      ui.column(() => {
        for (key, action) in keys {
          ui.row(() => {
            ui.label(key, style: Style { bold: true }, width: :fixed(16))
            ui.label(action)
          })
        }

        ui.label("Press Enter to go into the workshop.", style: Style { color: :green, bold: true })
      })
    },
  )
}
