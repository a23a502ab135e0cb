import test_tabs { BrowserTab, css, open_tab }
import ./browsing { add_translator }
import ./helpers { file_of }
import ./item { Item, Translator }

with test_tabs

// Whether the centered block has one name, then its arrow and then the other, from left to right.
fn is_in_order(tab: BrowserTab) -> Bool {
  [reads, arrow, writes] = tab.bounding_boxes(css(".subject .detail tspan")) else return false
  middle = arrow.x + arrow.width / 2.0
  reads.x + reads.width < middle < writes.x
}

test "a translator's arrow points at what it writes, between names that go right to left" {
  tab = open_tab("/")
  add_translator(tab, "Scribe", "אלף", "בית", "Slate")
  expect tab.texts(css(".subject .detail tspan")) == ["אלף", "→", "בית"] and is_in_order(tab)

  tab.click(css(".block .title", text: "Slatemill"))
  expect tab.texts(css(".subject .detail")) == ["Slate → Lantern 9 code"] and is_in_order(tab)
}

// After letters and digits of each direction come Unicode's marks, embeddings, overrides and
// isolates, which are left open or closed too often, and then the ends of paragraphs. Two of the
// longest don't fit on a block.
const spellings: List<Text> = [
  "Ash", "אלף", "لغة", "68", "٦٨", "(א) 2", "Aא", "אA", "אבגדהוז", "\u{200f}68\u{200f}",
  "\u{202b}A", "\u{202e}A", "\u{202c}\u{202e}A", "\u{2066}א", "\u{2067}A", "\u{2068}א",
  "\u{2069}א", "\u{2069}\u{2069}\u{202e}A", "A\u{2029}א", "A\u{85}א", "A\u{1c}א", "A\nא",
]

test "however its two codes are spelled, a translator's block goes from left to right" {
  set_time_limit(120s)

  from = each(spellings)
  tab = open_tab("/?item=3")
  for to in spellings {
    items: List<Item> = [
      Item { id: 1, name: from, role: :language },
      Item { id: 2, name: to, role: :language },
      Item {
        id: 3,
        name: "Scribe",
        role: :translator(Translator { from: 1, to: 2, written_in: 1 }),
      },
    ]
    tab.store(:local, "museum", file_of(items))
    expect (to, is_in_order(tab)) == (to, true)
  }
}
