// Checks that no damage to the example's files makes the program panic or hang.
import tasks
import ./deck
import ./layouts
import ./output
import ./remodel
import ./themes { company_layouts }

const example: [u8] = embed "../examples/sales.deck"

// Changes one byte of the source, or cuts it off there.
fn damaged(source: [u8], position: u16, new_byte: u8?) -> Text {
  var bytes = copy source
  at = Int(position) % bytes.size
  if new_byte is some(byte) { bytes[at] = byte } else { bytes.truncate(at) }
  bytes.utf8_lossy()
}

test "damaged input is refused or remodeled" (in_deck: Bool, position: u16, new_byte: u8?) {
  intact = company_layouts()
  source = deck.parse(
    if in_deck { damaged(example, position, new_byte) } else { example.utf8_lossy() }
  ) catch _ {
    return
  }

  theme = layouts.parse(
    if in_deck { intact } else { damaged(intact, position, new_byte) }
  ) catch _ {
    return
  }

  _ = tasks.isolated(
    limits: tasks.Limits { cpu: :total(5s), memory: 1 << 28 },
    () => output.deck_text(remodel.whole_deck(source, theme)).size,
  )
}
