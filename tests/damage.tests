// A damaged memory that's believed releases a site at a second position.

import geomask { Memory }
import json
import ./memories { sealed, two_apart }

const id_b = `,"b":{"position":{"x":503,"y":400},"reach":144}`
const place_b = `,[{"x":503,"y":500},{"position":{"x":503,"y":400},"reach":144}]`

fn saved_again() -> Text { Memory.decode(two_apart).encode() }

// Changes the first `from` alone.
fn changed(saved: Str, from: Str, to: Str) -> Text {
  (before, after) = saved.cut_text(from)
  "{before}{to}{after else panic("it isn't in the saved memory")}"
}

test "an old memory opens, and once it's saved again it reads back however it's spaced" {
  saved = saved_again()
  text = each(saved, saved + "\n", json.pretty(saved), json.pretty(saved).replace("\n", "\r\n"))
  expect Memory.decode(text) == Memory.decode(two_apart)
}

test "a saved memory is refused if its key, an id, a place, a position or a radius has changed" {
  (from, to) = each(
    (`"y":600`, `"y":601`),
    (`"a"`, `"q"`),
    (`[{"x":503`, `[{"x":504`),
    (`"reach":142`, `"reach":143`),
    (`"key":"A`, `"key":"B`),
  )

  expect Memory.decode(changed(saved_again(), from, to)) fails json.Error { .. }
}

test "a saved memory is refused if an entry is lost, repeated or added" {
  entry = each(id_b, place_b)
  other = entry.replace(`"b"`, `"c"`).replace(`"y":500`, `"y":501`)
  text = changed(saved_again(), entry, each("", entry + entry, entry + other))
  expect Memory.decode(text) fails json.Error { .. }
}

test "a memory that was saved with a checksum opens, whatever order its entries are in" {
  expect Memory.decode(sealed) == Memory.decode(two_apart)
}

test "a memory that has lost its checksum isn't taken for an old one" {
  var tree = json.parse(sealed).tree()
  _ = tree.remove("checksum")
  expect Memory.decode(tree.json()) fails json.Error { path: "checksum", .. }
}

test "an old memory that's refused is told what's wrong with it" {
  expect Memory.decode(two_apart.replace("144", "0")) fails json.Error { path: "by_id.b.reach", .. }
}
