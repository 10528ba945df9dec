// Draws names, and several ways to type each, and expects every load to take those for one name.
// names.tests has examples of the same rule.
import keys
import random
import server/scenarios
import ./earlier_releases { Release, with_upgrade_from }
import ./harness {
  Item, closing, finance, forecast, invoice, is_unchanged, load, order, refusal, revision, save,
  test_keys, total_of,
}
import ./ignored_characters { spaces, unseen }

with scenarios, Keys, keys.KeyChecks = test_keys()

// Each is the ways to type one thing. Some are escaped in JSON, or look as if they were. The last
// few can't be seen either, but they aren't on the list of those to leave out.
const letters: List<List<Text>> = [
  ["a", "A"],
  ["é", "e\u{301}", "E\u{301}"],
  ["ß", "SS"],
  ["i", "I", "ı", "İ", "I\u{307}", "i\u{307}"],
  ["í", "Í", "ı\u{301}", "İ\u{301}"],
  ["ị", "Ị", "ı\u{323}", "İ\u{323}", "I\u{323}\u{307}"],
  ["ż", "Z\u{307}"],
  ["한", "\u{1112}\u{1161}\u{11ab}"],
  ["\\"],
  ["\\t", "\\T"],
  ["\\u000b"],
  ["\""],
  ["\",\""],
  ["\u{8}"],
  ["\u{1f}"],
  ["\u{7f}"],
  ["\u{180e}"],
  ["\u{2061}"],
]

fn some_of(edit rng: random.Rng, chars: Str, count: Int) -> Text {
  choices = chars.char_list()
  List.filled_by(count, _ => "{choices[rng.below(choices.size)]}").join("")
}

// A name is one to three words, and a word is some positions in `letters`.
fn any_name(edit rng: random.Rng) -> List<List<Int>> {
  List.filled_by(
    1 + rng.below(3),
    _ => List.filled_by(1 + rng.below(2), _ => Int(rng.below(letters.size))),
  )
}

// The serial number keeps two names apart.
fn spell(edit rng: random.Rng, name: [List<Int>], serial: Int) -> Text {
  var text = some_of(edit rng, spaces + unseen, rng.below(3))
  for at, word in name {
    if at > 0 { text += some_of(edit rng, spaces, 1 + rng.below(2)) }
    for letter in word { text += letters[letter][rng.below(letters[letter].size)] }
    if at == 0 { text += "{serial}" }
  }

  var typed = ""
  for char in text.chars {
    typed += "{char}" + some_of(edit rng, unseen, rng.below(3) / 2)
  }

  typed + some_of(edit rng, spaces + unseen, rng.below(3))
}

// Returns a document of each kind, with the name in each field that identifies it.
fn documents(name: Str) -> List<(Text, Item)> {
  [
    ("revisions", revision(name, "1")),
    ("forecasts", forecast(name, "1")),
    ("orders", order(name, "100").named("supplier", name)),
    ("invoices", invoice(name, "1").named("supplier", name)),
  ]
}

fn expect_one_name(stored: Str, other: Str) {
  for (kind, item) in documents(stored) { expect is_unchanged(kind, [item]) }
  for (kind, item) in documents(other) {
    expect load(kind, [item]).status() == if other == stored { 200 } else { 409 }
  }

  save("invoices", [invoice("Against", "10").named("supplier", other).named("order", other)])
  both = [closing(other, "2027-02-20"), closing(stored, "2027-02-20")]
  expect refusal(load("closings", both)) == "400 items[1]"
  save("closings", both[..1])
  expect is_unchanged("closings", both[1..])
}

test "however a name is typed, and whichever release stored it, it's one name" (seed: u32) {
  set_time_limit(5m)
  var rng = random.new(seed)
  spellings = List.filled_by(10, serial => {
    name = any_name(edit rng)
    (spell(edit rng, name, serial), spell(edit rng, name, serial))
  })

  release = each(Release.all)
  before = spellings[..7]
    .flat_map(((stored, _)) => documents(stored))
    .filter(((kind, _)) => release is :second or kind != "forecasts")  // The first had none.

  with_upgrade_from(release, before, () => {
    if release is :first {
      save("forecasts", spellings[..7].map(((stored, _)) => forecast(stored, "1")))
    }

    for (stored, other) in spellings[7..] {
      for at, (kind, item) in documents(stored) {
        expect refusal(load(kind, [item, documents(other)[at].1])) == "400 items[1]"
        save(kind, [item])
      }
    }

    for (stored, other) in spellings { expect_one_name(stored, other) }
    expect total_of(finance().get("/reports/2027?as_of=2027-02-15"), "revisions spent committed")
      == "10.00 110.00 900.00"
  })
}
