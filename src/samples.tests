// Small boards and kits for tests, whose keys and caps differ only in their labels.
import ./cover { Problem }
import ./kit { Cap, Kit, Price }
import ./layout { Key }
import ./tolerance { Substitution, Tolerance }

// Each word of `labels` is one cap.
pub fn kit_of(labels: Str, price: Price = 10) -> Kit {
  caps = labels.words().map(label => Cap { width: 1, row: "R1", label })
  Kit { name: labels, shop: "Shop", price, caps }
}

// Each word of `labels` is one key. Each of `allowed` is a key's label and a cap's that may go on
// it.
pub fn problem_of(labels: Str, kits: [Kit], allowed: [(Str, Str)] = []) -> Problem {
  keys = labels.words().map(label => Key { x: 0, y: 0, width: 1, row: "R1", label })
  substitutions = allowed.map(((key, cap)) => Substitution { key, cap })
  Problem { keys, kits, tolerances: [Tolerance { name: "Allowed", labels: substitutions }] }
}
