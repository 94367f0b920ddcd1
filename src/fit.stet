// Which caps may go on which keys.
import unicode
import ./assignment { AssignedCap }
import ./keycap { Length }
import ./kit { Cap }
import ./layout { Key }
import ./tolerance { Substitution, Tolerance }

pub spec fn fits(key: Key, cap: Cap, tolerances: [Tolerance]) -> Bool {
  opaque
  cap.width == key.width
    and cap.height == key.height
    and (are_same(cap.row, key.row)
      or any each in tolerances { allows(each.rows, key.row, cap.row) })
    and (are_same(cap.label, key.label)
      or any each in tolerances { allows(each.labels, key.label, cap.label) })
}

pub spec fn allows(substitutions: [Substitution], wanted: Str, offered: Str) -> Bool {
  any each in substitutions {
    (each.key is not some(key) or are_same(key, wanted))
      and (each.cap is not some(cap) or are_same(cap, offered))
  }
}

// Whether Unicode says that two labels or row shapes are the same text. It can spell Ö as one
// character, or as an O and two dots.
pub spec fn are_same(a: Str, b: Str) -> Bool { unicode.nfc(a) == unicode.nfc(b) }

// What a key asks for, or what a cap is. Its text has one spelling, so it can be compared by bytes.
pub data Form { width: Length, height: Length, row: Text, label: Text }

pub fn Form.of_key(key: Key) -> Form {
  Form {
    width: key.width,
    height: key.height,
    row: unicode.nfc(key.row),
    label: unicode.nfc(key.label),
  }
}

pub fn Form.of_cap(cap: Cap) -> Form {
  Form {
    width: cap.width,
    height: cap.height,
    row: unicode.nfc(cap.row),
    label: unicode.nfc(cap.label),
  }
}

pub fn Form.of_assigned(cap: AssignedCap) -> Form {
  Form.of_cap(Cap { width: cap.width, height: cap.height, row: cap.row, label: cap.label })
}

// A substitution, in the spelling of a Form.
data Rule { key: Text?, cap: Text? }

fn Rule.new(substitution: Substitution) -> Rule {
  Rule {
    key: substitution.key.map(text => unicode.nfc(text)),
    cap: substitution.cap.map(text => unicode.nfc(text)),
  }
}

spec fn has_rule(rules: [Rule], wanted: Str, offered: Str) -> Bool {
  any rule in rules {
    (rule.key is none or rule.key == wanted) and (rule.cap is none or rule.cap == offered)
  }
}

// The rules of all the tolerances that a member picked.
data Rules { rows: List<Rule>, labels: List<Rule> }

fn Rules.new(tolerances: [Tolerance]) -> Rules {
  claim every key: Key {
    every cap: Cap {
      result.permit(Form.of_key(key), Form.of_cap(cap)) == fits(key, cap, tolerances)
    }
  }

  Rules {
    rows: tolerances.flat_map(each => each.rows).map(each => Rule(each)),
    labels: tolerances.flat_map(each => each.labels).map(each => Rule(each)),
  }
}

spec fn Rules.permit(self, key: Form, cap: Form) -> Bool {
  cap.width == key.width
    and cap.height == key.height
    and (cap.row == key.row or has_rule(@rows, key.row, cap.row))
    and (cap.label == key.label or has_rule(@labels, key.label, cap.label))
}

// The labels, or the row shapes, that one key takes.
type Accepted { is_anything: Bool = false, values: Set<Text> }

fn Accepted.has(self, offered: Str) -> Bool { @is_anything or @values.has(offered) }

fn Accepted.new(wanted: Str, rules: [Rule]) -> Accepted {
  claim every offered: Text {
    result.has(offered) == (offered == wanted or has_rule(rules, wanted, offered))
  }

  var accepted = Accepted { values: Set() }
  accepted.values.add(wanted)
  for rule in rules {
    if rule.key is not none and rule.key != wanted { continue }
    if rule.cap is some(offered) {
      accepted.values.add(offered)
    } else {
      accepted.is_anything = true
    }
  }

  accepted
}

// It reads the rules once, and not for each cap, since there can be thousands of both.
fn Rules.caps_for(self, key: Form, caps: [Form]) -> List<Size> {
  claim every at in result { at < caps.size }
  claim every at, cap in caps { result.has(at) == @permit(key, cap) }

  (rows, labels) = (Accepted(key.row, @rows), Accepted(key.label, @labels))
  var found = List<Size>()
  for at, cap in caps {
    is_same_size = cap.width == key.width and cap.height == key.height
    if is_same_size and rows.has(cap.row) and labels.has(cap.label) { found.push(at) }
  }

  found
}

// For each key, the positions of the caps that may go on it.
pub fn candidates(keys: [Key], caps: [Cap], tolerances: [Tolerance]) -> List<List<Size>> {
  claim result.size == keys.size
  claim every fitting in result {
    every at in fitting { at < caps.size }
  }

  claim every key, fitting in result {
    every at, cap in caps { fitting.has(at) == fits(keys[key], cap, tolerances) }
  }

  (rules, forms) = (Rules(tolerances), caps.map(cap => Form.of_cap(cap)))
  keys.map(key => rules.caps_for(Form.of_key(key), forms))
}
