import ./catalog

const target_text = `
  pointer 8 order little
  struct Light { power: f32  to: u8 }
  struct to { to: u8 }
  `

fn parsed(file: [u8]) -> Rules { parse(file, catalog.parse(target_text)) }

fn complaint(file: [u8]) -> Text {
  _ = parsed(file) catch BadRule(e) { return "{e.line}: {e.message}" }
  "accepted"
}

test "rules are read between blank lines and comments, with either line ending" {
  rules =
    parsed("# Lights\r\n \t\r\n rename Light.energy to power# why\n\nrename Lamp to Light\r\n")
  expect rules.structs.renames.size == 1 and rules.fields.size == 1
  expect rules.structs.renames["Lamp"] == Rename { new_name: "Light", line: 5 }
  expect rules.fields["Light"].renames["energy"] == Rename { new_name: "power", line: 3 }
  expect parsed("") == Rules {}
}

test "a keyword can be a name" {
  expect complaint("rename to to to\nrename to.to to to\nrename rename to Light") == "accepted"
}

test "a line that isn't a rule is refused" {
  expect complaint("\nrenameLamp to Light") == "2: expected `rename`, `default`, `drop` or `purge`"
  expect complaint("rename") == "1: expected a struct's name"
  expect complaint("rename Light.") == "1: expected a field's name"
  expect complaint(each("rename Lamp Light", "rename Lamp\nto Light", "rename Light.a.b to power"))
    == "1: expected `to`"
  expect complaint("rename Lamp to # Light") == "1: expected a new name"
  expect complaint("rename Lamp to Light rename A to to") == "1: expected the end of the line"
  expect complaint(concat(["\n# ", [0xff]])) == "2: the line isn't UTF-8"
}

test "a name that the target lacks is refused" {
  expect complaint("rename Light to Lamp") == "1: the target has no struct Lamp"
  expect complaint("rename Lamp to u8") == "1: the target has no struct u8"
  expect complaint("rename Light.power to energy") == "1: the target has no field Light.energy"
  expect complaint("rename Lamp to Light\nrename Lamp.energy to power")
    == "2: the target has no struct Lamp"
}

test "a second rename of one saved name is refused, even if it's the same" {
  expect complaint("rename A to Light\nrename A to {each("Light", "to")}")
    == "2: A has already been renamed or dropped"
  expect complaint("rename Light.a to power\nrename Light.a to to")
    == "2: a has already been renamed or dropped"
  expect complaint("rename a to Light\nrename Light.a to to\nrename to.a to to") == "accepted"
}

test "a drop names a saved struct, or a saved field of one of the target's" {
  rules = parsed("drop Undo\ndrop Light.cache")
  expect rules.structs.drops.keys() == ["Undo"] and rules.fields["Light"].drops.keys() == ["cache"]
  expect complaint("drop Undo.step") == "1: the target has no struct Undo"
  expect complaint("drop Undo Redo") == "1: expected the end of the line"
}

test "a name that's dropped can have no other rule" {
  (name, new_name) = each(("a", "Light"), ("Light.a", "power"))
  (drop, rename) = ("drop {name}", "rename {name} to {new_name}")
  expect complaint(each("{drop}\n{drop}", "{drop}\n{rename}", "{rename}\n{drop}"))
    == "2: a has already been renamed or dropped"
}

test "a purge is recorded as a kind of drop" {
  rules = parsed("purge Undo\ndrop Redo\npurge Light.cache\ndrop Light.gpu")
  structs = Changes { drops: Map.of_pairs([("Undo", Drop.purge), ("Redo", Drop.plain)]) }
  light = Changes { drops: Map.of_pairs([("cache", Drop.purge), ("gpu", Drop.plain)]) }
  expect rules == Rules { structs, fields: Map.of_pairs([("Light", light)]) }
}

test "a purge is refused wherever a drop would be" {
  lines = each(
    "drop",
    "drop Light.",
    "drop Undo.step",
    "drop Undo Redo",
    "drop a\ndrop a",
    "drop a\nrename a to Light",
    "rename Light.a to power\ndrop Light.a",
  )

  expect complaint(lines) != "accepted"
  expect complaint(lines.replace("drop", "purge")) == complaint(lines)
}

test "a name can't be both dropped and purged" {
  (name, (first, second)) = (each("a", "Light.a"), each(("drop", "purge"), ("purge", "drop")))
  expect complaint("{first} {name}\n{second} {name}") == "2: a has already been renamed or dropped"
}

test "a struct's new name can't be dropped" {
  expect complaint(each("rename A to Light\ndrop Light", "drop Light\nrename A to Light"))
    == "2: Light can't be both a new name and dropped or purged"
}

// With only three names, the rules often meet. The target has the first two.
type Name = Int where 0 <= it <= 2
type NewName = Int where 0 <= it <= 1
type Change = rename(Name, NewName) | drop(Name) | purge(Name)

fn Change.line(self, owner: Str, names: [Text]) -> Text {
  match self {
    :rename(name, new_name) => "rename {owner}{names[name]} to {names[new_name]}"
    :drop(name) => "drop {owner}{names[name]}"
    :purge(name) => "purge {owner}{names[name]}"
  }
}

fn clash(one: Change, other: Change, are_structs: Bool) -> Bool {
  match (one, other) {
    (:rename(name, new), :drop(gone) | :purge(gone)) =>
      gone == name or (are_structs and gone == new)
    (:drop(_) | :purge(_), :rename(_, _)) => clash(other, one, are_structs)
    (:rename(name, _), :rename(same, _)) => name == same
    (:drop(name) | :purge(name), :drop(same) | :purge(same)) => name == same
  }
}

test "a file is refused exactly at the first rule that clashes with an earlier one" (
  changes: List<Change>,
  are_structs: Bool,
) {
  (owner, names): (Str, List<Text>) = if are_structs {
    ("", ["Light", "to", "Old"])
  } else {
    ("Light.", ["power", "to", "old"])
  }

  file = changes.map(change => change.line(owner, names)).join("\n")
  for i, change in changes {
    if changes[..i].any(earlier => clash(earlier, change, are_structs)) {
      expect complaint(file).starts_with("{i + 1}: ")
      return
    }
  }

  expect complaint(file) == "accepted"
}

test "a default is for one of the target's fields, which has only one" {
  rules = parsed("default Light.to=7\ndrop Light.to\ndefault to.to = 8 # Another struct's")
  expect rules.defaults.of("Light", "to") == :number(7)
    and rules.defaults.of("to", "to") == :number(8)
  expect complaint("default Light.to = 1\ndefault Light.to = 1")
    == "2: Light.to already has a default"
  expect complaint("default Lamp.to = 1") == "1: the target has no struct Lamp"
  expect complaint("default Light.energy = 1") == "1: the target has no field Light.energy"
  expect complaint("default Light = 1") == "1: expected `.`"
  expect complaint("default Light.to 1") == "1: expected `=`"
  expect complaint("default Light.power = 1e3") == "1: expected the end of the line"
  expect complaint("\n\ndefault Light.to = 256") == "3: 256 doesn't fit in u8"
}
