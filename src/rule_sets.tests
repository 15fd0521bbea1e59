// Random rules for the model in model.tests, made with none of the program's code.
//
// They're worked out backward. The model converts a sample that already has the target's names. The
// program is given that sample under other names, and the rules that rename it back.
import random { Rng }
import ./builds { Build, Struct, array_parts, is_number, pick }
import ./dumps { Dump }
import ./samples { Element, Sample, float_word, range_of }

// Its keys have the model's names, such as "Leaf", "Leaf.f0" and, for a default, "Leaf.f0[1]".
pub data RuleSet {
  lines: List<Text> = [],
  saved_names: Map<Text, Text> = Map(),
  dropped: Set<Text> = Set(),
  purged: Set<Text> = Set(),  // Each of these is dropped too.
  defaults: Map<Text, u64> = Map(),
  has_purges: Bool = false,
}

pub fn random_rules(edit rng: Rng, source: Build, target: Build, has_purges: Bool) -> RuleSet {
  var set = RuleSet { has_purges }
  set.add_changes(edit rng, "", source.structs.keys(), target.structs.keys())
  for name, layout in target.structs {
    fields = source.structs[name].members.map(member => member.name)
    set.add_changes(edit rng, "{name}.", fields, layout.members.map(member => member.name))
    for member in layout.members {
      if not is_number(builds.innermost(member.type_name)) or rng.below(4) == 0 { continue }
      value = set.add_default(edit rng, "{name}.{member.name}", member.type_name)
      set.lines.push("default {name}.{member.name} = {value}")
    }
  }

  rng.shuffle(edit set.lines)
  set
}

// Drops some of `names`. Those that the target has then trade their saved names with each other,
// and with two more, one of which a new field has.
fn RuleSet.add_changes(edit self, edit rng: Rng, prefix: Str, names: [Text], in_target: [Text]) {
  var pool = names.filter(name => in_target.has(name))
  pool.append(["old", "new"])
  rng.shuffle(edit pool)
  for name in names {
    saved = if in_target.has(name) { pool.pop() else panic("the pool is larger") } else { name }
    @saved_names["{prefix}{name}"] = saved

    // One struct can't be both renamed and dropped.
    can_drop = prefix != "" or saved == name
    if can_drop and rng.below(if prefix == "" { 3 } else { 8 }) == 0 {
      @dropped.add("{prefix}{name}")
      @lines.push("drop {prefix}{saved}")
    } else if can_drop and @has_purges and rng.below(3) == 0 {
      @dropped.add("{prefix}{name}")
      @purged.add("{prefix}{name}")
      @lines.push("purge {prefix}{saved}")
    } else if saved != name {
      @lines.push("rename {prefix}{saved} to {name}")
    }
  }

  // The scene lacks these. Even so, a struct's new name can't be dropped.
  if prefix != "" or not in_target.has(pool[0]) {
    @lines.push("{if @has_purges { "purge" } else { "drop" }} {prefix}{pool[0]}")
  }

  new_names = in_target.filter(name => prefix != "" or not @dropped.has(name))
  if not new_names.is_empty() {
    @lines.push("rename {prefix}{pool[1]} to {pick(edit rng, new_names)}")
  }
}

// Returns the value as a rule spells it.
fn RuleSet.add_default(edit self, edit rng: Rng, key: Str, type_name: Str) -> Text {
  if array_parts(type_name) is some((length, item)) {
    if item == "char" {
      text = "#x,y]z ".first_bytes(length - 1 - rng.below(min(length, 2)))
      for i, byte in text.bytes { @defaults["{key}[{i}]"] = byte }
      return "\"{text}\""
    }

    values = List.filled_by(length, i => @add_default(edit rng, "{key}[{i}]", item))
    return "[{values.join(", ")}]"
  }

  if type_name.starts_with("f") {
    value = F64(rng.below(500) - 250) / 4.0
    @defaults[key] = float_word(value, type_name)
    return "{value}"
  }

  (low, high) = range_of(type_name)
  value = pick(edit rng, [low, high, 1 + rng.below(100)])
  @defaults[key] = u64.wrap(value)
  "{value}"
}

// What a rule would call this field, or this element's block.
fn key_of(element: Element) -> Text {
  if element.parent is none { builds.innermost(element.type_name) } else { element.site }
}

pub fn RuleSet.drops(self, element: Element) -> Bool { @dropped.has(key_of(element)) }

pub fn RuleSet.purges(self, element: Element) -> Bool { @purged.has(key_of(element)) }

pub fn RuleSet.default_of(self, element: Element) -> u64? {
  (_, field_and_indexes) = element.path.cut_last('.')
  try @defaults.get("{element.site.cut('.').0}.{try field_and_indexes}")
}

fn RuleSet.saved_type(self, type_name: Str) -> Text {
  start = if type_name.bytes.find_last_where(c => c is '*' | ']') is some(at) { at + 1 } else { 0 }
  saved = @saved_names.get(type_name[start..]) else return type_name
  "{type_name[..start]}{saved}"
}

// Returns the same scene, with its elements in the same order, under its saved names.
pub fn RuleSet.as_saved(self, sample: Sample) -> Sample {
  var build = Build { ..sample.build, structs: Map() }
  for name, layout in sample.build.structs {
    members = layout.members.map(member => builds.Member {
      ..member,
      name: @saved_names.get("{name}.{member.name}") else member.name,
      type_name: @saved_type(member.type_name),
    })

    build.structs[@saved_type(name)] = Struct { ..layout, members }
  }

  var saved = Sample(build)
  for i, block in sample.blocks {
    saved.add_block(@saved_type(block.type_name), Int(block.count), 0)
    saved.blocks[i] = Dump { ..block, type_name: @saved_type(block.type_name) }
  }

  saved
}
