// Checks whole conversions against a plain model, on random pairs of builds and random scenes.
//
// The model lists every element of a scene under a path such as "#1[0].f2[1]", once for each build.
// Going by those paths, it works out every byte of the new file and every line of the report.
import random
import ./builds { Build, array_parts, is_loose, is_number, kind }
import ./catalog
import ./conversion { ConvertedScene, NumberTooLarge }
import ./dumps { scene_file }
import ./pairing { Pairing }
import ./rule_sets { RuleSet }
import ./rules
import ./samples { Element, Sample, float_word, range_of }
import ./scene

data Model {
  saved: Sample,
  expected: Sample,
  rule_set: RuleSet,
  originals: Map<Text, Element>,          // Each element under its saved names, for the report.
  partners: Map<Text, Element>,           // The target's element, for each path that survives.
  losses: Map<Text, List<Text>> = Map(),  // The paths that each line of the report stands for.
  null_lines: List<Text> = [],
  too_large: List<Element> = [],
  pointed_to: Set<Int> = Set(),  // The blocks that the pointers reach afterward.
  mistyped: Set<Int> = Set(),    // Those that a pointer would reach, but for its type.
  purged: Set<Int> = Set(),      // The blocks that purged pointers take along.
  seen: Set<Text> = Set(),       // The cases that came up.
}

// `types` has the new type of each block.
fn Model.new(saved: Sample, target: Build, rule_set: RuleSet, types: [Text]) -> Model {
  var new = Sample(target), partners = Map<Text, Element>()
  for i, block in saved.blocks { new.add_block(types[i], Int(block.count), 0) }

  by_path = Map.of(new.elements, element => (element.path, element))
  for element in saved.elements {
    partner = by_path.get(element.path) else continue
    if rule_set.drops(element) { continue }
    if element.parent is some(parent) and not partners.has(parent) { continue }
    if kind(partner.type_name) == kind(element.type_name) { partners[element.path] = partner }
  }

  var originals = Map<Text, Element>()
  for i, element in rule_set.as_saved(saved).elements {
    originals[saved.elements[i].path] = element
  }

  Model { saved, expected: new, rule_set, originals, partners }
}

// A loose block takes its type from the first pointer that names it. Those in structs come first. A
// later pointer may name more of the type, if it agrees about what has been decided.
fn new_types(saved: Sample, target: Build, rule_set: RuleSet) -> List<Text> {
  var types = saved.blocks.map(block => block.type_name)
  var settled = List.filled_by(types.size, i => Int(i)).filter(i => not is_loose(types[i]))
  var partners = Model(saved, target, rule_set, types).partners
  var decided = Map<Int, Text>()  // The end of each loose block's new type.
  for turn in 0..types.size {
    block = settled.get(turn) else break
    for element in saved.elements.filter(each => each.block == block) {
      pointee = element.type_name.strip_prefix("*") else continue
      new_pointee = Text((partners.get(element.path) else continue).type_name[1..])
      referent = saved.referent(saved.word_of(element), pointee) else continue
      old_type = saved.blocks[referent.block].type_name
      if not is_loose(old_type) or referent.type_name != pointee { continue }
      if kind(pointee) != kind(new_pointee) { continue }
      if decided.get(referent.block) is some(end) and not is_array_of(new_pointee, end) { continue }

      types[referent.block] = old_type.trim_suffix(pointee) + new_pointee
      decided[referent.block] = new_pointee
      _ = settled.push_unique(referent.block)
      partners = Model(saved, target, rule_set, types).partners
    }
  }

  types
}

// Whether a type is an array of `item`, of one dimension or more.
fn is_array_of(type_name: Str, item: Str) -> Bool {
  array_parts(type_name) is some((_, inner)) and (inner == item or is_array_of(inner, item))
}

// Leaves out each block of numbers that a purged pointer reaches, unless a pointer would still
// reach it if the purges were drops, or would become null only for its type.
fn Model.purge(edit self) {
  if @rule_set.purged.is_empty() { return }

  var as_drops = copy self, gone = Set<Text>()
  as_drops.convert()
  for element in copy @saved.elements {
    is_inside = element.parent is some(parent) and gone.has(parent)
    if not is_inside and not @rule_set.purges(element) { continue }

    gone.add(element.path)
    block = @block_reached_by(element) else continue
    if not is_number(builds.innermost(@saved.blocks[block].type_name)) {
      @seen.add("a purged pointer reaches structs or pointers")
    } else if as_drops.pointed_to.has(block) {
      @seen.add("a kept pointer shares a purged one's block")
    } else if as_drops.mistyped.has(block) {
      @seen.add("a pointer of the wrong type saves a block")
    } else {
      @purged.add(block)
      @seen.add(
        "a purged {if element.type_name == "*void" { "*void" } else { "pointer" }} takes a block"
      )
      if @rule_set.purged.has(builds.innermost(@saved.blocks[element.block].type_name)) {
        @seen.add("a purged struct takes a block")
      }

      if element.path.ends_with("]") { @seen.add("a purged array takes a block") }
      if element.path.count(".") > 1 { @seen.add("an inner struct's pointer takes a block") }
    }
  }

  for element in @saved.elements {
    if @purged.has(element.block) { _ = @partners.swap_remove(element.path) }
  }
}

// This is none unless the element is a pointer that's neither null nor dangling.
fn Model.block_reached_by(edit self, element: Element) -> Int? {
  pointee = try element.type_name.strip_prefix("*")
  address = @saved.word_of(element)
  referent = try @saved.referent(address, pointee)
  if referent.type_name == pointee or not @saved.is_at_end(address, pointee) {
    return referent.block
  }

  @seen.add("a purged end pointer is at another element")
  none
}

fn Model.convert(edit self) {
  for element in copy @saved.elements {
    partner = copy @partners.get(element.path) else {
      @drop(element)
      continue
    }

    if @is_text(element.path) {
      @convert_text(element, partner)
    } else if array_parts(element.type_name) is some((length, item)) {
      if not @partners.has("{element.path}[{length - 1}]") {
        @lose(element, "lost the items past the end of the target's array")
        if item.starts_with("[") { @seen.add("an array of arrays shrinks") }
      }
    } else if element.type_name.starts_with("*") {
      @convert_pointer(element, partner)
    } else if is_number(element.type_name)
        and not (element.parent is some(path) and @is_text(path)) {
      @convert_number(element, partner)
    }
  }

  for element in copy @expected.elements { @give_default(element) }
}

fn Model.give_default(edit self, element: Element) {
  word = @rule_set.default_of(element) else return
  parent = element.parent else panic("a default is in a struct")
  if @partners.has(element.path) {
    if @expected.word_of(element) == 0 and word != 0 { @seen.add("a saved zero has a default") }
    return
  }

  is_gained = @partners.has(parent) and element.path.ends_with("]")
  if is_gained and element.type_name == "char" { return @seen.add("a text with a default grows") }

  @expected.put_word(element, word)
  if is_gained { @seen.add("an array gains items from its default") }
  if @rule_set.drops(element) { @seen.add("a dropped field takes its default") }
  if not @partners.has(element.path.cut_last('.').0) and @partners.has(element.path.cut('.').0) {
    @seen.add("a new struct takes its defaults")
  }
}

// Whether a path is that of an array of chars in both builds.
fn Model.is_text(self, path: Str) -> Bool {
  first = "{path}[0]"
  @partners.get(first)?.type_name == "char"
    and @saved.elements.any(element => element.path == first and element.type_name == "char")
}

fn Model.lose(edit self, element: Element, explanation: Str) {
  original = @originals[element.path]
  @losses.get_or_insert("{original.site}: {explanation}", []).push(original.path)
  @seen.add(explanation)
}

// Only the outermost element that's dropped is reported, and an array is reported for its items.
fn Model.drop(edit self, element: Element) {
  if @purged.has(element.block) { return }
  if @rule_set.drops(element) {
    return @seen.add(
      if element.parent is none { "a rule drops a block" } else { "a rule drops a field" }
    )
  }

  parent =
    element.parent else return @lose(element, "dropped, as the target can't lay out this type")
  if not @partners.has(parent) or element.path.ends_with("]") { return }
  if @expected.elements.any(other => other.path == element.path) {
    @lose(element, "dropped, as the target's field is of another kind")
  } else {
    @lose(element, "dropped, as the target has no such field")
  }
}

fn Model.convert_text(edit self, element: Element, partner: Element) {
  var text = copy @saved.bytes_of(element)
  room = @expected.bytes_of(partner).size
  is_shorter = room < text.size
  while text.last() == 0 { _ = text.pop() }
  if is_shorter and text.size >= room {
    is_whole = @saved.bytes_of(element).find_or_end(0) < room
    var end = room - 1
    while text[end] is 0x80..=0xbf { end -= 1 }
    text.truncate(end)
    if is_whole {
      @lose(element, "lost bytes after the text's first zero")
    } else {
      @lose(element, "cut short to fit the target's text")
    }

    if end < room - 1 { @seen.add("a cut would have split a character") }
    if text.has(0) { @seen.add("a text is cut after its first zero") }
  } else if is_shorter {
    @seen.add("a text fits a shorter array")
  }

  @expected.put_bytes(partner, text)
}

// This and `from_float` return the new word and whether it's exact, or none if there's no room.
fn from_integer(value: i128, target: Str) -> (u64, Bool)? {
  if target == "f32" { return (F32(value).bits(), i128(F32(value)) == value) }
  if target == "f64" { return (F64(value).bits(), i128(F64(value)) == value) }
  (low, high) = range_of(target)
  if low <= value <= high { (u64.wrap(value), true) } else { none }
}

fn from_float(value: F64, target: Str) -> (u64, Bool)? {
  if target == "f64" or (target == "f32" and not value.is_finite()) {
    return (float_word(value, target), true)
  }

  // No sample is close to either of these limits.
  if not value.abs() < (if target == "f32" { 3.41e38 } else { 1e30 }) { return none }
  if target == "f32" { return (float_word(value, target), F32(value) == value) }
  (word, _) = try from_integer(i128(value.round_half_even()), target)
  (word, value == value.floor())
}

fn Model.convert_number(edit self, element: Element, partner: Element) {
  word = @saved.word_of(element)
  converted = match element.type_name {
    "f32" => from_float(F32.from_bits(u32(word)), partner.type_name)
    "f64" => from_float(F64.from_bits(word), partner.type_name)
    else => {
      (low, high) = range_of(element.type_name)
      from_integer(if word > high { word + 2 * low } else { word }, partner.type_name)
    }
  }

  (new_word, is_exact) = converted else return @too_large.push(element)
  if not is_exact {
    @lose(element, "rounded to the nearest number that the target can hold")
  }

  @expected.put_word(partner, new_word)
}

fn Model.convert_pointer(edit self, element: Element, partner: Element) {
  address = @saved.word_of(element)
  if address == 0 { return }

  (pointee, new_pointee) = (element.type_name[1..], partner.type_name[1..])
  if @saved.is_at_end(address, pointee) {
    next = @saved.referent(address, pointee)
    if next?.type_name != pointee {
      if next is not none { @seen.add("an end pointer is at an element of another type") }
      if not @saved.is_saved(address) { @seen.add("an end pointer is in no block") }
      return @null(element, "points just past the end of an array or a block")
    }

    @seen.add("a pointer at an end means the next element of its type")
  }

  if not @saved.is_saved(address) { return @null(element, "points to nothing saved") }
  referent = @saved.referent(address, if pointee == "void" { new_pointee } else { pointee })
    else return @null(element, "points into padding, or into the middle of a value")
  if @rule_set.drops(referent) { @seen.add("a pointer points to what a rule drops") }
  moved = copy @partners.get(referent.path)
    else return @null(element, "points to an element that the target doesn't have")
  is_as_before = pointee == new_pointee and referent.type_name == moved.type_name
  if new_pointee != "void" and new_pointee != moved.type_name and not is_as_before {
    @mistyped.add(moved.block)
    return @null(element, "points to an element whose type the target's pointer doesn't allow")
  }

  @expected.put_word(partner, @expected.address_of(moved))
  @pointed_to.add(moved.block)
  @note_kept_pointer(pointee, referent, moved)

  is_cast = pointee != "void" and pointee != referent.type_name
  if is_cast or (pointee == "void" and new_pointee == "void" and @come_apart(address, moved)) {
    @lose(element, "kept, but what it points to is a guess")
  }
}

// Whether any element that started at `address` is gone, or no longer starts where `moved` does.
fn Model.come_apart(edit self, address: u64, moved: Element) -> Bool {
  meanings = @saved.elements.filter(element => @saved.address_of(element) == address)
  offsets = meanings.map(element => @partners.get(element.path)?.offset)
  if offsets.any(offset => offset is none) {
    @seen.add("a *void loses one of its meanings")
  } else if offsets.any(offset => offset != moved.offset) {
    @seen.add("a *void's meanings move apart")
  } else if meanings.size > 1 {
    @seen.add("a *void's meanings stay together")
  }

  offsets.any(offset => offset != moved.offset)
}

fn Model.null(edit self, element: Element, explanation: Str) {
  address = @saved.word_of(element).hex(1)
  @null_lines.push("{@originals[element.path].path}: now null, as 0x{address} {explanation}")
  @seen.add(explanation)
}

fn Model.note_kept_pointer(edit self, pointee: Str, referent: Element, moved: Element) {
  original = @originals[referent.path]
  if original.path != referent.path { @seen.add("a pointer follows a renamed field") }
  if original.type_name != referent.type_name { @seen.add("a pointer follows a renamed struct") }
  if pointee != referent.type_name {
    @seen.add(if pointee == "void" { "a *void is kept" } else { "a cast pointer is kept" })
    return
  }

  if pointee.starts_with("*") { @seen.add("a pointer to a pointer is kept") }
  if pointee.starts_with("[") { @seen.add("a pointer to a whole array is kept") }
  if referent.offset == 0 and moved.offset > 0 { @seen.add("a pointer follows a first field") }
  if is_loose(@saved.blocks[referent.block].type_name) and moved.type_name != pointee {
    @seen.add("a loose block of {kind(builds.innermost(pointee))}s changes type")
  }
}

fn Model.report(self) -> List<Text> {
  loss_lines = @losses.map((start, paths) => {
    others = if paths.size == 1 { "" } else { " and {paths.size - 1} more" }
    "{start} ({paths[0]}{others})"
  })

  loss_lines + @null_lines
}

fn Model.keeps(self, block: Int) -> Bool {
  block_type = @expected.blocks[block].type_name
  @expected.build.can_hold(block_type)
    and not @rule_set.dropped.has(builds.innermost(block_type))
    and not @purged.has(block)
}

// Returns a scene, a target and the rules between them.
fn random_job(seed: u64, has_rules: Bool, has_purges: Bool) -> (Sample, Build, RuleSet) {
  var rng = random.new(seed)
  saved = samples.random_sample(edit rng)

  // A text has to grow by more than its last zero to tell zeros from a default.
  target = builds.random_release(edit rng, saved.build, growth: if has_rules { 3 } else { 1 })
  rule_set = if has_rules {
    rule_sets.random_rules(edit rng, saved.build, target, has_purges)
  } else {
    RuleSet {}
  }

  (saved, target, rule_set)
}

// Gives the program a scene under its saved names, and the rules as a file would have them.
fn run_program(saved: Sample, target: Build, rule_set: RuleSet) -> ConvertedScene {
  file = rule_set.as_saved(saved).file()
  (input, new_catalog) = (scene.decode(file), catalog.parse(target.catalog_text()))
  parsed = rules.parse(rule_set.lines.join("\n"), new_catalog)
  conversion.convert(input, new_catalog, Pairing(parsed, input.catalog), parsed.defaults)
}

// Returns the cases that this conversion put to the test.
fn check_conversion(seed: u64, has_rules: Bool = false, has_purges: Bool = false) -> List<Text> {
  (saved, target, rule_set) = random_job(seed, has_rules, has_purges)
  var model = Model(saved, target, rule_set, new_types(saved, target, rule_set))
  model.purge()

  result = run_program(saved, target, rule_set) catch NumberTooLarge(e) {
    model.convert()
    first = model.too_large.first() else panic("{e.place} isn't too large")
    expect e.place == model.originals[first.path].path
    expect e.target.name == model.partners[first.path].type_name
    what = if model.too_large[0].type_name.starts_with("f") { "a float" } else { "an integer" }
    return ["stopped", "{what} is too large"]
  }

  // The converter may choose any addresses. Every other byte has only one right value.
  var addresses = scene.decode(result.file).blocks.map(block => block.address).reversed()
  kept_numbers = List.filled_by(saved.blocks.size, i => i).filter(i => model.keeps(i))
  for i in kept_numbers {
    model.expected.blocks[i].address = addresses.pop() else panic("a block is missing")
  }

  model.convert()
  kept = kept_numbers.map(i => model.expected.blocks[i])
  expect model.too_large == []
  expect result.losses == model.report()
  expect result.file == scene_file(target.catalog_text(states_all: true), kept)

  if result.losses.is_empty() { model.seen.add("nothing is lost") }
  model.seen.keys() + ["converted"]
}

test "a conversion agrees with the model" (seed: u64) { _ = check_conversion(seed) }

test "a conversion with rules agrees with the model" (seed: u64) {
  _ = check_conversion(seed, has_rules: true)
}

test "a conversion with purges agrees with the model" (seed: u64) {
  _ = check_conversion(seed, has_rules: true, has_purges: true)
}

// Returns the report's lines for pointers, or none if the conversion stops.
fn pointer_lines(saved: Sample, target: Build, rule_set: RuleSet) -> List<Text>? {
  result = run_program(saved, target, rule_set) catch NumberTooLarge(_) { return none }
  result.losses.filter(line => line.contains("now null") or line.contains("is a guess"))
}

// This compares two runs of the program, so it doesn't depend on the model's idea of a purge.
test "a purge gives each pointer the line that a drop would" {
  set_time_limit(120s)
  var compared = 0
  for seed in 0..1200 {
    (saved, target, rule_set) = random_job(u64(seed), has_rules: true, has_purges: true)
    drops = RuleSet { ..rule_set, lines: rule_set.lines.map(line => line.replace("purge", "drop")) }
    expected = pointer_lines(saved, target, drops) else continue
    expect pointer_lines(saved, target, rule_set) == expected
    compared += 1
  }

  expect compared > 600
}

// Counts how many of the first `seeds` conversions put each case to the test.
fn count_cases(seeds: Int, has_rules: Bool = false, has_purges: Bool = false) -> Map<Text, Int> {
  var counts = Map<Text, Int>()
  for seed in 0..seeds {
    for name in check_conversion(u64(seed), has_rules, has_purges) { counts.increment(name) }
  }

  counts
}

fn seldom_reached(names: [Text], counts: Map<Text, Int>) -> List<Text> {
  names.filter(name => (counts.get(name) else 0) < 5)
}

const cases: List<Text> = [
  "nothing is lost",
  "an integer is too large",
  "a float is too large",
  "dropped, as the target can't lay out this type",
  "dropped, as the target has no such field",
  "dropped, as the target's field is of another kind",
  "lost the items past the end of the target's array",
  "an array of arrays shrinks",
  "cut short to fit the target's text",
  "lost bytes after the text's first zero",
  "a cut would have split a character",
  "a text is cut after its first zero",
  "a text fits a shorter array",
  "rounded to the nearest number that the target can hold",
  "points to nothing saved",
  "points just past the end of an array or a block",
  "an end pointer is at an element of another type",
  "an end pointer is in no block",
  "a pointer at an end means the next element of its type",
  "points into padding, or into the middle of a value",
  "points to an element that the target doesn't have",
  "points to an element whose type the target's pointer doesn't allow",
  "a *void is kept",
  "a *void loses one of its meanings",
  "a *void's meanings move apart",
  "a *void's meanings stay together",
  "a cast pointer is kept",
  "kept, but what it points to is a guess",
  "a pointer to a pointer is kept",
  "a pointer to a whole array is kept",
  "a pointer follows a first field",
  "a loose block of numbers changes type",
  "a loose block of pointers changes type",
]

test "the model's scenes both convert and stop, and reach each case" {
  set_time_limit(120s)
  counts = count_cases(600)
  expect counts["converted"] > 300 and counts["stopped"] > 30
  expect seldom_reached(cases, counts) == []
}

const rule_cases: List<Text> = [
  "a pointer follows a renamed field",
  "a pointer follows a renamed struct",
  "a rule drops a block",
  "a rule drops a field",
  "a pointer points to what a rule drops",
  "a saved zero has a default",
  "a text with a default grows",
  "an array gains items from its default",
  "a dropped field takes its default",
  "a new struct takes its defaults",
]

test "the model's rules reach each case, and meet each of the others" {
  set_time_limit(120s)
  expect seldom_reached(rule_cases + cases, count_cases(1200, has_rules: true)) == []
}

const purge_cases: List<Text> = [
  "a purged pointer takes a block",
  "a purged *void takes a block",
  "a purged struct takes a block",
  "a purged array takes a block",
  "an inner struct's pointer takes a block",
  "a purged pointer reaches structs or pointers",
  "a purged end pointer is at another element",
  "a kept pointer shares a purged one's block",
  "a pointer of the wrong type saves a block",
]

test "the model's purges reach each case" {
  set_time_limit(120s)
  expect seldom_reached(purge_cases, count_cases(1200, has_rules: true, has_purges: true)) == []
}
