// A rules file says what a release changed that its catalog can't show. README.md has the syntax.
import scan
import ./catalog { Catalog }
import ./defaults { Defaults }
import ./line_endings
import ./shapes { Field, Record }
import ./type_names { parse_identifier, parse_word }

pub data BadRule { line: Int, message: Text }

pub data Rename { new_name: Text, line: Int }

// A purge is a drop that also takes its pointers' data along.
pub type Drop = plain | purge

// The rules for the saved structs, or for one struct's saved fields, by their saved names.
pub data Changes { renames: Map<Text, Rename> = Map(), drops: Map<Text, Drop> = Map() }

pub data Rules {
  structs: Changes = Changes {},
  fields: Map<Text, Changes> = Map(),  // by the struct's name in the target
  defaults: Defaults = Defaults {},
}

// It's looked up once, so renames never chain.
pub inline fn Changes.new_name(self, name: Str) -> Str {
  if @renames.is_empty() { return name }  // This saves a search for each pointer.
  if @renames.get(name) is some(rename) { rename.new_name } else { name }
}

pub fn Changes.purges(self, name: Str) -> Bool { @drops.get(name) == :purge }

pub fn Changes.purged_names(self) -> Set<Text> {
  claim every name: Text { result.has(name) == @purges(name) }

  var names = Set<Text>()
  for name, kind in @drops {
    if kind == :purge { names.add(name) }
  }

  names
}

pub fn Changes.has_purges(self) -> Bool { @drops.any((_, kind) => kind == :purge) }

// What the rules call a field of the saved struct `owner`, or none if they drop it.
pub spec fn Rules.new_field_name(self, owner: Record, field: Field) -> Str? {
  changes = @fields.get(@structs.new_name(owner.name)) else return field.name
  if changes.drops.has(field.name) { none } else { changes.new_name(field.name) }
}

// Whether the rules purge a field of the saved struct `owner`.
pub spec fn Rules.purges_field(self, owner: Str, name: Str) -> Bool {
  @fields.get(@structs.new_name(owner)) is some(changes) and changes.purges(name)
}

pub spec fn Rules.has_purges(self) -> Bool {
  @structs.has_purges() or any _, changes in @fields { changes.has_purges() }
}

// Refuses every mistake that doesn't depend on the scene.
pub fn parse(file: [u8], target: Catalog) -> Rules {
  var parser = Parser { rules: Rules {}, new_struct_names: Set() }, line = 0
  for bytes in line_endings.to_lf(file).split('\n') {
    line += 1
    text = bytes.utf8() else fail BadRule { line, message: "the line isn't UTF-8" }
    var input = scan.new(text, scan.Comments { line: "#" })
    if input.skip_to_token() is none { continue }

    parser.parse_rule(edit input, target, line) catch e {
      fail BadRule { line, message: e.message }
    }
  }

  parser.rules
}

type Parser {
  rules: Rules,

  // The names that structs are renamed to. Without this, each drop would search all the renames.
  new_struct_names: Set<Text>,
}

fn Parser.parse_rule(edit self, edit input: scan.Scanner, target: Catalog, line: Int) {
  match parse_word(edit input) {
    "rename" => @parse_rename(edit input, target, line)
    "default" => @parse_default(edit input, target)
    "drop" => @parse_drop(edit input, target, :plain)
    "purge" => @parse_drop(edit input, target, :purge)
    else => fail input.error("expected `rename`, `default`, `drop` or `purge`")
  }

  if input.skip_to_token() is not none { fail input.error("expected the end of the line") }
}

fn Parser.parse_rename(edit self, edit input: scan.Scanner, target: Catalog, line: Int) {
  saved = @parse_saved_name(edit input, target)
  if not type_names.eat_keyword(edit input, "to") { fail input.error("expected `to`") }
  new_name = parse_identifier(edit input, "a new name")
  if saved.owner is some(owner) {
    _ = target_field(input, target_struct(input, target, owner), new_name)
  } else {
    _ = target_struct(input, target, new_name)
    @new_struct_names.add(new_name)
    @check_struct_name(input, new_name)
  }

  @changes_for(saved).renames[saved.name] = Rename { new_name, line }
}

fn Parser.parse_drop(edit self, edit input: scan.Scanner, target: Catalog, kind: Drop) {
  saved = @parse_saved_name(edit input, target)
  @changes_for(saved).drops[saved.name] = kind
  if saved.owner is none { @check_struct_name(input, saved.name) }
}

// The two rules may come in either order.
inline fn Parser.check_struct_name(self, input: scan.Scanner, name: Str) {
  if @rules.structs.drops.has(name) and @new_struct_names.has(name) {
    fail input.error("{name} can't be both a new name and dropped or purged")
  }
}

fn Parser.parse_default(edit self, edit input: scan.Scanner, target: Catalog) {
  owner_name = parse_identifier(edit input, "a struct's name")
  if not input.eat_token(".") { fail input.error("expected `.`") }
  name = parse_identifier(edit input, "a field's name")
  field = target_field(input, target_struct(input, target, owner_name), name)
  if @rules.defaults.of(owner_name, name) is not none {
    fail input.error("{owner_name}.{name} already has a default")
  }

  if not input.eat_token("=") { fail input.error("expected `=`") }
  value = defaults.parse_value(edit input, field.shape)
  @rules.defaults.values.get_or_insert(owner_name, Map())[name] = value
}

// A saved struct, or a saved field of the struct that the target calls `owner`.
data SavedName { owner: Text?, name: Text }

// Reads a name that no earlier rule has changed.
fn Parser.parse_saved_name(edit self, edit input: scan.Scanner, target: Catalog) -> SavedName {
  var saved = SavedName { owner: none, name: parse_identifier(edit input, "a struct's name") }
  if input.eat_token(".") {
    owner = target_struct(input, target, saved.name)
    saved = SavedName { owner: owner.name, name: parse_identifier(edit input, "a field's name") }
  }

  earlier = @changes_for(saved)
  if earlier.renames.has(saved.name) or earlier.drops.has(saved.name) {
    fail input.error("{saved.name} has already been renamed or dropped")
  }

  saved
}

inline fn Parser.changes_for(edit self, saved: SavedName) -> edit Changes {
  if saved.owner is some(owner) {
    @rules.fields.get_or_insert(owner, Changes {})
  } else {
    @rules.structs
  }
}

fn target_struct(input: scan.Scanner, target: Catalog, name: Str) -> read Record {
  from target

  target.record_named(name) else fail input.error("the target has no struct {name}")
}

fn target_field(input: scan.Scanner, owner: Record, name: Str) -> read Field {
  from owner

  owner.field_named(name) else fail input.error("the target has no field {owner.name}.{name}")
}
