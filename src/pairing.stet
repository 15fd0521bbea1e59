// What the target calls each of one scene's structs and fields, once the rules are applied.
import ./catalog { Catalog }
import ./rules { BadRule, Changes, Rules }
import ./shapes { Field, Record }
import ./type_names { TypeName }

pub type Pairing {
  pub readonly structs: Changes,

  // For each saved struct that has rules for its fields, the new name of each that isn't dropped.
  fields: Map<Text, Map<Text, Text>>,

  // Which of the dropped fields are purged, by their struct's name in the target. It's worked out
  // from the rules, which may be too many to copy.
  purged_fields: Map<Text, Set<Text>>,
}
  // No two of a struct's fields go to one place.
  claim every _, names in @fields { are_distinct(names) }

spec fn are_distinct(names: Map<Text, Text>) -> Bool {
  every one, new in names, other, other_new in names {
    if new == other_new { one == other }
  }
}

// The pairing when there are no rules.
pub const same_names = Pairing { structs: Changes {}, fields: Map(), purged_fields: Map() }

// Refuses a rename that gives one name to two of the scene's structs, or to two undropped fields
// of one.
pub fn Pairing.new(rules: Rules, saved: Catalog) -> Pairing {
  // Each saved struct and field gets the name that the rules give it, and only a rule drops one.
  claim if succeeds {
    identical(result.structs, rules.structs) and every name in saved.struct_names() {
      if saved.record_named(name) is some(record) {
        every field in record.fields {
          result.field_name(name, field.name) == rules.new_field_name(record, field)
        }
      }
    }
  }

  // It purges just what the rules do.
  claim if succeeds { result.has_purges() == rules.has_purges() }
  claim every owner: Text, name: Text {
    if succeeds {
      result.purges_field(owner, name) == rules.purges_field(owner, name)
    }
  }

  names = saved.struct_names()
  _ = new_names(names, rules.structs)
  var fields = Map<Text, Map<Text, Text>>()
  for done, name in names {
    invariant every _, each in fields { are_distinct(each) }
    invariant every owner, _ in fields { rules.fields.has(rules.structs.new_name(owner)) }
    invariant every owner in names[..done] {
      if rules.fields.has(rules.structs.new_name(owner))
          and saved.record_named(owner) is some(record) {
        fields.get(owner) is some(own) and every field in record.fields {
          own.get(field.name) == rules.new_field_name(record, field)
        }
      }
    }

    changes = rules.fields.get(rules.structs.new_name(name)) else continue
    record = saved.record_named(name) else panic("the catalog listed this struct")
    kept = record.fields.map(field => field.name).filter(field => not changes.drops.has(field))
    fields[name] = new_names(kept, changes)
  }

  Pairing { structs: rules.structs, fields, purged_fields: purged_fields_of(rules) }
}

fn purged_fields_of(rules: Rules) -> Map<Text, Set<Text>> {
  claim every owner: Text {
    result.has(owner) == (rules.fields.get(owner) is some(changes) and changes.has_purges())
  }

  claim every owner, names in result, name: Text {
    names.has(name) == rules.fields[owner].purges(name)
  }

  var purged = Map<Text, Set<Text>>()
  for owner, changes in rules.fields {
    if changes.has_purges() { purged[owner] = changes.purged_names() }
  }

  purged
}

fn new_names(names: [Text], changes: Changes) -> Map<Text, Text> {
  claim if succeeds {
    are_distinct(result)
      and (every name in names { result.get(name) == changes.new_name(name) })
      and every name, _ in result { names.has(name) }
  }

  // It's refused exactly when two of them would have one name.
  claim fails == any i in 0..names.size, j in 0..i {
    changes.new_name(names[i]) == changes.new_name(names[j])
  }

  var renamed = Map<Text, Text>(), owners = Map<Text, Text>()
  for done, name in names {
    invariant every own, new in renamed {
      owners.get(new) == own and new == changes.new_name(own) and names[..done].has(own)
    }

    invariant every own in names[..done] { renamed.has(own) }
    invariant every new, own in owners { renamed.get(own) == new }
    invariant every i in 0..done, j in 0..i {
      changes.new_name(names[i]) != changes.new_name(names[j])
    }

    new_name = changes.new_name(name)
    if owners.get(new_name) is some(owner) { fail clash(changes, owner, name) }
    owners[new_name] = name
    renamed[name] = new_name
  }

  renamed
}

// If both were renamed, it's the later rule that's wrong.
fn clash(changes: Changes, one: Str, other: Str) -> BadRule {
  lines = [one, other].filter_map(name => changes.renames.get(name)?.line)
  BadRule {
    line: lines.max() else panic("a catalog's own names are distinct"),
    message: "the scene's {one} and {other} would both be named {changes.new_name(one)}",
  }
}

pub fn Pairing.struct_name(self, name: Str) -> Str { @structs.new_name(name) }

// `owner` is the struct's saved name. This is none if a rule drops the field.
pub inline fn Pairing.field_name(self, owner: Str, name: Str) -> Str? {
  if @fields.is_empty() { return name }  // This saves a search for each value.
  names = @fields.get(owner) else return name
  try names.get(name)
}

// Whether a rule drops the blocks whose elements have this saved type.
pub fn Pairing.drops_blocks_of(self, name: TypeName) -> Bool {
  claim if name is :record(tag) { result == @structs.drops.has(tag) }
  claim if name is :array(_, item) { result == @drops_blocks_of(item) }
  claim if name is :number(_) | :pointer(_) { not result }

  name.innermost() is :record(tag) and @structs.drops.has(tag)
}

pub fn Pairing.purges_blocks_of(self, name: TypeName) -> Bool {
  claim if name is :record(tag) { result == @structs.purges(tag) }
  claim if name is :array(_, item) { result == @purges_blocks_of(item) }
  claim if name is :void | :number(_) | :pointer(_) { not result }

  name.innermost() is :record(tag) and @structs.purges(tag)
}

// Both names are the saved ones.
pub fn Pairing.purges_field(self, owner: Str, name: Str) -> Bool {
  @purged_fields.get(@struct_name(owner)) is some(names) and names.has(name)
}

pub fn Pairing.has_purges(self) -> Bool { @structs.has_purges() or not @purged_fields.is_empty() }

// Returns the field of `new` that's paired with a field of the saved struct `owner`.
pub inline fn Pairing.partner(self, owner: Str, name: Str, new: Record) -> read Field? {
  from new

  new.field_named(try @field_name(owner, name))
}

// A saved type, as if it had been saved under the new names.
pub spec fn Pairing.renamed(self, name: TypeName) -> TypeName {
  match name {
    :void | :number(_) => name
    :record(tag) => :record(@struct_name(tag))
    :pointer(pointee) => :pointer(@renamed(pointee))
    :array(length, item) => :array(length, @renamed(item))
  }
}

pub fn Pairing.new_type(self, name: TypeName) -> TypeName {
  claim result == @renamed(name)

  match name {
    :void | :number(_) => name
    :record(tag) => :record(@struct_name(tag))
    :pointer(pointee) => :pointer(@new_type(pointee))
    :array(length, item) => :array(length, @new_type(item))
  }
}

// Whether a saved type is the target's `new` in all but its name. Each pointer asks this, so it
// doesn't build the renamed type.
pub fn Pairing.becomes(self, name: TypeName, new: TypeName) -> Bool {
  claim result == (@renamed(name) == new)

  match name {
    :void | :number(_) => name == new
    :record(tag) => new is :record(new_tag) and @struct_name(tag) == new_tag
    :pointer(pointee) => new is :pointer(new_pointee) and @becomes(pointee, new_pointee)
    :array(length, item) =>
      new is :array(new_length, new_item) and length == new_length and @becomes(item, new_item)
  }
}

// Whether a saved value of this type has a meaning as a `new`. It may still lose some of its parts.
pub fn Pairing.converts(self, name: TypeName, new: TypeName) -> Bool {
  // Other claims use this to say what survives, so it mustn't drop more than README.md says.
  claim if name is :number(_) { result == (new is :number(_)) }
  claim if name is :pointer(_) { result == (new is :pointer(_)) }
  claim if name is :record(_) { result == (new == @renamed(name)) }
  claim if name is :array(_, item) {
    result == (new is :array(_, new_item) and @converts(item, new_item))
  }

  match (name, new) {
    (:number(_), :number(_)) | (:pointer(_), :pointer(_)) => true
    (:record(tag), :record(new_tag)) => @struct_name(tag) == new_tag
    (:array(_, item), :array(_, new_item)) => @converts(item, new_item)
    else => false
  }
}

// With no rules, everything keeps its name and nothing is dropped.
pub proof fn same_names_change_nothing(name: TypeName, owner: Record, field: Field) {
  claim same_names.renamed(name) == name and not same_names.drops_blocks_of(name)
  claim same_names.field_name(owner.name, field.name) == field.name
}
