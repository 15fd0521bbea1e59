// The report of what a conversion couldn't keep, or had to guess.
import ./pointers { NullReason }
import ./references { Reference }
import ./type_names { TypeName }

pub table Loss | explanation: Str {
  no_type      | "dropped, as the target can't lay out this type"
  no_field     | "dropped, as the target has no such field"
  other_kind   | "dropped, as the target's field is of another kind"
  shortened    | "lost the items past the end of the target's array"
  text_cut     | "cut short to fit the target's text"
  after_zero   | "lost bytes after the text's first zero"
  rounded      | "rounded to the nearest number that the target can hold"
  guessed      | "kept, but what it points to is a guess"
}

// Where a value is declared: as a struct's field, or as the elements of a block.
pub type Site = field(record: Str, name: Str) | elements(read TypeName)

// A pointer that became null. It's stored at `place`, and held `address`.
pub data Nulled { place: Reference, address: u64, reason: NullReason }

// One thing that the user is told.
pub type Notice = lost(Site, Loss) | nulled(Nulled)

data Tally { count: Int, first_place: Text }

// A change to a catalog affects each value of its site, so those losses are counted and take one
// line. A pointer that became null is about this scene's data, so each has a line of its own.
pub type Report {
  tallies: Map<(Site, Loss), Tally>,
  pointer_lines: List<Text>,
  nulled: ProofOnly<List<Nulled>>,
}
  claim @pointer_lines.size == @nulled.size
    and every i, pointer in @nulled { @pointer_lines[i] == pointer.line() }

pub spec fn Report.has(self, notice: Notice) -> Bool {
  match notice {
    :lost(site, loss) => @tallies.has((site, loss))
    :nulled(pointer) => @nulled.has(pointer)
  }
}

pub fn Report.new() -> Report {
  claim every notice: Notice { not result.has(notice) }

  Report { tallies: Map(), pointer_lines: [], nulled: proof_only([]) }
}

// `place` names the value that was affected, and is only called for the first of its site.
pub fn Report.add(edit self, site: Site, loss: Loss, count: Int, place: fn() -> Text) {
  from site

  claim every notice: Notice {
    @has(notice) == ((old self).has(notice) or notice == :lost(site, loss))
  }

  edit tally =
    @tallies.get_or_insert_by((site, loss), () => Tally { count: 0, first_place: place() })
  tally.count += count
}

pub fn Report.add_pointer(edit self, pointer: Nulled) {
  claim every notice: Notice {
    @has(notice) == ((old self).has(notice) or notice == :nulled(pointer))
  }

  @pointer_lines.push(pointer.line())
  @nulled = proof_only(@nulled + [pointer])
}

// Whether one of `lines` is for this notice. A loss's count and its first place aren't covered.
pub spec fn tells(lines: [Text], notice: Notice) -> Bool {
  opaque

  match notice {
    :lost(site, loss) => any tally: Tally { lines.has(tally.line(site, loss)) }
    :nulled(pointer) => lines.has(pointer.line())
  }
}

pub fn Report.lines(take self) -> List<Text> {
  claim every notice: Notice {
    if (old self).has(notice) { tells(result, notice) }
  }

  claim result.is_empty() or any notice: Notice { (old self).has(notice) }

  prove every key, _ in @tallies { @has(:lost(key.0, key.1)) }
  prove every pointer in @nulled { @has(:nulled(pointer)) }
  tally_lines = @tallies.map(((site, loss), tally) => tally.line(site, loss))
  tally_lines + @pointer_lines
}

fn Tally.line(self, site: Site, loss: Loss) -> Text {
  others = if @count > 1 { " and {@count - 1} more" } else { "" }
  "{site.spelling()}: {loss.explanation} ({@first_place}{others})"
}

fn Nulled.line(self) -> Text {
  "{@place.spelling()}: now null, as 0x{@address.hex(1)} {@reason.explanation}"
}

fn Site.spelling(self) -> Text {
  match self {
    :field(record, name) => "{record}.{name}"
    :elements(name) => name.spelling()
  }
}
