// The report of what a conversion couldn't keep.
import ./pointers { Dangling }
import ./type_names { TypeName }

pub table Loss | explanation: Str {
  no_type      | "dropped, as the target can't lay out this type"
  no_field     | "dropped, as the target has no such field"
  other_kind   | "dropped, as the target's field is of another kind"
  shortened    | "lost the items past the end of the target's array"
  text_cut     | "cut short to fit the target's text"
  rounded      | "rounded to the nearest number that the target can hold"
}

// Where a value is declared: as a struct's field, or as the elements of a block.
pub type Site = field(record: Str, name: Str) | elements(read TypeName)

data Tally { count: Int, first_place: Text }

// A change to a catalog affects each value of its site, so those losses are counted and take one
// line. A pointer that became null is about this scene's data, so each has a line of its own.
pub type Report { tallies: Map<(Site, Loss), Tally>, pointer_lines: List<Text> }

pub fn Report.new() -> Report { Report { tallies: Map(), pointer_lines: [] } }

// `place` names the value that was affected, and is only called for the first of its site.
pub fn Report.add(edit self, site: Site, loss: Loss, count: Int, place: fn() -> Text) {
  from site

  edit tally =
    @tallies.get_or_insert_by((site, loss), () => Tally { count: 0, first_place: place() })
  tally.count += count
}

pub fn Report.add_pointer(edit self, place: Str, address: u64, reason: Dangling) {
  @pointer_lines.push("{place}: now null, as 0x{address.hex(1)} {reason.explanation}")
}

pub fn Report.lines(take self) -> List<Text> {
  tally_lines = @tallies.map(((site, loss), tally) => {
    others = if tally.count > 1 { " and {tally.count - 1} more" } else { "" }
    "{site.spelling()}: {loss.explanation} ({tally.first_place}{others})"
  })

  tally_lines + @pointer_lines
}

fn Site.spelling(self) -> Text {
  match self {
    :field(record, name) => "{record}.{name}"
    :elements(name) => name.spelling()
  }
}
