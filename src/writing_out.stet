// Decides which $INCLUDE and $GENERATE lines are written out in the parent, and which stay.
import ./delegation { Delegation }
import ./division { Boundary }
import ./lines { Place }
import ./names { Name }
import ./reader { Context, Entry, Source, zone_source_id }

// The directives that are written out, by their ids, in the order that they're read.
pub type WrittenOut { places: Map<Int, Place> = Map() }

// Whether the line is a directive that's written out, or is the end of what one yields.
pub fn WrittenOut.has_edge_at(self, entry: Entry) -> Bool {
  match entry.meaning {
    :start(source, _) => @places.has(source.id)
    :end(_) => @places.has(entry.source_id)
    else => false
  }
}

// Whether a directive that stays yields the line, which is then copied to neither file.
pub fn WrittenOut.hides(self, entry: Entry) -> Bool {
  entry.source_id != zone_source_id and not @places.has(entry.source_id)
}

// A line in a file that's included twice is listed once.
pub fn WrittenOut.distinct_places(self) -> List<Place> { Set.of(@places.values()).keys() }

// It follows what each line would inherit in the parent. A record that moves, or that would mean
// something else there, has every directive around it written out.
pub fn choose(entries: [Entry], origin: Name?, new: Delegation, boundary: Boundary) -> WrittenOut {
  var written_out = WrittenOut {}
  if entries.all(entry => entry.source_id == zone_source_id) { return written_out }

  var context = Context(origin), to_add = new.pointers + new.addresses
  var undecided = List<Source>()  // The directives around this line that may still stay.
  for entry in entries {
    match entry.meaning {
      :start(source, _) => undecided.push(source)
      :end(_) => {
        is_written_out = undecided.pop() is none
        if is_written_out { context.hand_on_owner() }
      }
      :record(record, states_ttl) => {
        moves = boundary.is_in_child(record)
        inherits_another_owner = entry.line.is_indented() and context.owner != record.owner
        if moves or inherits_another_owner or context.needs_ttl(record, states_ttl) {
          for source in undecided { written_out.places[source.id] = source.place }
          undecided.clear()
        }

        // The new records stand where the first moved one was.
        if moves {
          for added in replace(edit to_add, []) {
            context.advance(:record(added, states_ttl: true))
          }
        }

        if not boundary.is_in_parent(record) { continue }
      }
      else => {}
    }

    context.advance(entry.meaning)
  }

  written_out
}
