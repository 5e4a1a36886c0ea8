// A ballot as a member arranges it: a list of the options that they've ranked, best first.
import ../../share/ranking { Ranking }

// `is_tied` says that it shares the place of the entry above it.
pub data Entry { option: Size, is_tied: Bool }

pub type Lineup { option_count: Size, pub readonly entries: List<Entry> }

pub fn Lineup.blank(option_count: Size) -> Lineup { Lineup { option_count, entries: [] } }

pub fn Lineup.new(places: Ranking) -> Lineup {
  best_first = options_up_to(places.size)
    .filter(option => places[option] is not none)
    .sorted_by(option => places[option] else 0)
  entries = List.filled_by(best_first.size, i => {
    Entry {
      option: best_first[i],
      is_tied: i > 0 and places[best_first[i]] == places[best_first[i - 1]],
    }
  })

  Lineup { option_count: places.size, entries }
}

fn options_up_to(count: Size) -> List<Size> { List.filled_by(count, option => option) }

pub fn Lineup.places(self) -> Ranking {
  var places: Ranking = List.filled(@option_count, none), place = 0
  for entry in @entries {
    if not entry.is_tied { place += 1 }
    places[entry.option] = place
  }

  places
}

pub fn Lineup.ranked(self) -> List<Size> { @entries.map(entry => entry.option) }

pub fn Lineup.unranked(self) -> List<Size> {
  options_up_to(@option_count).filter(option => @position_of(option) is none)
}

pub fn Lineup.position_of(self, option: Size) -> Size? {
  @entries.find_where(entry => entry.option == option)
}

// The option gets a place of its own, unless it lands in the middle of a tie, which it then joins.
pub fn Lineup.put(edit self, option: Size, position: Size) {
  @leave_out(option)
  @entries.insert(position, Entry { option, is_tied: @entries.get(position)?.is_tied else false })
}

pub fn Lineup.leave_out(edit self, option: Size) {
  position = @position_of(option) else return
  removed = @entries.remove(position)

  // Those that were tied with it mustn't become tied with the place above.
  if not removed.is_tied and position < @entries.size { @entries[position].is_tied = false }
}

pub fn Lineup.toggle_tie(edit self, option: Size) {
  if @position_of(option) is some(position) and position > 0 {
    @entries[position].is_tied = not @entries[position].is_tied
  }
}
