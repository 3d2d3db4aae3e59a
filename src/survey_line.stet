// A line as the rounds see it, which is by its crossings and not its samples.
import ./crossings { Crossing }
import ./places { Place }

pub data Line {
  is_trusted: Bool,
  crossings: List<Crossing>,
  places: List<Place>,
  campaign: Size? = none,  // the one that it's a member of
}
  where (campaign is none or not is_trusted) and every place in places {
    every member in place.members {
      member < crossings.size and crossings[member].other == place.other
    }
  }

pub spec fn Line.crossings_at(self, place: Place) -> [Crossing] {
  place.members.filter_map(member => @crossings.get(member))
}

// Each crossing is listed under both of its lines, with the same position and readings.
pub spec fn are_linked(lines: [Line]) -> Bool {
  crossings.are_mutual(lines.map(line => line.crossings))
}

// Each of a line's crossings is with one of the lines, and is in one of its places.
pub spec fn are_placed(lines: [Line]) -> Bool {
  every line in lines {
    every member, crossing in line.crossings {
      crossing.other < lines.size and any place in line.places { place.members.has(member) }
    }
  }
}
