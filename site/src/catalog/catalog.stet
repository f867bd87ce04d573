// Every venue on the register. They're all made up.
import ../rules/venue { Venue }
import ./aldermere
import ./brackwater
import ./corve
import ./fells
import ./minster
import ./wharves

pub const venues: List<Venue> = aldermere.venues
  + brackwater.venues
  + corve.venues
  + fells.venues
  + minster.venues
  + wharves.venues

pub fn find(number: Int) -> Venue? { venues.first_where(venue => venue.number == number) }
