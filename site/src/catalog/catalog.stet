// Every venue on the register. They're all made up.
import ../rules/venue { Venue }
import ./aldermere
import ./brackwater
import ./corve

pub const venues: List<Venue> = aldermere.venues + brackwater.venues + corve.venues

pub fn find(number: Int) -> Venue? { venues.first_where(venue => venue.number == number) }
