import ../rules/assessment { Assessment }

// Says why a venue that she has opened or shortlisted is in none of the register's lists.
pub view OutsideNote(found: Assessment) {
  if found.filters.district is some(district) and not found.filters.is_in_district(found.venue) {
    <p class="detail outside">"Outside {district.title}"</p>
  }
}
