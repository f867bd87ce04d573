import icons { Icon }
import ../shortlist

pub view ShortlistButton(number: Int, name: Str, has_words: Bool = false) {
  live is_on = shortlist.has(number)
  live words = if @is_on { "Shortlisted" } else { "Shortlist" }

  <button
    class.icon={not has_words}
    aria-label="Shortlist {name}"
    aria-pressed={@is_on}
    on.click={if @is_on { shortlist.remove(number) } else { shortlist.add(number) }}
  >
    <Icon name={if @is_on { icons.bookmark_check } else { icons.bookmark_plus }}/>
    if has_words { {@words} }
  </button>
}
