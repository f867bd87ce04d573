import ../wording { pounds }

pub view Cost(total: Int, hire: Int) {
  <div>
    <b class="cost">{pounds(total)}</b>
    if total > hire {
      <small class="detail extras">"incl. {pounds(total - hire)} extras"</small>
    }
  </div>
}
