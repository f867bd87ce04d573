import ../planner

// A venue's capacity in rain, drawn inside the one in its brochure. The guest list is marked at the
// same place on every bar, and anything over three times that runs off the end.
pub view CapacityBar(wet: Int, brochure: Int) {
  live full_scale = planner.day.guests * 3

  <div class="capacity">
    <span class="figures"><b>"{wet}"</b><span class="muted">" of {brochure}"</span></span>
    <span class="bar" aria-hidden="true">
      <span
        class="brochure"
        style.width="{min(100.0, 100.0 * F64(brochure) / F64(@full_scale))}%"
      ></span>
      <span class="wet" style.width="{min(100.0, 100.0 * F64(wet) / F64(@full_scale))}%"></span>
    </span>
  </div>
}
