// Whether a year or an example has gone out.

// For a year.
pub view StatusBadge(is_draft: Bool) {
  if is_draft {
    <span class="badge warning">"Draft"</span>
  } else {
    <span class="badge success">"Published"</span>
  }
}

// For an example.
pub view PublishedBadge(is_published: Bool) {
  <span class="badge" class.success={is_published}>
    if is_published { "Published" } else { "Unpublished" }
  </span>
}
