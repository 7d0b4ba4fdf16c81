// The end of a form. A form saves all of its fields, so it's stale once another tab changes one.
pub view StaleWarning() {
  <p class="alert warning" role="alert">
    "Another tab has changed this since you opened it, and saving may undo that. Cancel to see it."
  </p>
}

pub view SaveButton(is_stale: Bool, ...button) {
  <button class="primary" ...>
    if is_stale { "Save anyway" } else { "Save" }
  </button>
}
