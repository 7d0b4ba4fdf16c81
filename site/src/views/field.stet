// A labeled field, with its unit drawn inside the box.
pub view Field(label: Str, unit: Str, hint: Str = "", children: view()) {
  <div>
    <label>
      {label}
      <span class="input">children() <span class="unit" aria-hidden="true">{unit}</span></span>
    </label>
    if not hint.is_empty() { <small>{hint}</small> }
  </div>
}
