import ./refusals { FieldRefusal }

// A labeled field, with its unit drawn inside the box.
pub view Field(label: Str, unit: Str, hint: Str = "", children: view()) {
  <div>
    <label>
      {label}
      <span class="input">children() <span class="unit" aria-hidden="true">{unit}</span></span>
    </label>
    if not hint.is_empty() { <small>{hint}</small> }
  </div>
}

// A figure that a form reads by its `name`, and what that allows if it's refused.
pub view FormField(
  label: Str,
  unit: Str,
  name: Str,
  allows: Str,
  hint: Str = "",
  children: view(),
) {
  <div>
    <Field label={label} unit={unit} hint={hint}>children()</Field>
    <FieldRefusal field={name} allows={allows}/>
  </div>
}
