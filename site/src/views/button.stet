// A button that can be disabled without losing the keyboard's place. A browser just drops the focus
// of a button that's disabled, but one that's removed hands it to its column. So the key replaces
// this one.
pub view Button(is_disabled: Bool, children: view(), ...button) {
  <button key={is_disabled} disabled={is_disabled} ...>children()</button>
}
