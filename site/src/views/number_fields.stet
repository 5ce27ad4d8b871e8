// Fields whose number takes effect when it's entered, and not at each key. `data-entered` has the
// number that's in effect, which is how typing.stet tells that there's typing to take back.

// Hands over whatever was typed, even if it's blank.
pub view NumberField(label: Str, shown: Str, on.enter: Text, ...input) {
  <label>
    {label}
    <input type="number" value={shown} data-entered={shown} on.change={on.enter(value)} .../>
  </label>
}

// Hands over only a whole number, and leaves the page to say that anything else isn't valid.
pub view IntField(label: Str, shown: Int, on.enter: Int, ...input) {
  <label>
    {label}
    <input type="number" value={shown} data-entered="{shown}" on.change={on.enter(value)} .../>
  </label>
}
