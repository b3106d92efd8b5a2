// How the whistle works, and how a throw is judged.
import widgets/dialog
import widgets/shortcuts
import ./keys
import ./register { Register }

// The ladder of registers is drawn up to this airspeed, in centimeters a second.
const fastest = 1800

pub view Help(on.close) {
  <dialog.Dialog class="help" aria-label="How to play" on.close={on.close()}>
    <header>
      <h2 class="heading">"How to play"</h2>
      <button class="small" on.click={on.close()}>"Close"</button>
    </header>
    <h3>"Airspeed chooses the register"</h3>
    <p>
      "Like a young singer, the dart cracks into a higher register when it's pushed. "
      "It drops back at a lower speed than it jumped."
    </p>
    <Ladder/>
    <h3>"The listener bends the pitch"</h3>
    <p>
      "The dart sounds sharp as it flies toward the balloon, and flat as it flies away. "
      "A close pass makes a quick slide, and a distant one a slow slide. "
      "After a throw, move the balloon to see how it would have sounded there."
    </p>
    <h3>"Matching"</h3>
    <p>
      "The registers have to come in the phrase's order, with none added or left out. "
      "Then each note is compared, and may be 0.16 s early or late. "
      "Stars come at 80%, 90% and 97%."
    </p>
    <h3>"Writing a song"</h3>
    <p>
      "In the workshop, drag an awning by its middle or by an end. "
      "Or tab to a handle, and the arrow keys move it by 0.1 m, or by 1 m with Shift."
    </p>
    <h3>"Keys"</h3>
    <shortcuts.Sheet commands={keys.listed}/>
  </dialog.Dialog>
}

// Each register's bar covers the airspeeds that it can be sung at. The bars overlap, and the pale
// start of each is where it's only held on the way down.
view Ladder() {
  <ul class="ladder">
    for register in Register.all.reversed() {
      top = Register.all.get(Int(register) + 1)?.jumps_at else fastest
      <li class="in-{register.name}">
        <b>{register.label}</b>
        <span class="range" aria-hidden="true">
          <span
            class="held"
            style.margin-left="{share(register.holds_to)}%"
            style.width="{share(register.jumps_at - register.holds_to)}%"
          ></span>
          <span style.width="{share(top - register.jumps_at)}%"></span>
        </span>
        <span class="speeds">{speeds_of(register)}</span>
      </li>
    }
  </ul>
}

fn share(airspeed: Int) -> F64 { 100.0 * F64(airspeed) / F64(fastest) }

fn speeds_of(register: Register) -> Text {
  if register == :hum { return "The slowest" }
  "Jumps at {F64(register.jumps_at) / 100.0} m/s, drops below {F64(register.holds_to) / 100.0}"
}
