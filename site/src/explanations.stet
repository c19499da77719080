// How the app works, for someone who hasn't used it before.
import icons { Icon }

pub view GettingStarted(minutes: Int) {
  <div class="card stack">
    <h2>"All {minutes} minutes are free"</h2>
    <ol>
      <li>
        <Icon name={icons.list_plus}/>
        <strong>"Colleagues add topics"</strong>
        "Each has a minimum and an ideal number of minutes."
      </li>
      <li>
        <Icon name={icons.pin}/>
        <strong>"The chair arranges them"</strong>
        "They set the order, and pin any that have to start at a fixed time."
      </li>
      <li>
        <Icon name={icons.timer}/>
        <strong>"The times follow"</strong>
        "Everyone sees when their topic starts, or that it has dropped off."
      </li>
    </ol>
  </div>
}

pub view HowTimeIsShared() {
  <details class="screen-only">
    <summary>"How are the minutes shared out?"</summary>
    <p>
      "Pins cut the meeting into stretches. In each one, every topic first gets its minimum. The spare minutes are then dealt one at a time, from the top, until they run out or every topic has its ideal."
    </p>
    <p>
      "If the minimums don't fit, the stretch's last topics drop off. “5 min short” means that it would take five more minutes for that topic to fit. The chair can move it or make more time, or an owner can lower their minimum."
    </p>
    <p>
      "Once the chair presses Start, the topic that's on keeps its minutes, and the rest share the time that's left. When a pin's time comes, the topics still ahead of it are “not reached”, until the chair moves them down. “Take now”, in a topic's menu, lets the chair start it out of turn."
    </p>
  </details>
}
