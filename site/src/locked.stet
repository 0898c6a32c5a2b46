// Stands in for what a panel can only show once the belt is finished.
import icons { Icon }

pub view Locked(icon: icons.Drawing, children: view(), on.finish) {
  <div class="locked">
    <Icon name={icon}/>
    <p>children()</p>
    <button on.click={on.finish()}>"Finish the belt"</button>
  </div>
}
