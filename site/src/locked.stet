// Stands in for what a panel can only show once the belt is finished.
import icons { Icon }
import ./bench

pub view Locked(icon: icons.Drawing, children: view()) {
  <div class="locked">
    <Icon name={icon}/>
    <p>children()</p>
    <button on.click={bench.make(:slice)}>"Finish the belt"</button>
  </div>
}
