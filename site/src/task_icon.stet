import icons { Icon }
import ../../share/catalog { TaskKind }

pub view TaskIcon(kind: TaskKind) {
  <span class="task-icon" aria-hidden="true">
    match kind {
      :survey => <Icon name={icons.scan_search}/>
      :sampling => <Icon name={icons.test_tubes}/>
      :biology => <Icon name={icons.shrimp}/>
      :instrument => <Icon name={icons.thermometer}/>
    }
  </span>
}
