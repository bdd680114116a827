import icons { Icon }
import ../../share/road { Kind }

pub view KindIcon(kind: Kind) {
  <span class="kind-icon kind-{kind.name}">
    match kind {
      :straight => <Icon name={icons.arrow_up}/>
      :left => <Icon name={icons.corner_up_left}/>
      :right => <Icon name={icons.corner_up_right}/>
      :crest => <Icon name={icons.chevrons_up}/>
    }
  </span>
}
