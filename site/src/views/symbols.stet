import icons { Icon }
import ../rules/recipe { Control }

pub view ControlIcon(control: Control) {
  match control {
    :heat => <Icon name={icons.flame}/>
    :air => <Icon name={icons.wind}/>
  }
}
