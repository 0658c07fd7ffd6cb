import icons { Icon }
import ../rules/recipe { Control }
import ../rules/retime { Anchor }

pub view ControlIcon(control: Control) {
  match control {
    :heat => <Icon name={icons.flame}/>
    :air => <Icon name={icons.wind}/>
  }
}

pub view AnchorIcon(anchor: Anchor) {
  match anchor {
    :time => <Icon name={icons.clock}/>
    :temperature => <Icon name={icons.thermometer}/>
    :crack => <Icon name={icons.sparkles}/>
  }
}
