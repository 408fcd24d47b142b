import icons { Icon }
import ../rules/stop { Kind }

pub view KindIcon(kind: Kind) {
  match kind {
    :printer => <Icon name={icons.newspaper}/>
    :van => <Icon name={icons.truck}/>
    :ferry => <Icon name={icons.ship}/>
    :porch => <Icon name={icons.house}/>
    :volunteer => <Icon name={icons.bike}/>
    :round => <Icon name={icons.mailbox}/>
  }
}
