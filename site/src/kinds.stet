// The picture that stands for each kind of item.
import icons { Icon }
import ../../share/writing { Kind }

pub view KindIcon(kind: Kind) {
  match kind {
    :story => <Icon name={icons.feather}/>
    :recipe => <Icon name={icons.cooking_pot}/>
    :note => <Icon name={icons.sticky_note}/>
  }
}
