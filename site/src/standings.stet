// Shows whether a relative reads an item, and if not, why.
import icons { Icon }
import ./readership { Standing }

pub view StandingMark(standing: Standing) {
  <span
    class="standing"
    class.reads={standing is :reads}
    class.held={standing is :surprised(_) | :behind(_)}
  >
    match standing {
      :reads => <Icon name={icons.check}/>
      :not_chosen => <Icon name={icons.minus}/>
      :surprised(_) => <Icon name={icons.gift}/>
      :behind(_) => <Icon name={icons.link}/>
    }
    {standing.label()}
  </span>
}

// Warns of a surprise that won't arrive.
pub view MissMark(warning: Str) {
  <strong class="miss danger"><Icon name={icons.triangle_alert}/>{warning}</strong>
}
