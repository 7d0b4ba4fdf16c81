import icons { Icon }
import ../rules/design { Tier }

pub view TierHeading(tier: Tier, children: view()) {
  <span class="emblem" data-tier={tier}>
    match tier {
      :clinic => <Icon name={icons.hospital}/>
      :workshop => <Icon name={icons.wrench}/>
      :factory => <Icon name={icons.factory}/>
    }
  </span>
  <hgroup><h2>{tier.label}</h2><p>children()</p></hgroup>
}
