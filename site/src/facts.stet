// A site's depth and time on the bottom, in one line.
import icons { Icon }
import ../../share/catalog { SiteDetails }
import ../../share/wording { duration }

pub view SiteFacts(details: SiteDetails) {
  <DiveFacts depth={details.depth} bottom_minutes={details.bottom_minutes}/>
}

pub view DiveFacts(depth: Int, bottom_minutes: Int) {
  <p class="facts">
    <span><Icon name={icons.arrow_down_to_line}/>"{depth.with_commas()} m deep"</span>
    <span><Icon name={icons.timer}/>"{duration(bottom_minutes)} on the bottom"</span>
  </p>
}
