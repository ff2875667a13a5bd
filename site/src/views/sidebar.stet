import ./explanation { Explanation }
import ./region_table { RegionTable }

pub view Sidebar() {
  <aside>
    <Explanation/>
    <RegionTable/>
  </aside>
}
