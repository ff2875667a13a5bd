import widgets/tabs
import ./browser_check { BrowserCheck }
import ./differences { Differences }
import ./explanation { Explanation }
import ./path_list { Flattening, PathList }
import ./region_table { RegionTable }
import ./source { Source }

table Topic | label: Str {
  regions   | "Regions"
  paths     | "Paths"
}

pub view Sidebar() {
  var topic = Topic.regions

  <aside>
    <tabs.Tabs
      id="topics"
      class="topics"
      aria-label="Details"
      items={Topic.all}
      selected={@topic}
      on.select={@topic = value}
    >
      view label(item) { {item.label} }
    </tabs.Tabs>
    <tabs.Panel id="topics" class="topic topic-{@topic.name}">
      match @topic {
        :regions => {
          <Explanation/>
          <Differences/>
          <RegionTable/>
          <BrowserCheck/>
        }
        :paths => {
          <PathList/>
          <Flattening/>
          <Differences/>
          <Source/>
        }
      }
    </tabs.Panel>
  </aside>
}
