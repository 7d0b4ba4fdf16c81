import widgets/tabs
import ./compare { Compare }
import ./idea_list { IdeaList }
import ./kits { Kits }
import ./repairs { Repairs }
import ./sites { Sites }

table Topic | label: Str {
  repairs   | "Repairs"
  kits      | "Spares"
  compare   | "Compare"
  ideas     | "Ideas"
  sites     | "Sites"
}

pub view Results() {
  var topic = Topic.repairs

  <main>
    <tabs.Tabs
      id="results"
      class="topics"
      aria-label="Results"
      items={Topic.all}
      selected={@topic}
      on.select={@topic = value}
    >
      view label(choice) { {choice.label} }
    </tabs.Tabs>
    <tabs.Panel id="results" class="topic" key={@topic}>
      match @topic {
        :repairs => <Repairs/>
        :kits => <Kits/>
        :compare => <Compare/>
        :ideas => <IdeaList/>
        :sites => <Sites/>
      }
    </tabs.Panel>
  </main>
}
