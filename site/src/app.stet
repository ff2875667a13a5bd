import widgets/tabs
import ./views/board { Board }
import ./views/header { Header }
import ./views/lenses { Lenses }

view Page() {
  <div class="app">
    <Header/>
    <main>
      <Lenses/>
      <tabs.Panel id="lenses" class="stage">
        <div class="frame"><Board/></div>
      </tabs.Panel>
    </main>
  </div>
}
