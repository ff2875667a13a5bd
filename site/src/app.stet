import widgets/tabs
import widgets/tooltips
import ./views/board { Board }
import ./views/header { Header }
import ./views/lenses { Lenses }
import ./views/status_bar { StatusBar }
import ./views/toolbar { Toolbar }

view Page() {
  <div class="app">
    <Header/>
    <main>
      <Lenses/>
      <tabs.Panel id="lenses" class="stage">
        <Toolbar/>
        <div class="frame"><Board/></div>
        <StatusBar/>
      </tabs.Panel>
    </main>
    <tooltips.Tooltips/>
  </div>
}
