import widgets/tabs
import widgets/toasts
import widgets/tooltips
import ./state/address { Address }
import ./state/keys
import ./state/viewing
import ./views/board { Board }
import ./views/header { Header }
import ./views/legend { Legend }
import ./views/lenses { Lenses }
import ./views/sidebar { Sidebar }
import ./views/status_bar { StatusBar }
import ./views/toolbar { Toolbar }

view Page() {
  <div class="app" on.keydown={keys.press_anywhere(event)}>
    <Header/>
    <main>
      <Lenses/>
      <tabs.Panel id="lenses" class="stage">
        <Toolbar/>
        <div class="frame"><Board/></div>
        <Legend lens={viewing.lens}/>
        <StatusBar/>
      </tabs.Panel>
      <Sidebar/>
    </main>
    <Address/>
    <toasts.ToastList/>
    <tooltips.Tooltips/>
  </div>
}
