import widgets/toasts
import widgets/tooltips
import ./controls { Shelf, TopBar }
import ./stage { Stage }

view Page() {
  <main class="dark">
    <TopBar/>
    <Stage/>
    <footer><Shelf/></footer>
    <toasts.ToastList/>
    <tooltips.Tooltips/>
  </main>
}
